# Reviews

## 2027-01-08, of 93a1f67
### What I tried
All of it was on the built server. These found nothing wrong:
- About 70,000 random saves, moves, proposals, approvals, reverts and kills, against a model of my
  own for expansions, affected lists, kinds, patterns and changed lines. The texts had CR, NUL,
  odd spaces and the program's own markers.
- Moves to 28,000 odd titles and back, a repeated move, and eight callers moving pages through five
  kills. Strangers and editors on the routes that aren't theirs, and accepting during a demotion.
- The longest texts, the deepest nesting, 20,000 shuffled lines and 198 KB words. A revert and
  rejections with the memory full. Data from two older releases (ecd3a76 and 6e7f140).

### Bugs
1. **With many requests open, approving one holds up all the others for minutes.**
   - Input: save 100,000 pages of 1 KB, where 2,000 of them each call a template of their own,
     `Small0` to `Small1999`. Have 40 members make 50 requests each for those templates, which is
     the limit. So each request affects one page. Once they're previewed, accept two for different
     templates, approve one, and then approve the other.
   - Right answer: the second is approved within seconds. Its page is untouched, and all the
     previews together cover 2,000 pages, where README.md gives 10,000 a second.
   - What it did: 409 `preview_pending`, which lasted 129 s. The last request was ready 3 s after
     that. With 500 open it lasted 27 s, and with 50 it lasted 2 s. README.md does say that each
     approval restarts every preview, but at this rate a queue of 500 takes about two hours of
     waiting to approve.
2. **A repeated or refused change of role drops a current reviewer's acceptances.**
   - Input: an administrator makes Rae an editor, with an `idempotency-key`, and then makes her a
     reviewer again. She and another reviewer accept all 2,001 groups of a wide request, and its
     wait passes. Then the first `PUT /members/:id/role` is sent again, with the same key.
   - Right answer: the first reply, and no change, as happens with 2,000 groups. She's still a
     reviewer, and NOTES.md only drops acceptances when a reviewer is made an editor.
   - What it did: it answered 204 and left her a reviewer, but all her acceptances were gone. The
     request went from ready to `needs_review`, and its wait began again once she had accepted
     again. The same happens if the call gets 409 `key_reused`. NOTES.md warns of a call that fails
     partway, but not of one that's only repeated.

### For the owner to decide
README.md or NOTES.md names each of the first five. I tried them, and each could hurt a user.
1. **Moves can hide a change from a careful reviewer** (the open question in NOTES.md, against its
   rule 12). It needs no long list. Fact is `{{{1}}}`, page A is `Area {{Fact|5|6}}`, and page B is
   `Dose {{Fact|5|500}} mg`. Ann proposes `{{{2}}}`, which makes one group of both. The reviewer
   reads A's change. Ann swaps the two titles by three moves, so that reading B shows A's change
   again, and then swaps them back. The group's version is the same, and `since` lists nothing.
   Accepting and approving get 200, and B says `Dose 500 mg`, which nobody was shown. By accident,
   one move during paging gave a list of 59 of 60 pages, and accepting got 200.
2. **One member can stop everyone's writes.** With 50,000 pages and `STET_MEMORY=300M`, their 26th
   request filled the memory. Saving and accepting then got 507, until requests were rejected.
3. **An author can avoid the second reviewer and the wait.** Taking the template off 21 of 120 pages
   let one reviewer approve at once, and nothing stops the author from putting it back.
4. **Pages that join a group late get no wait.** 1,000 joined a group of 100 after its wait had
   passed, and the edit was approved as soon as the group was accepted again.
5. **A page that loops hides an edit's other effects on it.** While L loops, an edit to X affects
   none of `{{L}} {{X}}`, and is approved with no groups. The new text shows once L is mended.
6. **A link with a label is cut in two inside a call.** With Link as `See {{{1}}}.`, the page
   `{{Link|[[Paris|the capital]]}}` reads `See [[Paris.`, with no warning. Links aren't markup here,
   but an encyclopedia's editors will write them. No document mentions this.

## 2027-01-08, of 01a992a
The code is the same as in the review above, so its bugs and gaps are still open.

### What I tried
All of it was on the built server, where that review didn't look. These found nothing wrong:
- 1,542 saves that wrote only on other lines, in pages of up to 3,000 calls and many equal lines.
  None cleared a group unless the page's kind changed. Diffs of 20,000 lines with few distinct ones.
- Odd template names through proposal, history and revert. Malformed paths, JSON and queries, and
  numbers at their limits. Accepting and rejecting with a 35 MB reply. A wait of centuries.
- A member's three quotas at their edges, and 70 proposals from eight callers at once. With the
  memory full: logging in, demoting, withdrawing, blanking, moving, and a revert after a restart.
- A kill during a preview of 100,000 pages, and a second server on the same data, which is refused.
  So is a missing data file. One that's cut in mid-line loses its end, and the log says so.

### Bugs
Below, row N is `{{#if:{{{fieldN|}}}|Field N: {{{fieldN}}}. }}`, and rows count from 0.

1. **A long template slows every preview of its pages, and other approvals can then hold one off for
   as long as they keep coming.**
   - Input: Box is 20 branches, `{{#ifeq:{{{kind}}}|k0|…}}` to `k19`, each with rows 0 to 49. That's
     48 KB. Area is `{{{1}}} km2`. Save 100,000 pages, each with `{{Box|kind=k3|field1=Town 7}}`,
     `{{Area|17}}` and 900 bytes of prose. Propose `{{{1}}} sq km` for Area, and have two reviewers
     accept it. Then, once a minute, approve someone else's new template that no page calls.
   - Right answer: a preview in about 10 s, as README.md gives 10,000 ordinary pages a second. It
     takes 8 s if the 19 branches that no page takes are just `x`, and the pages read the same. The
     accepted request can then be approved, since the other edits alter none of its pages.
   - What it did: the preview took 70 s in one run, and 100 s in another. The request was then
     `preview_pending` at all 300 checks over five minutes, and approving got 409. It was ready 77 s
     after the last approval, with its group unchanged. Unlike the earlier bug 1, this needs no
     queue of requests.
2. **A small page is called too large, which refuses its save or blocks a harmless edit.**
   - Input: Cite is rows 0 to 99, which is 4.8 KB. Books is 900 lines, `* {{Cite|field1=Book 0}}` to
     `Book 899`. It's 24 KB, and expands to 19 KB. Propose adding rows 100 to 104, which no page
     fills in. Also save a page of 1,000 such lines.
   - Right answer: the edit affects no page and can be approved, and the page is saved. NOTES.md
     says that a page is too large if it "parses and produces about 2 MB in all". These pages, their
     template and their expanded text come to about 50 KB.
   - What it did: it put Books in a `too_large` group, and approving got 409 `too_large`. The save
     got 422 `too_large`. With 300 rows, so did a page of 322 lines that would expand to 7 KB.
3. **A link to a template counts as a missing template, and can hide a real one.**
   - Input: Nav is `Cities [[Template:Nav]]`, and a page is `{{Nav}}`. Propose `Cities {{Typo}}`,
     where Typo doesn't exist. The other way round, add that link to a template that's `Cities`.
   - Right answer: `unresolved` for the first, since the page goes from no missing template to one,
     and README.md gives a page the first kind that fits. The second is `added`, as none is missing.
   - What it did: the first was `replaced`, and `?kind=unresolved` listed nothing. The second was
     `unresolved`, and so was adding `<nowiki>{{{1}}}</nowiki>`.

### For the owner to decide
Each follows from a rule in README.md or NOTES.md. I tried them, and each could hurt a user.
1. **New text can reach every page of a wide change with no wait.** Foot is `Footer` on 120 pages.
   Propose `Footer {{Note}}`, where Note is `Welcome`, and let its wait pass. Then change Note to
   `Scam`, which affects no page yet and so takes one reviewer. Both reviewers have to accept Foot's
   group again, but its words are the same, and it's approved at once. All 120 say `Footer Scam`.
2. **A reviewer can review their own edit.** Anyone may join, so they propose it from a second
   account. Accepting and approving a narrow change from the first then got 200.
3. **An administrator can never be removed.** Making one an editor gets 403, even from the first
   administrator or from themselves, and no route disables a member. They can go on reverting any
   template, and rejecting the review undoes nothing.
4. **A page's text can be lost with no warning.** Ann read a page, Bo saved it, and Ann's save then
   got 200 and erased his text. A save can't name the revision that it started from, and `If-Match`
   is ignored. With no history, nothing brings the text back, even if a stranger blanked it.
5. **Patterns don't find the odd pages in text without spaces.** Changing `Area {{{1}}} km2 {{{2|}}}`
   to `Area {{{1}}} sq km` set apart the 7 of 207 pages that also lost a figure. The like edit in
   Chinese, `面积{{{1}}}平方公里{{{2|}}}` to `面积{{{1}}}平方千米`, made one group of all 207, which
   lost `(other)` and gained `(other)`. `{{{1}}}km2` with no space does the same.

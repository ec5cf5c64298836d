# Reviews

## 2027-01-08, of 93a1f67
### What I tried
All of it was on the built server. These found nothing wrong:
- About 70,000 random saves, moves, proposals, approvals, reverts and kills, against a model of my
  own for expansions, affected lists, kinds, patterns and changed lines. The texts had CR, NUL,
  odd spaces and the program's own markers.
- Moves to 28,000 odd titles and back, a repeated move, and eight callers moving pages through five
  kills. Strangers and editors on the routes that aren't theirs, and accepting during a demotion.
- The longest texts, the deepest nesting, 20,000 shuffled lines and 198 KB words. A revert and
  rejections with the memory full. Data from two older releases (ecd3a76 and 6e7f140).

### Bugs
1. **With many requests open, approving one holds up all the others for minutes.**
   - Input: save 100,000 pages of 1 KB, where 2,000 of them each call a template of their own,
     `Small0` to `Small1999`. Have 40 members make 50 requests each for those templates, which is
     the limit. So each request affects one page. Once they're previewed, accept two for different
     templates, approve one, and then approve the other.
   - Right answer: the second is approved within seconds. Its page is untouched, and all the
     previews together cover 2,000 pages, where README.md gives 10,000 a second.
   - What it did: 409 `preview_pending`, which lasted 129 s. The last request was ready 3 s after
     that. With 500 open it lasted 27 s, and with 50 it lasted 2 s. README.md does say that each
     approval restarts every preview, but at this rate a queue of 500 takes about two hours of
     waiting to approve.
2. **A repeated or refused change of role drops a current reviewer's acceptances.**
   - Input: an administrator makes Rae an editor, with an `idempotency-key`, and then makes her a
     reviewer again. She and another reviewer accept all 2,001 groups of a wide request, and its
     wait passes. Then the first `PUT /members/:id/role` is sent again, with the same key.
   - Right answer: the first reply, and no change, as happens with 2,000 groups. She's still a
     reviewer, and NOTES.md only drops acceptances when a reviewer is made an editor.
   - What it did: it answered 204 and left her a reviewer, but all her acceptances were gone. The
     request went from ready to `needs_review`, and its wait began again once she had accepted
     again. The same happens if the call gets 409 `key_reused`. NOTES.md warns of a call that fails
     partway, but not of one that's only repeated.

### For the owner to decide
README.md or NOTES.md names each of the first five. I tried them, and each could hurt a user.
1. **Moves can hide a change from a careful reviewer** (the open question in NOTES.md, against its
   rule 12). It needs no long list. Fact is `{{{1}}}`, page A is `Area {{Fact|5|6}}`, and page B is
   `Dose {{Fact|5|500}} mg`. Ann proposes `{{{2}}}`, which makes one group of both. The reviewer
   reads A's change. Ann swaps the two titles by three moves, so that reading B shows A's change
   again, and then swaps them back. The group's version is the same, and `since` lists nothing.
   Accepting and approving get 200, and B says `Dose 500 mg`, which nobody was shown. By accident,
   one move during paging gave a list of 59 of 60 pages, and accepting got 200.
2. **One member can stop everyone's writes.** With 50,000 pages and `STET_MEMORY=300M`, their 26th
   request filled the memory. Saving and accepting then got 507, until requests were rejected.
3. **An author can avoid the second reviewer and the wait.** Taking the template off 21 of 120 pages
   let one reviewer approve at once, and nothing stops the author from putting it back.
4. **Pages that join a group late get no wait.** 1,000 joined a group of 100 after its wait had
   passed, and the edit was approved as soon as the group was accepted again.
5. **A page that loops hides an edit's other effects on it.** While L loops, an edit to X affects
   none of `{{L}} {{X}}`, and is approved with no groups. The new text shows once L is mended.
6. **A link with a label is cut in two inside a call.** With Link as `See {{{1}}}.`, the page
   `{{Link|[[Paris|the capital]]}}` reads `See [[Paris.`, with no warning. Links aren't markup here,
   but an encyclopedia's editors will write them. No document mentions this.

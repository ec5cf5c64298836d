# Notes

## Open questions about the spec
1. Should unrelated requests be spared however large the wiki is? Here they aren't, past the limit
   that README.md gives. They're told apart in the change that saves the edit, and rule 7 comes
   first. Doing that in the background would lift the limit, but would leave every request pending
   for a moment after each approval.

## Rules that must always hold
1. A template changes only when a request is approved, or an administrator reverts it.
2. An edit that creates a template loop on any stored page can't be approved.
3. A ready request's affected list holds exactly the pages whose expanded text changes, after any
   approval or revert too.
4. Nothing is approved until a reviewer other than its author has accepted every group.
5. A wide change is approved only when two different reviewers accept every group as it now is, and
   each group has had its whole wait.
6. If another edit alters the preview, the changed groups need review again, and the others don't.
7. An administrator's revert takes effect at once, and is always put up for review.
8. An acceptance or an approval is the caller's own, made as a reviewer at the present time.
9. A request keeps the author, template, `from`, threshold and waiting period that it was made with.
10. An approval replaces only the very text that the proposal was written against.
11. More requests don't give a member more of the time for previews, while another member waits.
12. An acceptance never stands for a change that its reviewer wasn't shown, whatever is moved
    meanwhile.
13. Two affected pages share a group exactly when they have the same kind and pattern.
14. A saved page clears only the groups that it leaves, joins or is altered in.
15. A move never loses a page or overwrites one, and never leaves a page under both titles.
16. A moved page reads exactly as it did, but for its title.
17. A text that has been valid is always valid, since stored texts are parsed again for each use.
18. An approval or a revert restarts every preview that it's related to. Within the limit that
    README.md gives, it leaves the others as they were.

## Other rules
### Review
- A new template needs a request too. So does an edit that affects no page, which has no groups but
  still needs a reviewer's approval.
- A change is wide from 100 affected pages, and then waits 24 hours. Both are settings.
- A change is as wide as its affected list is at approval. Whoever can take a template off those
  pages could have rewritten them anyway.
- Nothing is published by itself when the waiting period ends. A reviewer has to approve it.
- A page's preview is the whole of each line that the edit changes, before and after, and its place:
  which of several equal lines it is or, where lines are only added, which line they follow. Writing
  on other lines leaves the review standing, unless it changes that place or the page's kind.
- That includes adding a line below a page's last, and removing it again. An edit that itself adds
  or removes a final line break still affects the page.
- A group changes when a page joins or leaves it, or one of its pages is moved or has its preview
  altered. That clears its acceptances, and gives it a new version.
- `possible_loop` blocks approval, even of an edit that may be harmless. A page is in that group if
  it's too large both ways, and could reach both the template and any cycle of calls, whichever way
  its conditions go. It stays there until it's mended or small enough again.
- An outdated proposal stays open, is previewed against the template's new text, and can still be
  accepted. The two edits aren't merged. A revert's review has no `from`, and is never outdated.
- An older release's proposal was written against the revision that was latest when it was made. A
  revision from that very millisecond counts only if its own request was made first.
- Approving is refused for `preview_pending`, then `own_request`, then `outdated`, and then the
  other reasons. Proposing is refused for `bad_revision`, then `no_change`, and then `outdated`.
- A release that changes how pages are compared makes every open preview again when it first starts.
- When a reviewer is made an editor, their acceptances of open requests are dropped. Over 2,000 are
  dropped in batches before the role changes, so if that call fails, some may be gone already.
- An administrator can't change their own role, or another administrator's.
- A decided request keeps its texts and its groups' sizes, words and acceptances, but not its
  affected list. One that an older release decided never shows `provisional`, even if it was cut
  short.

### Groups
- A page's pattern is the set of words that its expanded text has fewer of after the edit, and the
  set that it has more of. A word that's in neither template text, as written, counts as `(other)`.
  Both sets are empty unless the page expands to text both ways.
- Letters are those of any script, but digits are only 0 to 9, for kinds and patterns alike.
- Accepting takes 1 to 200 groups, and accepts all or none. A group may be named twice. A body with
  both `groups` and `kind` or `version` gets 400.
- `?group=` and `?kind=` together list the pages that fit both.
- `GET /requests/:id/groups` isn't refused while the preview is pending. It shows the same
  provisional groups as the request does.
- An older release's open requests are regrouped, and lose their acceptances. Its decided ones keep
  their groups, with empty patterns.

### The wait
- A group's start is when it got its second acceptance, if the request was wide then and the group
  had no start. Its wait runs on from then, even when it's cleared or the request is narrow for a
  while.
- The start is forgotten when the group's last page leaves, or either of those two reviewers is made
  an editor. A page that's altered and stays in its group hasn't left it.
- A group that loses its start to a change of role doesn't get a new one from later acceptances that
  still stand. It waits from the second of those, and starts again if it's cleared.
- Pages leave and join in the order that they were last saved, as the preview reaches them. So if
  one template edit replaces all of a group's pages, that order decides whether it keeps its start.
- A group with no start waits from its second standing acceptance. A request waits for its last
  group.

### Time for previews
- Authors with a pending preview get equal time, and one author's previews take turns in it. A
  revert's review is its administrator's. A page is never compared by halves, so an author can get
  one step ahead, and then waits for the others to catch up.
- Proposing takes a step of the preview at once, unless it's another author's turn. The reply then
  says `preview_pending`, however small the preview is.
- Accepting or approving takes a step of a pending preview, whoever's turn it is.
- A page may call a template if it names it in any branch, taken or not. For a revert's review, the
  texts that count are the undone one, the restored one and the template's latest.
- A step that fails is logged, and tried again after 10 seconds. The other previews go on.

### Reverts
- A revert may go to any earlier revision. Revision 0 removes the template.
- A revert goes through even if it makes a loop. Its review shows the loop, and can't be approved.
- Its review compares the undone text with the restored one, on the pages as they are now. It needs
  as many reviewers as any edit, none of them its author, but has no waiting period.
- That review can't be withdrawn. Rejecting it records the objection and changes no template, so
  bringing the undone text back takes a new request or another revert.

### Pages and markup
- The last save of a page wins. Pages have no history, and can be blanked but not deleted.
- Malformed markup is refused, and so is saving a page that would loop or be too large.
- A loop is a call of a template that's already being expanded, even with other arguments. An
  untaken branch isn't expanded, but every argument is, whether or not it's used.
- A page that loops or is too large has an error in place of its expanded text, and is affected if
  that error changes. One that's too large both ways isn't affected.
- A missing template expands to `[[Template:Name]]`, and a missing parameter to `{{{name}}}`.
- Brackets pair from the left, so `[[[` opens one link.
- Arguments, tests and branches are trimmed of spaces. A template's name can't be computed.
- Names are compared exactly, case included. They have 1 to 255 bytes, no space at either end, no
  control characters and none of `{}[]<>|#=`, and aren't `.` or `..`.
- A page or a new template can't have a name that no URL can hold: one with `.` or `..` as a whole
  part between `/`, `\` or `;`, such as `../Header`, or one that's just the character U+FFFD. If an
  older release published such a template, requests can still change it, but it can't be read or
  reverted.

### Moves
- A move isn't an edit. The page keeps its text and its revision, and still counts toward the room
  of the member who last saved it. One that loops or is too large can be moved too.
- The old title is then like one that was never used. No page's text is rewritten, and no template
  is renamed.
- Moving is refused for `bad_name`, then `not_found`, and then `title_taken`, which a blank page or
  the page itself also causes. Only `to` can be a `bad_name`.
- Every open request lists the page under its new title at once. It counts as altered in its group,
  which it hasn't left, and no preview is set back.

### Limits
- Anyone may join. Any member can clear a group's acceptances by saving one of its pages, and 40 of
  them can use up the open requests.
- A text has up to 200,000 bytes, and a summary up to 2,000. Braces nest 40 deep, and so do calls.
- A page with over 40,000 lines, before and after together, is previewed as one change of its whole
  text.
- A page of a list ends early if its items are very large, as groups with very long words can be.
- Groups have no quota, and a decided request's are kept for good. So one member can fill the memory
  with requests that have a group for each page.
- The pages that a member was the last to save may take 256 MB.
- A member may have 50 open requests and make 500 in a day, and 2,000 may be open in all. None of
  those stops a revert.

# Notes

## Rules that must always hold
1. A template changes only when a request is approved, or an administrator reverts it.
2. An edit that creates a template loop on any stored page can't be approved.
3. A ready request's affected list holds exactly the pages whose expanded text changes.
4. Two affected pages share a group exactly when they have the same kind and pattern.
5. Nothing is approved until a reviewer other than its author has accepted every group as it now is.
   If the change is wide, each group needs two different reviewers, and has to have its whole wait.
6. When a page is saved or another edit alters the preview, the groups that a page leaves, joins or
   is altered in need review again, and the others don't.
7. An acceptance never stands for a change that its reviewer wasn't shown, whatever is moved
   meanwhile.
8. An acceptance or an approval is the caller's own, made as a reviewer at the present time.
9. A request keeps the author, template, `from`, threshold and waiting period that it was made with.
10. An approval replaces only the very text that the proposal was written against.
11. An administrator's revert takes effect at once, and is always put up for review.
12. An approval or a revert restarts every preview that it's related to. Within the limit that
    README.md gives, it restarts no others.
13. More requests don't give a member more of the time for previews, while another member waits.
14. A moved page reads exactly as it did, under its new title alone. A move never loses a page or
    overwrites one.
15. A text that has been valid is always valid, since stored texts are parsed again for each use.

## Other rules
### Review
- A new template needs a request too. So does an edit that affects no page, which has no groups but
  still needs a reviewer's approval.
- An outdated proposal stays open, is previewed against the template's new text, and can still be
  accepted. The two edits aren't merged. A revert's review has no `from`, and is never outdated.
- Approving is refused for `preview_pending`, then `own_request`, then `outdated`, and then the
  other reasons. Proposing is refused for `bad_revision`, then `no_change`, and then `outdated`.
- When a reviewer is made an editor, their acceptances of open requests are dropped.
- An administrator can't change their own role, or another administrator's.
- A decided request keeps its texts and its groups' sizes, words and acceptances, but not its
  affected list.

### Groups
- A page's preview is the whole of each line that the edit changes, before and after, and its place:
  which of several equal lines it is or, where lines are only added, which line they follow. Writing
  on other lines, even below the last, alters it only if that changes the place or the page's kind.
- An edit that only adds or removes a page's final line break affects the page.
- A page is in `possible_loop` if it's too large both ways, and could reach both the template and
  any cycle of calls, whichever way its conditions go. So that group can block a harmless edit,
  until the page is mended or small enough again.
- Letters are those of any script, but digits are only 0 to 9, for kinds and patterns alike.
- A list of groups to accept may name one twice. A body with both `groups` and `kind` or `version`
  gets 400.
- `?group=` and `?kind=` together list the pages that fit both.
- `GET /requests/:id/groups` isn't refused while the preview is pending. It shows the same
  provisional groups as the request does.

### The wait
- A group's wait runs on while its request is narrow for a while, and when its only page is altered.
- A group that loses its start to a change of role doesn't get a new one from later acceptances that
  still stand. It waits from the second of those, and starts again if it's cleared.
- Pages leave and join in the order that they were last saved, as the preview reaches them. So if
  one template edit replaces all of a group's pages, that order decides whether it keeps its start.

### Time for previews
- One author's previews take turns in that author's time, and a revert's review counts as its
  administrator's. A page is never compared by halves, so an author can get one step ahead, and then
  waits for the others to catch up.
- Proposing takes a step of the preview at once, unless it's another author's turn. The reply then
  says `preview_pending`, however small the preview is.
- Accepting or approving takes a step of a pending preview, whoever's turn it is.
- A page may call a template if it names it in any branch, taken or not. For a revert's review, the
  texts that count are the undone one, the restored one and the template's latest.
- A step that fails is logged, and tried again after 10 seconds. The other previews go on.

### Reverts
- A revert may go to any earlier revision. Revision 0 removes the template.
- A revert goes through even if it makes a loop. Its review shows the loop, and can't be approved.
- Its review compares the undone text with the restored one, on the pages as they are now. It needs
  as many reviewers as any edit, none of them its author, but has no waiting period.
- Rejecting that review only records the objection, so bringing the undone text back takes a new
  request or another revert.

### Pages and markup
- The last save of a page wins. Pages have no history, and can be blanked but not deleted.
- Malformed markup is refused, and so is saving a page that would loop or be too large.
- A loop is a call of a template that's already being expanded, even with other arguments. An
  untaken branch isn't expanded, but every argument is, whether or not it's used.
- A page that loops or is too large has an error in place of its expanded text, and is affected if
  that error changes.
- A missing template expands to `[[Template:Name]]`, and a missing parameter to `{{{name}}}`.
- Brackets pair from the left, so `[[[` opens one link.
- Arguments, tests and branches are trimmed of spaces. A template's name can't be computed.
- Names are compared exactly, case included. They have no space at either end, no control characters
  and none of `{}[]<>|#=`, and aren't `.` or `..`.
- A page or a new template can't have a name that no URL can hold: one with `.` or `..` as a whole
  part between `/`, `\` or `;`, such as `../Header`, or one that's just the character U+FFFD.
- A page that loops or is too large can be moved. Moving a page onto a blank one, or onto itself,
  gets `title_taken`. After a move, the old title is like one that was never used.

### Data from earlier releases
- A release that changes how pages are compared makes every open preview again when it first starts.
- A request from before groups had patterns is regrouped and loses its acceptances, if it's open. If
  it's decided, its groups have empty patterns.
- A proposal from before `from` was recorded counts as written against the revision that was latest
  when it was made. A revision from that very millisecond counts only if its own request came first.
- A request that was decided before `provisional` was recorded never shows it.
- A template that was published under a name that no URL can hold can be changed by a request, but
  it can't be read or reverted.

# Notes

## Open questions about the spec
- **May a revert create a loop?** An old text can loop with templates or pages that were written
  since. The spec says both that a revert happens at once and that a loop can't be approved. Here
  the revert goes through, and its review shows the loop and can't be approved. If it were refused,
  any editor could veto a revert by saving one page that loops under the old text.
- **What if a page is too large to search for loops?** A revert can leave one that's too large both
  before and after an edit. Here the edit is blocked if that page could reach both the template and
  any cycle of calls, whichever way its conditions go, until the page is mended or small enough
  again. That may hold up a harmless edit, but never lets a loop through. Such a page is in the
  group `possible_loop`, and isn't in the affected list, since it shows the same error both ways.
- **When has a page's preview been altered?** Here its preview is the whole of each line that the
  edit changes, before and after, and where it is: which of several equal lines it is or, where
  lines are only added, which line they follow. Mending a typo on another line leaves the review
  standing. Otherwise a change to thousands of busy pages would never get through its waiting
  period. A page is previewed as if a line were written below it, so adding one below
  its last, or removing that again, leaves the review standing too. An edit that itself adds or
  removes a final line break still affects the page.
- **May an editor make a wide change narrow?** Here a change is as wide as its affected list is when
  it's approved. So its author can take the template off most pages, have one reviewer approve it
  with no wait, and put it back. Pages have no history that would show that. The alternative is that
  a request stays wide once it has been, though any editor could then make one wide for good.
- **Is everyone who joins trusted?** Anyone may join, and one member can hold up review. They can
  clear a group's acceptances by saving a page.
  Affected lists take memory and count toward no
  quota, and 40 members can use up all 2,000 open requests. None of that stops a revert. The
  alternatives are joining by invitation, or a share of the previews' time and memory for each
  member.
- **What is wide, and how long is the wait?** The spec gives no numbers. Here they're settings,
  which start at 100 affected pages and 24 hours.

## Rules that must always hold
1. A template changes only when a request is approved, or an administrator reverts it.
2. An edit that creates a template loop on any stored page can't be approved.
3. The affected list holds exactly the pages whose expanded text changes.
4. Nothing is approved until a reviewer other than its author has accepted every group.
5. A wide change needs two different reviewers on every group, and then the waiting period.
6. If another edit alters the preview, the changed groups need review again, and the others don't.
7. An administrator's revert takes effect at once, and is always put up for review.
8. An acceptance or an approval is the caller's own, made as a reviewer at the present time.
9. A request keeps the author, template, `from`, threshold and waiting period that it was made with.
10. An approval replaces only the very text that the proposal was written against.
11. More requests don't give a member more of the time for previews, while another member waits.

## Other rules
### Review
- A new template needs a request too. So does an edit that affects no page, which has no groups but
  still needs a reviewer's approval.
- Nothing is published by itself when the waiting period ends. A reviewer has to approve it.
- A group changes when a page joins or leaves it, or one of its pages' previews is altered. A wide
  change then waits again.
- An outdated proposal stays open, is previewed against the template's new text, and can still be
  accepted. The two edits aren't merged. A revert's review has no `from`, and is never outdated.
- An older release's proposal was written against the revision that was latest when it was made. A
  revision from that very millisecond counts only if its own request was made first.
- Approving is refused for `preview_pending`, then `own_request`, then `outdated`, and then the other
  reasons. Proposing is refused for `bad_revision`, then `no_change`, and then `outdated`.
- A release that changes how pages are compared makes every open preview again when it first starts.
- When a reviewer is made an editor, their acceptances of open requests are dropped.
- An administrator can't change their own role, or another administrator's.
- A decided request keeps its texts and its groups' sizes and acceptances, but not its affected
  list. One that an older release decided never shows `provisional`, even if it was cut short.

### Time for previews
- Authors with a pending preview get equal time, and one author's previews take turns in it. A
  revert's review is its administrator's. A page is never compared by halves, so an author can get
  one step ahead, and then waits for the others to catch up.
- Proposing takes a step of the preview at once, unless it's another author's turn. The reply then
  says `preview_pending`, however small the preview is.
- Accepting or approving takes a step of a pending preview, whoever's turn it is.
- A step that fails is logged, and tried again after 10 seconds. The other previews go on.

### Reverts
- A revert may go to any earlier revision. Revision 0 removes the template.
- Its review compares the undone text with the restored one, on the pages as they are now. It needs
  as many reviewers as any edit, none of them its author, but has no waiting period.
- That review can't be withdrawn. Rejecting it records the objection and changes no template, so
  bringing the undone text back takes a new request or another revert.

### Pages and markup
- The last save of a page wins. Pages have no history, and can be blanked but not deleted.
- Malformed markup is refused, and so is saving a page that would loop or be too large.
- A loop is a call of a template that's already being expanded, even with other arguments. An
  untaken branch isn't expanded, but every argument is, whether or not it's used.
- A page that loops or is too large has an error in place of its expanded text, and is affected if
  that error changes. One that's too large both ways isn't affected.
- A missing template expands to `[[Template:Name]]`, and a missing parameter to `{{{name}}}`.
- Arguments, tests and branches are trimmed of spaces. A template's name can't be computed.
- Names are compared exactly, case included. They have 1 to 255 bytes, no space at either end, no
  control characters and none of `{}[]<>|#=`, and aren't `.` or `..`.
- A page or a new template can't have a name that no URL can hold: one with `.` or `..` as a whole
  part between `/`, `\` or `;`, such as `../Header`. If an older release published such a template,
  requests can still change it, but it can't be read or reverted.

### Limits
- A text has up to 200,000 bytes, and a summary up to 2,000. Braces nest 40 deep, and so do calls.
- A page is too large if expanding it parses and produces about 2 MB in all.
- A page with over 40,000 lines, before and after together, is previewed as one change of its whole
  text.
- The pages that a member was the last to save may take 256 MB.
- A member may have 50 open requests and make 500 in a day, and 2,000 may be open in all. None of
  those stops a revert.

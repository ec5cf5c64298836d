# Notes

## Open questions about the spec
- **May a revert create a loop?** An old text can loop with templates or pages that were written
  since. The spec says both that a revert happens at once and that a loop can't be approved. Here
  the revert goes through, and its review shows the loop and can't be approved. If it were refused,
  any editor could veto a revert by saving one page that loops under the old text.
- **When has a page's preview been altered?** Here its preview is the whole of each line that the
  edit changes, before and after. Mending a typo on another line leaves the review standing.
  Otherwise a change to thousands of busy pages would never get through its waiting period.
- **What is wide, and how long is the wait?** The spec gives no numbers. Here they're settings,
  which start at 100 affected pages and 24 hours.

## Rules that must always hold
1. A template changes only when a request is approved, or an administrator reverts it.
2. An edit that creates a template loop on any stored page can't be approved.
3. The affected list holds exactly the pages whose expanded text changes.
4. Nothing is approved until a reviewer other than its author has accepted every group.
5. A wide change needs two different reviewers on every group, and then the waiting period.
6. If another edit alters the preview, the changed groups need review again, and the others don't.
7. An administrator's revert takes effect at once, and is always put up for review.

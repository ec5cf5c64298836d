// What a preview should hold. Only claims use this, and it's kept apart from the scan on purpose.
part of preview

// Each page that a scan passes in this change gets the right entry, and no other entry changes.
pub spec fn lists_follow_scans(before: State, after: State) -> Bool {
  every id: Text, title: Text {
    if after.scans.row(id) is some(scan) {
      is_new = before.requests.row(id) is none and after.requests.row(id) is not none
      start = if is_new { 0 } else { before.scans.row(id)?.through else 0 }
      found = after.affected.row((id, title))
      if before.wiki.pages.row(title) is some(page) and start < page.revision <= scan.through {
        (before.requests.row(id) else after.requests.row(id)) is some(request) and {
          comparison = comparison_of(before.wiki, request, after.proposed.row(id))
          is_entry(found, before.wiki, comparison, page.source)
        }
      } else {
        found == before.affected.row((id, title))
      }
    }
  }
}

// A proposal is compared with the latest text, and a revert with the one that it undid.
pub spec fn comparison_of(wiki: Wiki, request: EditRequest, proposed: Source?) -> Comparison {
  template = request.template
  latest = wiki.templates.row(template)?.revision else 0
  after = if request.reverted_to is some(to) { stored(wiki, template, to) } else { proposed }
  Comparison {
    template,
    before: stored(wiki, template, request.base else latest)?.text,
    after: after?.text,
    calls_after: after?.calls else [],
  }
}

spec fn stored(wiki: Wiki, template: Text, revision: Int) -> Source? {
  if revision == 0 { none } else { wiki.history.row((template, revision))?.source }
}

spec fn is_entry(found: Difference?, wiki: Wiki, comparison: Comparison, page: Source) -> Bool {
  opaque
  if entry_for(wiki, comparison, page) returns entry { found == entry }
}

// A page that can't reach the template has no entry, and any other is compared both ways.
fn entry_for(wiki: Wiki, comparison: Comparison, page: Source) -> Difference? {
  callers = wiki.callers_of(comparison.template)
  if page.calls.any(name => callers.has(name)) {
    comparison.compare(wiki, page).found
  } else {
    none
  }
}

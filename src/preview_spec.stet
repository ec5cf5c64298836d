// What a preview should hold. Only claims use this, and it's kept apart from the scan on purpose.
import ./comparison { Comparison, TemplateTexts }
import ./difference { Difference }
import ./edit_request { EditRequest, Scan }
import ./group { GroupKey }
import ./groups { Groups }
import ./review { Review }
import ./source { Source }
import ./state { State }
import ./wiki { Wiki }

// Each page that a scan passes in this change gets the right entry, and no other entry changes.
pub spec fn lists_follow_scans(before: State, after: State) -> Bool {
  every id: Text, title: Text {
    if after.scans.row(id) is some(scan) {
      is_new = before.requests.row(id) is none and after.requests.row(id) is not none
      start = if is_new { 0 } else { before.scans.row(id)?.through else 0 }
      found = after.affected.row((id, title))
      if before.wiki.pages.row(title) is some(page) and start < page.revision <= scan.through {
        (before.requests.row(id) else after.requests.row(id)) is some(request) and {
          texts = texts_of(before.wiki, request, after.proposed.row(id))
          is_entry(found?.difference, before.wiki, texts, page.source)
        }
      } else {
        found == before.affected.row((id, title))
      }
    }
  }
}

// Steps only advance scans and regroup open requests, so several can be taken as one change.
pub spec fn has_only_scanned(before: State, after: State) -> Bool {
  identical(after.wiki, before.wiki) and has_only_regrouped(before, after) and every id: Text {
    has_only_advanced(before.wiki, before.scans.row(id), after.scans.row(id))
  }
}

// No request changes, except that some groups of the open ones may need review again.
pub spec fn has_only_regrouped(before: State, after: State) -> Bool {
  identical(after.proposed, before.proposed)
    and every id: Text {
      differs_only_in_groups(before.requests.row(id), after.requests.row(id))
    }
    and every key: GroupKey {
      after.groups.rows.row(key) == before.groups.rows.row(key)
        or (before.requests.row(key.0)?.review.decision is none
          and group.is_cleared(before.groups.rows.row(key), after.groups.rows.row(key)))
    }
}

spec fn differs_only_in_groups(before: EditRequest?, after: EditRequest?) -> Bool {
  if before is some(was) and was.review.decision is none {
    after is some(new)
      and identical(new, EditRequest { ..was, review: new.review })
      and new.review.decision is none
      and new.review.author == was.review.author
      and new.review.policy == was.review.policy
  } else {
    identical(before, after)
  }
}

// Each group is as it was, or is one of this open request's and has been cleared.
pub spec fn has_only_cleared(before: Groups, after: Groups, id: Text, reviewed: Review) -> Bool {
  every key: GroupKey {
    after.rows.row(key) == before.rows.row(key)
      or (key.0 == id
        and reviewed.decision is none
        and group.is_cleared(before.rows.row(key), after.rows.row(key)))
  }
}

spec fn has_only_advanced(wiki: Wiki, before: Scan?, after: Scan?) -> Bool {
  if before is some(was) {
    after is some(new)
      and was.through <= new.through
      and (new.through == was.through
        or any title: Text { wiki.pages.row(title)?.revision == some(new.through) })
      and (new == was or new.due is not none or is_past_last_page(wiki, new))
  } else {
    after is none
  }
}

spec fn is_past_last_page(wiki: Wiki, scan: Scan) -> Bool {
  every title: Text {
    if wiki.pages.row(title) is some(page) { page.revision <= scan.through }
  }
}

// A proposal is compared with the latest text, and a revert with the one that it undid.
pub spec fn texts_of(wiki: Wiki, request: EditRequest, proposed: Source?) -> TemplateTexts {
  template = request.template
  latest = wiki.templates.row(template)?.revision else 0
  after = if request.reverted_to is some(to) { stored(wiki, template, to) } else { proposed }
  TemplateTexts {
    template,
    before: stored(wiki, template, request.base else latest)?.text,
    after: after?.text,
    calls_after: after?.calls else [],
  }
}

spec fn stored(wiki: Wiki, template: Text, revision: Int) -> Source? {
  if revision == 0 { none } else { wiki.history.row((template, revision))?.source }
}

pub spec fn is_entry(found: Difference?, wiki: Wiki, texts: TemplateTexts, page: Source) -> Bool {
  opaque
  if entry_for(wiki, texts, page) returns entry { found == entry }
}

// A page that can't reach the template has no entry, and any other is compared both ways.
fn entry_for(wiki: Wiki, texts: TemplateTexts, page: Source) -> Difference? {
  callers = wiki.callers_of(texts.template)
  if page.calls.any(name => callers.has(name)) {
    Comparison(texts).compare(wiki, page).found
  } else {
    none
  }
}

// A page is moved, no scan advances, and the only entries that change are those that go with it.
pub spec fn lists_follow_move(before: State, after: State) -> Bool {
  identical(after.scans, before.scans) and any from: Text, to: Text {
    wiki.is_moved(before.wiki, after.wiki, from, to) and every id: Text {
      has_same_list(before, after, id) or has_followed(before, after, id, from, to)
    }
  }
}

// If the request's list had a difference for `from`, that's now under `to`, which had none. Nothing
// else in the list has changed.
pub spec fn has_followed(before: State, after: State, id: Text, from: Text, to: Text) -> Bool {
  entry = before.affected.row((id, from)) else return has_same_list(before, after, id)
  before.affected.row((id, to)) is none
    and after.affected.row((id, to))?.difference == some(entry.difference)
    and after.affected.row((id, from)) is none
    and every title: Text {
      title == from
        or title == to
        or after.affected.row((id, title)) == before.affected.row((id, title))
    }
}

pub spec fn has_same_list(before: State, after: State, id: Text) -> Bool {
  every title: Text {
    after.affected.row((id, title)) == before.affected.row((id, title))
  }
}

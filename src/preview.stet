// Scans the pages for each open request, to keep its preview up to date.
//
// A preview may cover every page, and other writers wait for a change, so it's made in short steps.
// They go through the pages in the order that those were last saved. Saving a page sends it to the
// end, where the scan will meet it again, and editing a related template sends the scan back to the
// start.
import ./affected_list
import ./comparison { Comparison, TemplateTexts }
import ./difference { Difference }
import ./edit_request { Scan }
import ./patterns { Pattern, PatternId }
import ./preview_spec { has_only_scanned, is_entry, lists_follow_scans }
import ./related
import ./state { State }
import ./wiki { Wiki }

// A step ends with the page that takes it past this, in the units of `expansion.expand`.
const max_work_per_step = 1_000_000
const work_per_page = 100

pub fn start(edit state: State, id: Str, now: Moment) {
  state.scans.put(id, Scan { through: 0, due: now })
}

// Call this once a template has changed.
pub fn restart_related(edit state: State, saved: related.Edit, now: Moment) {
  restart(edit state, state.related_ids(saved), now)
}

pub fn restart(edit state: State, ids: [Text], now: Moment) {
  claim identical(state, State { ..old state, scans: state.scans })
  claim every id: Text {
    state.scans.row(id)
      == if ids.has(id) { some(Scan { through: 0, due: now }) } else { (old state).scans.row(id) }
  }

  for id in ids { start(edit state, id, now) }
}

// Call this when a page changes, with the templates that its old and its new text call.
pub fn resume_for_page(edit state: State, calls: [Text], now: Moment) {
  claim identical(state, State { ..old state, scans: state.scans })
  claim every template in state.wiki.called_by(calls) { state.are_pending_for(template) }
  claim every id: Text {
    state.scans.row(id)?.through == (old state).scans.row(id)?.through
  }

  templates = state.wiki.called_by(calls).keys()
  for at, template in templates {
    invariant every i in 0..at { state.are_pending_for(templates[i]) }

    ids = state.open_ids_for(template)
    spec earlier = state
    for done, id in ids {
      invariant every i in 0..done { not state.is_previewed(ids[i]) }
      invariant every other: Text { earlier.is_previewed(other) or not state.is_previewed(other) }

      _ = state.scans.update(id, scan => { scan.due = scan.due else now })
    }
  }
}

// Takes one step, unless the preview is up to date.
pub fn advance(edit state: State, id: Str, now: Moment, max_work: Int = max_work_per_step) {
  claim lists_follow_scans(old state, state)
  claim has_only_scanned(old state, state)

  scan = state.scans.get(id) else return
  if scan.due is none { return }
  var request = state.requests.get(id) else panic("a scan has a request")
  batch =
    compare_pages(state.wiki, comparison.texts_for(state, id, request), scan.through, max_work)
  affected_list.record(edit state, edit request.review, id, batch.pages, batch.patterns)
  state.requests.put(id, request)
  is_finished = state.wiki.saved_after(batch.through, 1).is_empty()
  next_due: Moment? = if is_finished { none } else { now }
  state.scans.put(id, Scan { through: batch.through, due: next_due })
}

data Batch {
  pages: Map<Text, Difference?> = Map(),
  patterns: Map<PatternId, Pattern> = Map(),
  through: Int,
}

// Compares the pages that were saved after the revision `after`, until it has done `max_work`.
fn compare_pages(wiki: Wiki, texts: TemplateTexts, after: Int, max_work: Int) -> Batch {
  claim result.through >= after
  claim result.through == after
    or any title: Text { wiki.pages.row(title)?.revision == some(result.through) }
  claim every title: Text {
    if wiki.pages.row(title) is some(page) and after < page.revision <= result.through {
      result.pages.get(title) is some(found) and is_entry(found, wiki, texts, page.source)
    } else {
      not result.pages.has(title)
    }
  }

  // A page reaches the template before it meets either text, so the same pages depend on both.
  callers = wiki.callers_of(texts.template)
  comparison = Comparison(texts)
  var batch = Batch { through: after }, work = 0
  max_pages = max(max_work / work_per_page, 1)
  titles = wiki.saved_after(after, max_pages + 1)
  for done, title in titles {
    invariant done <= max_pages
    invariant batch.through == if done == 0 { after } else { wiki.page_revision(titles[done - 1]) }
    invariant every i in 0..done { batch.pages.has(titles[i]) }
    invariant every other, found in batch.pages {
      wiki.pages.row(other) is some(page)
        and after < page.revision <= batch.through
        and is_entry(found, wiki, texts, page.source)
    }

    // Most pages are passed over, so this doesn't copy the text.
    (revision, calls) = wiki.pages.read(title, page => (page.revision, page.source.calls))
      else panic("it was just listed")
    if revision <= batch.through { panic("no two pages share a revision") }
    if work >= max_work or done == max_pages { break }
    work += work_per_page + calls.size
    var found: Difference? = none
    if calls.any(name => callers.has(name)) {
      page = wiki.pages.get(title) else panic("it was just read")
      compared = comparison.compare(wiki, page.source)
      found = compared.found
      work += compared.work
      if found is some(difference) { batch.patterns[difference.pattern] = compared.pattern }
    }

    batch.pages[title] = found
    batch.through = revision
  }

  batch
}

import tasks
import server/saved_state
import ./actions { Proposal }
import ./fixtures { as_member, as_reviewer, now, policy, put_template }
import ./names { Name }
import ./roles
import ./source { Source, SourceText }

fn set_template(edit state: State, name: Name, text: SourceText) {
  saved = related.Edit { template: name, old_calls: state.wiki.calls_of(name) }
  put_template(edit state.wiki, name, text)
  restart_related(edit state, saved, now)
}

fn set_page(edit state: State, title: Name, text: SourceText) {
  _ = actions.save_page(edit state, as_member("ann"), title, Source(text))
}

// Returns a wiki, and the id of a request to change the default of its template Unit.
fn proposed_unit() -> (State, Text) {
  var state = State {}, tx = as_member("ann")
  set_template(edit state, "Unit", `{{{1|km}}}`)
  set_template(edit state, "Road", `5 {{Unit}}`)
  set_page(edit state, "Direct", `{{Unit}}`)
  set_page(edit state, "Indirect", `{{Road}}`)
  set_page(edit state, "Overrides", `{{Unit|m}}`)
  set_page(edit state, "Untaken", `{{#if:|{{Unit}}}}`)
  proposal = Proposal { template: "Unit", source: Source(`{{{1|mi}}}`), summary: "Miles" }
  id = actions.propose(edit state, edit tx, proposal, policy)
  (take state, id)
}

// Finishes the preview a page at a time, and returns its affected list.
fn finish(edit state: State, id: Str) -> List<Text> {
  while not state.is_previewed(id) { advance(edit state, id, now, max_work: 1) }
  state.affected.all().under(id).keys().map(key => key.1)
}

test "a page that depends on the template is affected only if its text changes" {
  var (state, id) = proposed_unit()
  expect finish(edit state, id) == ["Direct", "Indirect"]
}

test "pages join and leave the list as they and other templates are edited" {
  var (state, id) = proposed_unit()
  set_page(edit state, "Direct", "No calls")
  expect finish(edit state, id) == ["Indirect"]
  set_page(edit state, "New", `{{Road}}`)
  expect finish(edit state, id) == ["Indirect", "New"]
  set_template(edit state, "Road", `5 {{Unit|km}}`)
  expect finish(edit state, id) == []
}

test "a page that's saved after the scan has passed it is compared again" {
  var (state, id) = proposed_unit()
  start(edit state, id, now)
  advance(edit state, id, now, max_work: 1)
  set_page(edit state, "Direct", "No calls")
  expect finish(edit state, id) == ["Indirect"]
}

test "a page that's moved before the scan has met its new text leaves no entry behind" {
  var (state, id) = proposed_unit()
  set_page(edit state, "Direct", "No calls")
  set_page(edit state, "New", `{{Unit}}`)
  _ = actions.move_page(edit state, "Direct", "Moved")
  _ = actions.move_page(edit state, "New", "Newer")
  expect finish(edit state, id) == ["Indirect", "Newer"]
}

test "saving an unrelated page leaves the preview up to date" {
  var (state, id) = proposed_unit()
  set_page(edit state, "Other", `{{Map}}`)
  expect state.is_previewed(id)
}

// Has the administrator remove a template, or approves a first text for it.
fn edit_template(edit state: State, name: Name, is_revert: Bool) {
  var tx = saved_state.fake_tx("al", now + 1s, roles.administrator)
  if is_revert {
    wanted = actions.Revert { template: name, from: 1, to: 0, summary: "Undo" }
    _ = actions.revert(edit state, edit tx, wanted, policy)
  } else {
    proposal = Proposal { template: name, source: Source(`{{Unit}}`), summary: "New" }
    id = actions.propose(edit state, edit tx, proposal, policy)
    actions.approve(edit state, saved_state.fake_tx("bo", now + 1s, roles.reviewer), id)
  }
}

test "an unrelated approval or revert leaves a preview where it was, whether ready or pending" {
  var (state, id) = proposed_unit()
  set_template(edit state, "Map", "map")
  start(edit state, id, now)
  set_page(edit state, "Other", `{{Map}}`)
  advance(edit state, id, now, max_work: each(1, max_work_per_step))
  scan = state.scans.get(id)
  (template, is_revert): (Name, Bool) = each(("Map", true), ("Unused", false))
  edit_template(edit state, template, is_revert)
  expect state.scans.get(id) == scan
  expect finish(edit state, id) == ["Direct", "Indirect"]
}

test "a decided request's list is discarded in batches" {
  var (state, id) = proposed_unit()
  tx = as_reviewer("bo")
  actions.accept(edit state, tx, id, :kind(:replaced, 2))
  actions.approve(edit state, tx, id)
  for left in [1, 0] {
    affected_list.discard(edit state, id, now, max_rows: 1)
    expect state.affected.size() == left
  }

  expect state.scans.size() == 0 and state.requests.get(id)?.discard_preview_at is none
}

test "a request that's withdrawn in the middle of its scan isn't scanned any further" {
  var (state, id) = proposed_unit()
  set_page(edit state, "New", `{{Unit}}`)
  actions.withdraw(edit state, as_member("ann"), id)
  advance(edit state, id, now)
  expect not state.affected.has((id, "New"))
}

// A step's work doesn't count the text of a page that it passes over, so it mustn't copy that.
test "a scan passes over a long page that can't call the template without copying it" {
  var (state, id) = proposed_unit()
  set_page(edit state, "Long", "a".repeat(200_000))
  texts = comparison.texts_for(state, id, state.requests.get(id) else panic("it was just made"))
  batch = tasks.isolated(
    limits: tasks.Limits { memory: 50_000 },
    () => compare_pages(state.wiki, texts, 4, max_work_per_step),
  )

  expect batch.pages.keys() == ["Long"]
}

import server/saved_state
import ./actions { Proposal }
import ./fixtures { as_member, broken_rule_between, policy, put_template }
import ./names { Name }
import ./source { Source, SourceText }

const start = Moment.epoch()

// Requests 2 and 4 made Box's revisions, after one hour and after two.
fn state_before_from(id: Str, created: Moment, reverted_to: Int? = none) -> State {
  var state = State {}
  for (request, at) in [("2", start + 1h), ("4", start + 2h)] {
    put_template(edit state.wiki, "Box", "by {request}", request, at)
  }

  review = Review("ann", policy)
  request = EditRequest { template: "Box", summary: "Tidy", created, review, reverted_to }
  state.requests.insert(id, request)
  state
}

fn from_after_upgrade(before: State, id: Str) -> Int? {
  var after = copy before, tx = saved_state.fake_tx("", start + 9h)
  fill_in_from(edit after, without_from(before))
  expect broken_rule_between(before, after, tx) is none and without_from(after).is_empty()
  after.requests.get(id)?.from
}

test "a proposal from before `from` gets the revision that was latest when it was made" {
  (id, made_after, expected) = each(
    ("1", 0m, 0),
    ("2", 30m, 0),
    ("3", 30m, 0),  // Request 2 was open, but not yet approved.
    ("3", 90m, 1),
    ("5", 90m, 1),
    ("5", 3h, 2),
  )

  expect from_after_upgrade(state_before_from(id, start + made_after), id) == expected
}

test "ids settle a tie, and tell a later revision even if the clock was set back" {
  (id, made_after, expected) = each(("5", 2h, 2), ("4", 2h, 1), ("3", 2h, 1), ("3", 3h, 1))
  expect from_after_upgrade(state_before_from(id, start + made_after), id) == expected
}

test "a revert gets no `from`" {
  expect from_after_upgrade(state_before_from("5", start + 3h, reverted_to: 1), "5") is none
}

test "previews from an earlier `preview_version` are made again, once" {
  var state = State {}, tx = as_member("ann")
  put_template(edit state.wiki, "Road", `5 {{Unit}}`)
  pages: List<(Name, SourceText)> = [
    ("Direct", `{{Unit}}`),
    ("Indirect", `{{Road}}`),
    ("Untaken", `{{#if:|{{Unit}}}}`),
  ]
  for (title, text) in pages { _ = actions.save_page(edit state, tx, title, Source(text)) }
  proposal = Proposal { template: "Unit", source: Source("mi"), summary: "Miles" }
  id = actions.propose(edit state, edit tx, proposal, policy)
  expect needs_new_previews(state) and state.is_previewed(id)

  renew_previews(edit state, start)
  expect not needs_new_previews(state) and not state.is_previewed(id)
  while not state.is_previewed(id) { preview.advance(edit state, id, start, max_work: 1) }
  expect state.affected.all().under(id).keys().map(key => key.1) == ["Direct", "Indirect"]
}

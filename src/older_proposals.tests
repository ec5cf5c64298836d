import server/saved_state
import ./fixtures { broken_rule_between, policy, put_template }
import ./review { Review }

const start = Moment.epoch()

// Requests 2 and 4 made Box's revisions, after one hour and after two.
fn older_state(id: Str, created: Moment, reverted_to: Int? = none) -> State {
  var state = State {}
  for (request, at) in [("2", start + 1h), ("4", start + 2h)] {
    put_template(edit state.wiki, "Box", "by {request}", request, at)
  }

  review = Review("ann", policy)
  request = EditRequest { template: "Box", summary: "Tidy", created, review, reverted_to }
  state.requests.insert(id, request)
  state
}

fn from_after_upgrade(before: State, id: Str) -> Int? {
  var after = copy before, tx = saved_state.fake_tx("", start + 9h)
  fill_in(edit after, without_from(before))
  expect broken_rule_between(before, after, tx) is none and without_from(after).is_empty()
  after.requests.get(id)?.from
}

test "an older proposal was written against the revision that was latest when it was made" {
  (id, made_after, expected) = each(
    ("1", 0m, 0),
    ("2", 30m, 0),
    ("3", 30m, 0),  // Request 2 was open, but not yet approved.
    ("3", 90m, 1),
    ("5", 90m, 1),
    ("5", 3h, 2),
  )

  expect from_after_upgrade(older_state(id, start + made_after), id) == expected
}

test "ids settle a tie, and tell a later revision even if the clock was set back" {
  (id, made_after, expected) = each(("5", 2h, 2), ("4", 2h, 1), ("3", 2h, 1), ("3", 3h, 1))
  expect from_after_upgrade(older_state(id, start + made_after), id) == expected
}

test "an older revert gets no `from`" {
  expect from_after_upgrade(older_state("5", start + 3h, reverted_to: 1), "5") is none
}

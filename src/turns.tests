type Micros = Int where 1 <= it <= 1_000_000

// Gives a turn to one of these authors, and returns who had it.
fn Turns.give(edit self, waiting: [Text], took: Duration) -> Text {
  author = waiting.min_by(name => @lead_of(name)) else panic("somebody is waiting")
  @charge(author, took)
  author
}

const authors: List<Text> = ["ann", "bo", "cy"]

test "whatever came before, waiting authors' shares differ by at most the longest step" (
  earlier: List<(Bool, Bool, Micros)>,
  steps: List<Micros>,
) {
  var turns = Turns(), shares = Map.of(authors, author => (author, 0s))
  for (has_ann, has_bo, micros) in earlier {
    waiting = authors.filter(name => if name == "ann" { has_ann } else { name == "bo" or has_bo })
    _ = turns.give(waiting, 1us * micros)
  }

  // An author may start out a step ahead, and end up a step ahead.
  owed = 1us * (earlier.map(step => step.2).max() else 0)
  longest = 1us * (steps.max() else 0)
  for micros in steps {
    shares.get_or_insert(turns.give(authors, 1us * micros), 0s) += 1us * micros
    sorted = shares.values().sorted()
    expect sorted[2] - sorted[0] <= owed + max(owed, longest)
  }
}

test "one long step is matched by many short ones, and time that nobody wanted isn't owed" {
  var turns = Turns()
  for _ in 0..100 { turns.charge("mal", 50ms) }
  for _ in 0..10 { expect turns.give(["mal", "ann"], 5ms) == "ann" }
  expect turns.give(["mal", "ann"], 50ms) == "mal"
}

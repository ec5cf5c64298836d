// These tests break each rule on purpose. The routes never do, so nothing else would notice if a
// rule were weakened or removed.
import ./source { Source }

// Returns the rule that refuses this edit, if any.
fn broken_rule(before: State, take tx: Tx, make_edit: fn(edit State)) -> Text? {
  var after = copy before
  make_edit(edit after)
  saved_state.run_rules(before, after, edit tx)
  tx.broken_rule.map(rule => rule.public_message())
}

fn as_member(id: Str) -> Tx { saved_state.fake_tx(id, Moment.epoch()) }

test "a member's pages take at most 256 MB" {
  var full = State {}
  source = Source("a".repeat(199_000))
  for i in 0..1_280 { _ = full.wiki.save_page("Page {i}", source, "ann") }
  expect broken_rule(State {}, as_member("ann"), state => state = copy full) is none
  expect broken_rule(full, as_member("ann"), state => {
    _ = state.wiki.save_page("More", Source(""), "ann")
  }) == "The pages that you have saved take too much room."
}

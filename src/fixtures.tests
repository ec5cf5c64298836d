// What the tests that build a `State` by hand have in common.
import server/saved_state { Tx }
import ./names { Name }
import ./review { Policy }
import ./roles
import ./source { Source, SourceText }
import ./state { State }
import ./wiki { Revision, Wiki }

pub const now = Moment.epoch()
pub const policy = Policy { wide_from: 9, waiting_period: 1h }

pub fn as_member(id: Str) -> Tx { saved_state.fake_tx(id, now) }
pub fn as_reviewer(id: Str) -> Tx { saved_state.fake_tx(id, now, roles.reviewer) }

// Saves a template's next revision with no review, and tells no preview. None removes it.
pub fn put_template(
  edit wiki: Wiki,
  name: Name,
  text: SourceText?,
  request: Str = "",
  at: Moment = now,
) {
  source: Source? = if text is some(written) { Source(written) } else { none }
  wiki.save_template(name, Revision { source, request, at })
}

// Returns the store's rule that refuses this change, if any.
pub fn broken_rule_between(before: State, after: State, take tx: Tx) -> Text? {
  saved_state.run_rules(before, after, edit tx)
  tx.broken_rule.map(rule => "{rule.text()}")
}

// The same for an edit, which is made to a copy.
pub fn broken_rule<E>(before: State, take tx: Tx, make_edit: fn(edit State) fails E) -> Text? {
  var after = copy before
  make_edit(edit after)
  broken_rule_between(before, after, tx)
}

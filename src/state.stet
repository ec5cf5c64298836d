// The stored data, and the rules that every change to it has to pass.
import server/saved_state { Tx }
import server/store
import ./wiki { Wiki }

pub type State { pub wiki: Wiki = Wiki() }
pub State is store.Tables

pub const database = saved_state.Database<State>.new()

pub State is saved_state.Stored {
  keeps_members = true

  fn rules(before: State, after: State, edit tx: Tx) {
    tx.guard_rule(
      "a member's pages take at most 256 MB",
      after.wiki.bytes_saved_by(tx.user_id)
        <= max(256_000_000, before.wiki.bytes_saved_by(tx.user_id)),
      message: "The pages that you have saved take too much room.",
    )
  }
}

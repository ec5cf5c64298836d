import sim
import system { FakeDisk }
import ./actions { Proposal }
import ./edit_request { EditRequest }
import ./fixtures { as_member, now, policy }
import ./review { Review }
import ./source { Source }

test "proposing takes a step at once, unless another author who has had less time is waiting" {
  var state = State {}, tx = as_member("ann")
  proposal = Proposal { template: "Box", source: Source("box"), summary: "Tidy" }
  first = actions.propose(edit state, edit tx, proposal, policy)
  saved_state.act_as(edit tx, "mal")
  state.turns.charge("mal", 1s)
  expect state.is_previewed(actions.propose(edit state, edit tx, proposal, policy))

  state.turns.charge("mal", 1s)
  preview.start(edit state, first, now)
  expect not state.is_previewed(actions.propose(edit state, edit tx, proposal, policy))
  saved_state.act_as(edit tx, "ann")
  expect state.is_previewed(actions.propose(edit state, edit tx, proposal, policy))
}

test "a step that panics holds up no other preview, and is tried again"
    with Fs, Disk, FileInfo, FileControl = FakeDisk.new() {
  sim.allow_panics(2)  // Once among the others, and once alone.
  with saved_state.Store = database.open_in("data") {
    // A step of a proposal that has no text panics.
    database.change(rules.no_caller(), (state, tx) => {
      for id in ["1", "2", "3"] {
        review = Review("", policy)
        request = EditRequest { template: "Box", summary: "x", created: tx.now, review, from: 0 }
        state.requests.insert(id, request)
        if id != "2" { state.proposed.insert(id, Source("box")) }
        preview.start(edit state, id, tx.now)
      }
    })

    tasks.limit_waits(1s, () => run())
    expect ["1", "2", "3"].map(id => database.state().is_previewed(id)) == [true, false, true]

    database.change(rules.no_caller(), (state, _) => state.proposed.insert("2", Source("box")))
    tasks.limit_waits(retry_after, () => run())
    expect database.state().is_previewed("2")
  }
}

// Takes the steps of the pending previews, and shares the time for them among their authors.
//
// `jobs.when_due` would give each request a turn, whoever made it and however long its steps take.
import tasks
import server/rules
import server/saved_state { Tx }
import server/store
import ./preview
import ./preview_spec
import ./state { State, database }

// Short steps share a change, so that they don't each wait for the disk.
const time_per_change = 10ms
const steps_per_change = 100

// Saving a step takes time too, however little it did.
const time_to_save = 100us
const retry_after = 10s

// Runs until the server stops.
pub fn run() {
  while not tasks.is_canceled() {
    due = first_due(database.state())

    // A longer wait means that the clock was set back, and it may yet be put right.
    wait = if due is some(time) { min(time - Clock.now(), retry_after) } else { forever }
    if wait > 0s {
      _ = store.on_sync.wait_until(wait, () => first_due(database.state()) != due)
    } else {
      change((state, tx) => take_turns(edit state, tx.now)) catch _ { find_failure() }
    }
  }
}

// It fails if `make` panics or runs too long, as well as if it can't be saved.
fn change(make: saved_state.Edit<State>) {
  tasks.isolated(() => database.change(rules.no_caller(), make))
}

fn first_due(state: State) -> Moment? {
  try state.scans.all_by(it => it.due).limit(1).values().first()?.due
}

// An author's pending previews. The one that has waited longest is first.
data Queue { author: Text, ids: List<Text> }

fn queues(state: State, now: Moment) -> List<Queue> {
  ids = state.scans.all_by(it => it.due).through(now).keys()
  ids.group_by(id => author_of(state, id)).map((author, own) => Queue { author, ids: own })
}

fn author_of(state: State, id: Str) -> Text {
  state.requests.read(id, request => copy request.review.author) else panic("a scan has a request")
}

// Removes the preview that goes next. It's none if the author whose turn it is has no more here.
fn pop_next(edit waiting: List<Queue>, state: State) -> Text? {
  edit queue = waiting[try waiting.find_min_by(queue => state.turns.lead_of(queue.author))]
  if queue.ids.is_empty() { none } else { queue.ids.remove(0) }
}

fn take_turns(edit state: State, now: Moment) {
  claim preview_spec.has_only_scanned(old state, state)
  claim preview_spec.lists_follow_scans(old state, state)

  var waiting = queues(state, now)
  started = Clock.monotonic()
  for _ in 0..steps_per_change {
    invariant preview_spec.has_only_scanned(old state, state)

    step(edit state, pop_next(edit waiting, state) else break, now)
    if Clock.monotonic() - started >= time_per_change { break }
  }
}

// Takes a step of this preview at once, unless another author's turn comes first.
pub fn step_if_in_turn(edit state: State, id: Str, now: Moment) {
  lead = state.turns.lead_of(author_of(state, id))
  if queues(state, now).all(queue => state.turns.lead_of(queue.author) >= lead) {
    step(edit state, id, now)
  }
}

// This goes by the clock, since steps of the same `work` differ widely in how long they take.
fn step(edit state: State, id: Str, now: Moment) {
  started = Clock.monotonic()
  preview.advance(edit state, id, now)
  state.turns.charge(author_of(state, id), Clock.monotonic() - started + time_to_save)
}

// Takes a failed change's steps one at a time. The one that fails is put off, so that it holds up
// no others, and its time still counts.
fn find_failure() {
  var waiting = queues(database.state(), Clock.now())
  for _ in 0..steps_per_change {
    id = pop_next(edit waiting, database.state()) else return
    started = Clock.monotonic()
    change((state, tx) => step(edit state, id, tx.now)) catch e {
      if tasks.is_canceled() { return }
      Log.line("a step of request {id}'s preview failed, and will be tried again: {e}")
      took = Clock.monotonic() - started
      return database.change(
        rules.no_caller(),
        (state, tx) => put_off(edit state, edit tx, id, took),
      )
    }
  }
}

fn put_off(edit state: State, edit tx: Tx, id: Str, took: Duration) {
  tx.allow_when_full()
  state.turns.charge(author_of(state, id), took)
  _ = state.scans.update(id, scan => { scan.due = scan.due.map(_ => tx.now + retry_after) })
}

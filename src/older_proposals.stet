// Gives a `from` to each proposal of an older release, which didn't record one.
import server/rules
import ./edit_request { EditRequest }
import ./state { State, database }
import ./wiki { Wiki }

// Call this before serving. If it's cut short, the next start does the rest.
pub fn upgrade() {
  for ids in without_from(database.state()).chunks(1_000) {
    database.change(rules.no_caller(), (state, _) => fill_in(edit state, ids))
  }
}

fn without_from(state: State) -> List<Text> {
  var ids = List<Text>()
  for row in state.requests.all() {
    if row.read(request => request.lacks_from()) { ids.push(row.key()) }
  }

  ids
}

fn fill_in(edit state: State, ids: [Text]) {
  for id in ids {
    var request = state.requests.get(id) else panic("a request is never removed")
    if not request.lacks_from() { continue }
    request.from = latest_when_made(state.wiki, id, request)
    state.requests.put(id, request)
  }
}

// Times are whole milliseconds, and a clock may be set back. Ids never go back, so a revision whose
// own request is no older than this one came later, whatever its time says.
fn latest_when_made(wiki: Wiki, id: Str, request: EditRequest) -> Int {
  var latest = 0
  for row in wiki.history.all().under(request.template) {
    if row.read(revision => revision.at > request.created or revision.request >= id) { break }
    latest = row.key().1
  }

  latest
}

// What happens to data that earlier releases wrote, in order. Each is named by what it lacked.
//
// As the store opens, for data from before patterns:
// 1. The table of affected lists is dropped, by the `removed` in state.stet.
// 2. Each `ReviewV1` becomes a `Review`. An open one loses its groups, and a decided one keeps
//    them.
//
// Then `run`, before the server answers anyone:
// 3. Each proposal from before `from` is given one.
// 4. Every open preview starts again, unless it was made by today's `preview_version`. That also
//    remakes the lists and groups that 1 and 2 dropped.
//
// Two things are never rewritten:
// 5. A request that was decided before patterns has its groups in its own row, which can't change.
//    `groups_for` converts them each time that they're read.
// 6. A template from before names had to fit in a URL keeps its name, which `check_new_name` in
//    actions.stet allows for.
import server/rules
import server/store
import ./difference { Kind }
import ./edit_request { EditRequest }
import ./group { Acceptance, Group, GroupId, PageCount }
import ./groups { Groups }
import ./patterns
import ./preview
import ./review { Decision, Policy, Review }
import ./state { State, database }
import ./wiki { Wiki }

// Raise this when a release would preview some page differently, so that no request is approved on
// what the last one found.
const preview_version = 6

// Takes steps 3 and 4. If it's cut short, the next start does the rest.
pub fn run() {
  for ids in without_from(database.state()).chunks(1_000) {
    database.change(rules.no_caller(), (state, _) => fill_in_from(edit state, ids))
  }

  if needs_new_previews(database.state()) {
    database.change(rules.no_caller(), (state, tx) => renew_previews(edit state, tx.now))
  }
}

// Step 2. Before patterns, a review held its own groups, one for each kind. Only review.stet can
// build a `Review`, so the function that the store calls is there.
pub data ReviewV1 {
  author: Text,
  policy: Policy,
  groups: Map<Kind, OlderGroup> = Map(),
  decision: Decision? = none,
  last_version: Int = 0,
}

pub ReviewV1 is store.Row

pub data OlderGroup { pages: PageCount, version: Int, acceptances: List<Acceptance> = [] }

// Step 3.
fn without_from(state: State) -> List<Text> {
  var ids = List<Text>()
  for row in state.requests.all() {
    if row.read(request => request.lacks_from()) { ids.push(row.key()) }
  }

  ids
}

fn fill_in_from(edit state: State, ids: [Text]) {
  for id in ids {
    var request = state.requests.get(id) else panic("a request is never removed")
    if not request.lacks_from() { continue }
    request.from = latest_when_made(state.wiki, id, request)
    state.requests.put(id, request)
  }
}

// Times are whole milliseconds, and a clock may be set back. Ids never go back, so a revision whose
// own request is no older than this one came later, whatever its time says.
fn latest_when_made(wiki: Wiki, id: Str, request: EditRequest) -> Int {
  var latest = 0
  for row in wiki.history.all().under(request.template) {
    if row.read(revision => revision.at > request.created or revision.request >= id) { break }
    latest = row.key().1
  }

  latest
}

// Step 4.
fn needs_new_previews(state: State) -> Bool { state.preview_version != preview_version }

fn renew_previews(edit state: State, now: Moment) {
  preview.restart(edit state, state.open_ids(), now)
  state.preview_version = preview_version
}

// Step 5. Returns groups that include this request's. Those from before patterns get empty ones,
// and no starts, so each waited from its second acceptance.
pub fn groups_for(state: State, id: Str, review: Review) -> Groups {
  if review.older_groups.is_empty() { return copy state.groups }
  var groups = Groups()
  for kind, saved in review.older_groups {
    var group = Group(saved.pages, saved.version)
    for given in saved.acceptances { group.accept(given, is_wide: false) }
    groups.add(GroupId { kind, pattern: patterns.empty_id }.key(id), group)
  }

  groups
}

// The routes that make and read edit requests and their previews.
import error
import json { Json }
import settings
import server/http { Request, Response, SignedIn, WithSlashes }
import server/verbs { Verbs }
import ../actions { Proposal }
import ../comparison { ComparedPage, Comparison }
import ../difference { Hunk, Kind }
import ../edit_request { Entry, Status, Summary }
import ../group { GroupId, GroupKey }
import ../names { Name }
import ../review { Policy }
import ../source { SourceText }
import ../state { State, database }
import ../upgrades
import ./request_view { GroupView, RequestView }
import ./wire { ContentView, Limit, Listing, Paging }

pub fn add_routes(edit router: http.Router<Text>) {
  router.write("POST /requests", propose)
  router.read("GET /requests", list)
  router.read("GET /requests/:id", show)
  router.read("GET /requests/:id/text", show_text)
  router.read("GET /requests/:id/groups", list_groups)
  router.read("GET /requests/:id/pages", list_affected)
  router.read("GET /requests/:id/pages/:title*", show_page)
}

data NewRequest is Json { template: Name, text: SourceText, summary: Summary, from: Int? = none }

fn propose(caller: SignedIn<Text>, request: Request, new: NewRequest) -> Response {
  policy = settings.Given<Policy>.get()
  proposal = Proposal {
    template: new.template,
    source: wire.source_of(new.text),
    summary: new.summary,
    from: new.from,
  }

  database.write(request, caller, (state, tx) => {
    id = actions.propose(edit state, edit tx, proposal, policy)
    http.json_of(201, RequestView(state, id, tx.now))
  })
}

data RequestFilter is http.Query { status: Status = :open, from: Text = "", limit: Limit = 50 }

fn list(_: SignedIn<Text>, request: Request, filter: RequestFilter) -> Listing<RequestView> {
  now = Clock.now()
  database.read(request, state => {
    rows = state.requests.all_with_key(it => it.status, filter.status.name)
    page = rows.page(filter.from, filter.limit, (id, _) => RequestView(state, id, now))
    Listing { items: page.items, next: page.next }
  })
}

fn show(_: SignedIn<Text>, request: Request, id: Str) -> RequestView {
  now = Clock.now()
  database.read(request, state => RequestView(state, id, now))
}

data TextView is Json { before: Text?, after: Text? }

fn show_text(_: SignedIn<Text>, request: Request, id: Str) -> TextView {
  database.read(request, state => {
    texts = comparison.texts_for(state, id, error.found(state.requests.get(id)))
    TextView { before: texts.before, after: texts.after }
  })
}

fn list_groups(_: SignedIn<Text>, request: Request, id: Str, paging: Paging) -> Listing<GroupView> {
  database.read(request, state => {
    groups = upgrades.groups_for(state, id, error.found(state.requests.get(id)).review)
    rows = groups.in_order(id)
    page =
      rows.page(paging.from, paging.limit, (key, group) => GroupView(state, groups, key, group))
    Listing { items: page.items, next: page.next }
  })
}

// `since` is a version of the group.
data PageFilter is http.Query {
  kind: Kind? = none,
  group: Text? = none,
  since: Int? = none,
  from: Text = "",
  limit: Limit = 50,
}

data AffectedPage is Json { title: Text, kind: Kind, group: Text }

fn PageFilter.listed(self, title: Text, entry: Entry) -> AffectedPage? {
  kind = entry.difference.kind
  if @kind is some(wanted) and kind != wanted { return none }
  if @since is some(version) and entry.version <= version { return none }

  // Those pages aren't affected, so they're only listed by their kind or their group.
  if kind is :possible_loop and @kind is none and @group is none { return none }
  AffectedPage { title, kind, group: entry.difference.group().written() }
}

fn find_group(state: State, id: Str, written: Str) -> GroupKey {
  if GroupId.parse(written)?.key(id) is some(key) and state.groups.rows.has(key) { return key }
  fail actions.refused(:no_such_group)
}

// A list that's still being worked out is refused, so that nobody takes it for the whole.
fn list_affected(
  _: SignedIn<Text>,
  request: Request,
  id: Str,
  filter: PageFilter,
) -> Listing<AffectedPage> {
  error.check(filter.since is none or filter.group is not none, "`since` needs a `group`")
  database.read(request, state => {
    actions.check_previewed(state, id)
    PageFilter { from, limit, .. } = filter
    page = if filter.group is some(group) {
      rows = state.affected.all_with_key(it => it.group, find_group(state, id, group))
      rows.page(from, limit, ((_, title), entry) => filter.listed(title, entry))
    } else if filter.kind is some(kind) {
      rows = state.affected.all_with_key(it => it.kind, (id, kind.name))
      rows.page(from, limit, ((_, title), entry) => filter.listed(title, entry))
    } else {
      rows = state.affected.all().under(id)
      rows.page(from, limit, ((_, title), entry) => filter.listed(title, entry))
    }

    Listing { items: page.items, next: page.next }
  })
}

// `kind` and `group` are none for a page that's in no group.
data PagePreview is Json {
  kind: Kind?,
  group: Text?,
  before: ContentView,
  after: ContentView,
  changes: List<Hunk>,
}

fn show_page(_: SignedIn<Text>, request: Request, id: Str, title: WithSlashes) -> PagePreview {
  database.read(request, state => {
    actions.check_previewed(state, id)
    page = error.found(state.wiki.pages.get(title.text))
    texts = comparison.texts_for(state, id, error.found(state.requests.get(id)))
    compared = Comparison(texts).compare(state.wiki, page.source)
    ComparedPage { before, after, found, .. } = take compared
    PagePreview {
      kind: found?.kind,
      group: found.map(it => it.group().written()),
      changes: difference.hunks(before, after),
      before: wire.view_of(before),
      after: wire.view_of(after),
    }
  })
}

// Takes random actions on both the real state and a plain model, and compares them.
import json
import random { Rng }
import server/saved_state
import ./api/request_view { GroupView, RequestView }
import ./demotion
import ./difference { Hunk }
import ./edit_request { Scan }
import ./fixtures { as_member, as_reviewer, broken_rule_between, put_template }
import ./model { Markup, PagePreview, PlainWiki, pick, random_markup, template_names }
import ./source { SourceText }
import ./patterns { Pattern }

const policy = Policy { wide_from: 2, waiting_period: 2h }
const reviewers: List<Text> = ["bo", "cy", "di"]

// What the pages of one group have in common.
data Alike { kind: Kind, pattern: Pattern }

// A page in a group, and the lines that a reviewer is shown of it.
data Entry { page: PagePreview, group: Alike, hunks: List<Hunk> }

// A reviewer's acceptance of exactly these entries.
data Seen { group: Alike, entries: List<Entry>, reviewer: Text, at: Moment }

data OpenRequest {
  id: Text,
  template: Text,
  text: Markup?,
  written_against: Int? = none,  // Only a proposal has this.
  reverted_from: Int? = none,
  seen: List<Seen> = [],
  starts: Map<Alike, (Seen, Seen)> = Map(),  // The two acceptances that started a group's wait.

  // Its entries, and the highest version that it had given, when it was last checked.
  checked: List<Entry> = [],
  checked_version: Int = 0,
}

type World {
  rng: Rng,
  state: State = State {},
  now: Moment = Moment.epoch(),
  plain: PlainWiki = PlainWiki {},
  open: List<OpenRequest> = [],
  titles: List<Text> = ["P", "Q", "R", "S"],  // Those that pages are saved under.
  saved: List<Text> = [],  // The pages' titles, in the order that they were last saved.
  ids: Map<Alike, Text> = Map(),
  met: Set<Text> = Set(),  // The cases that have come up.
}

fn source_of(text: Str) -> Source { Source(SourceText.of(text) else panic("it's short")) }
fn name_of(text: Str) -> Name { Name.of(text) else panic("it's a name") }

// Starts with some history, so that there's something to revert to.
fn World.new(seed: u64) -> World {
  var world = World { rng: random.new(seed) }
  put_template(edit world.state.wiki, "Ten", model.tenfold)
  for _ in 0..world.rng.below(10) {
    (template, text) = (pick(edit world.rng, template_names), random_markup(edit world.rng))
    put_template(edit world.state.wiki, name_of(template), source_of(text.written()).text)
    world.plain.edits.push((template, text))
  }

  world
}

// Makes one change as the store would, so the rules on stored data have to let it through.
fn World.change<E>(edit self, member: Str, make: fn(edit State, edit Tx) fails E) {
  @now += 10m
  var after = copy @state, tx = saved_state.fake_tx(member, @now, role_of(member))
  make(edit after, edit tx)
  expect broken_rule_between(@state, after, tx) is none
  @state = after
}

fn role_of(member: Str) -> Int {
  match member {
    "admin" => roles.administrator
    "bo" | "cy" | "di" => roles.reviewer
    else => 0
  }
}

fn World.pages(self, request: OpenRequest) -> List<PagePreview> {
  history = @plain.history(request.template)
  from = history[request.reverted_from else (history.size - 1)]
  @plain.preview(request.template, from, request.text)
}

// Where lines repeat there may be several right diffs, so the model checks the real one and uses
// it.
fn checked_hunks(page: PagePreview) -> List<Hunk> {
  hunks = difference.hunks(:text(page.before.visible()), :text(page.after.visible()))
  expect page.is_shown_by(hunks)
  hunks
}

fn World.entries(self, request: OpenRequest) -> List<Entry> {
  @pages(request).filter_map(shown => {
    kind = try shown.kind()
    _ = checked_hunks(shown)
    page = shown.with_line_below()
    Entry { page, group: Alike { kind, pattern: shown.pattern() }, hunks: checked_hunks(page) }
  })
}

// Rewrites, adds or removes one line of a page.
fn World.edit_page(edit self) {
  title = pick(edit @rng, @titles)
  var lines = copy @plain.pages.get(title) else []
  at = @rng.below(3)
  if at < lines.size { _ = lines.remove(at) }
  if @rng.below(8) != 0 { lines.insert(min(at, lines.size), random_markup(edit @rng)) }

  source = source_of(lines.map(line => line.written()).join("\n"))
  shown = @plain.show(lines)
  expected = if shown.is_too_large {
    "too_large"
  } else if shown.loops.is_empty() {
    "saved"
  } else {
    "template_loop"
  }

  @change("ann", (state, tx) => { _ = save_page(edit state, tx, name_of(title), source) }) catch e {
    expect e.code == expected
    return
  }

  expect expected == "saved" and @state.wiki.expand(source) == :text(shown.text)
  @plain.pages[title] = lines
  @saved = @saved.filter(other => other != title) + [title]
}

// What a reviewer has seen stays under the title that they saw it by.
fn World.move_a_page(edit self) {
  (from, to) = (pick(edit @rng, @titles), pick(edit @rng, ["O", "P", "Q", "R", "S", "T"]))
  expected = if not @plain.pages.has(from) { 404 } else if @plain.pages.has(to) { 409 } else { 200 }
  stored = @state.wiki.pages.get(from)
  @change("cy", (state, _) => { _ = move_page(edit state, from, name_of(to)) }) catch e {
    expect e.status == expected
    return
  }

  expect expected == 200
  expect @state.wiki.pages.get(to) == stored and not @state.wiki.pages.has(from)
  lines = @plain.pages.swap_remove(from) else panic("it was moved")
  @plain.pages[to] = lines
  @titles = @titles.map(title => swapped(title, from, to))
  @saved = @saved.map(title => swapped(title, from, to))
  if @open.any(request => request.seen.any(seen => not of_page(seen.entries, from).is_empty())) {
    @met.add("an accepted page that's moved")
  }
}

fn swapped(title: Text, first: Text, second: Text) -> Text {
  if title == first { second } else if title == second { first } else { title }
}

fn World.propose_edit(edit self) {
  template = pick(edit @rng, template_names)
  text = random_markup(edit @rng)
  if @plain.latest(template)?.written() == text.written() { return }
  source = source_of(text.written())
  latest = @plain.history(template).size - 1
  from: Int? = if @rng.below(4) == 0 { @rng.below(latest + 1) } else { none }
  written_against = from else latest
  proposal = Proposal { template: name_of(template), source, summary: "Edit", from }
  var id = ""
  @change("ann", (state, tx) => { id = propose(edit state, edit tx, proposal, policy) }) catch e {
    expect e.code == "outdated" and not @has_text_of(template, written_against)
    return
  }

  expect @has_text_of(template, written_against)
  @open.push(OpenRequest { id, template, text, written_against })
}

fn World.has_text_of(self, template: Str, revision: Int) -> Bool {
  @plain.history(template)[revision]?.written() == @plain.latest(template)?.written()
}

fn World.revert_edit(edit self) {
  template = pick(edit @rng, template_names)
  history = @plain.history(template)
  from = history.size - 1
  if from == 0 { return }
  to = @rng.below(from)
  wanted = Revert { template: name_of(template), from, to, summary: "Undo" }
  var id = ""
  scans = @state.scans.all().to_map()
  @change("admin", (state, tx) => { id = revert(edit state, edit tx, wanted, policy) })
  @publish(template, history[to], scans)
  @open.push(OpenRequest { id, template, text: history[to], reverted_from: from })
}

// Edits the model's template. Checks that the real edit has restarted the previews that it's
// related to, and has left the others as they were in `scans`.
fn World.publish(edit self, template: Text, text: Markup?, scans: Map<Text, Scan>) {
  for request in copy @open {
    undone = request.reverted_from.map(from => @plain.history(request.template)[from])
    compared: List<Markup?> = [undone else @plain.latest(request.template), request.text]
    scan = @state.scans.get(request.id) else panic("an open request has a scan")
    if @plain.may_call_both(template, [text], request.template, compared) {
      expect scan.is_at_start()
    } else {
      expect scans.get(request.id) == scan
      @met.add("an unrelated edit")
    }
  }

  @plain.edits.push((template, text))
}

fn World.view_of(self, id: Str) -> RequestView { RequestView(@state, id, @now) }

// No pattern here is long enough to have words left out.
fn alike(view: GroupView) -> Alike {
  Alike { kind: view.kind, pattern: Pattern { lost: view.lost, gained: view.gained } }
}

// Accepts most of the request's groups, in one call or in several.
fn World.accept_groups(edit self, index: Int) {
  reviewer = pick(edit @rng, reviewers)
  request = copy @open[index]
  entries = @entries(request)
  var chosen = List<GroupView>()
  for view in @view_of(request.id).groups {
    if view.kind is :new_loop | :possible_loop | :too_large or @rng.below(5) == 0 { continue }
    chosen.push(view)
  }

  for views in chosen.chunks(1 + @rng.below(3)) {
    named = views.map(view => SeenGroup { id: view.id, version: view.version })
    @change(reviewer, (state, tx) => accept(edit state, tx, request.id, :groups(named)))
    for group in views.map(view => alike(view)) {
      if request.seen.any(seen => seen.group == group and seen.reviewer == reviewer) { continue }
      pages = entries.filter(entry => entry.group == group)
      @open[index].seen.push(Seen { group, entries: pages, reviewer, at: @now })
      is_wide = entries.count(entry => entry.group.kind is not :possible_loop) >= 2
      standing = @open[index].seen.filter(seen => seen.group == group)
      if is_wide and standing.size == 2 and not request.starts.has(group) {
        @open[index].starts[group] = (standing[0], standing[1])
      }
    }
  }
}

fn World.demote_reviewer(edit self) {
  reviewer = pick(edit @rng, reviewers)
  @change("admin", (state, _) => demotion.finish(edit state, reviewer))
  for edit request in @open {
    request.seen.retain(seen => seen.reviewer != reviewer)
    request.starts.retain(
      (_, (first, second)) => reviewer != first.reviewer and reviewer != second.reviewer
    )
  }
}

fn World.expected_outcome(self, request: OpenRequest, now: Moment) -> Text {
  if request.written_against is some(revision) and not @has_text_of(request.template, revision) {
    return "outdated"
  }

  groups = @entries(request).map(entry => entry.group)
  kinds = groups.map(group => group.kind)
  if kinds.has(:new_loop) or kinds.has(:possible_loop) { return "template_loop" }
  if kinds.has(:too_large) { return "too_large" }
  is_wide = kinds.size >= 2
  needed = if is_wide { 2 } else { 1 }
  if groups.any(group => request.seen.count(seen => seen.group == group) < needed) {
    return "needs_review"
  }

  if request.waits_until(groups) is some(end) and now < end { "waiting" } else { "approved" }
}

// `groups` has the group of each of its pages.
fn OpenRequest.waits_until(self, groups: [Alike]) -> Moment? {
  if groups.count(group => group.kind is not :possible_loop) < 2 { return none }
  var starts = List<Moment>()
  for group in groups {
    standing = @seen.filter(seen => seen.group == group)
    second = try standing.get(1)
    starts.push(if @starts.get(group) is some((_, started)) { started.at } else { second.at })
  }

  (try starts.max()) + if @reverted_from is none { 2h } else { 0s }
}

fn World.try_approval(edit self, index: Int) {
  request = copy @open[index]
  expected = @expected_outcome(request, @now + 10m)
  @met.add(expected)
  scans = @state.scans.all().to_map()
  @change("bo", (state, tx) => approve(edit state, tx, request.id)) catch e {
    expect e.code == expected

    // Otherwise these would soon be the only open requests.
    if expected == "outdated" and @rng.below(3) == 0 { @reject_request(index) }
    return
  }

  expect expected == "approved"
  if request.written_against is some(revision)
      and revision < @plain.history(request.template).size - 1 {
    @met.add("approved once its text was restored")
  }

  // This doesn't go by the groups, so it would notice a loop that they all missed.
  expect not @pages(request).any(page => page.creates_loop())
  _ = @open.remove(index)
  if request.reverted_from is none { @publish(request.template, request.text, scans) }
}

fn World.reject_request(edit self, index: Int) {
  id = @open.remove(index).id
  @change("cy", (state, tx) => reject(edit state, tx, id))
  @change("", (state, tx) => affected_list.discard(edit state, id, tx.now))
}

// Compares one page. It takes no time, so that long scans don't use up the waiting periods.
fn World.advance(edit self, id: Str) {
  @change("", (state, tx) => preview.advance(edit state, id, tx.now, max_work: 1))
  @now -= 10m
}

// Leaves the previews partway through, so that the next edit comes in the middle of a scan.
fn World.advance_a_little(edit self) {
  for request in copy @open {
    for _ in 0..@rng.below(3) { @advance(request.id) }
  }
}

// Finishes every preview, and checks its list.
fn World.settle(edit self) {
  for request in copy @open {
    while not @state.is_previewed(request.id) { @advance(request.id) }
    listed =
      @state.affected.all().under(request.id).map(row => (row.key().1, row.value().difference.kind))
    entries = @entries(request)
    expect listed == entries.map(entry => (entry.page.title, entry.group.kind))
    @check_groups(request.id, entries)
    for entry in entries {
      @met.add(entry.group.kind.name)
      if entry.group.kind is :possible_loop and entry.page.creates_loop() {
        @met.add("hidden loop")
      }
    }
  }

  for name in template_names {
    expect @state.wiki.text_of(name) == @plain.latest(name)?.written()
  }
}

// Checks that there's one group for each kind and pattern, with just its pages, in the right order.
fn World.check_groups(edit self, id: Str, entries: [Entry]) {
  views = @view_of(id).groups
  expected = entries.group_by(entry => entry.group)
  expect views.size == expected.size and Set.of(views.map(view => alike(view))).size == views.size
  expect views.map(view => (Int(view.kind), view.pages, view.id[..])).is_sorted()
  for view in views {
    titles = (expected.get(alike(view)) else []).map(entry => entry.page.title)
    key = GroupId.parse(view.id)?.key(id) else panic("it's a group's id")
    expect @state.affected.all_with_key(it => it.group, key).keys().map(page => page.1) == titles
    expect view.pages == titles.size and view.sample == titles[0]
    expect @ids.get_or_insert(alike(view), view.id) == view.id
    if view.pages > 1 and not view.lost.is_empty() { @met.add("pages that share a pattern") }
    if views.count(other => other.kind == view.kind) > 1 { @met.add("a kind with two groups") }
  }
}

data Change { title: Text, place: List<Text>, removed: Text, added: Text }

fn changed_lines(entries: [Entry]) -> List<Change> {
  entries.flat_map(entry => entry.hunks.map(hunk => Change {
    title: entry.page.title,
    place: entry.page.place_of(hunk),
    removed: hunk.removed,
    added: hunk.added,
  }))
}

fn whole_texts(entries: [Entry]) -> List<Text> { entries.map(entry => entry.page.after.visible()) }

// Forgets the acceptances of groups whose previews have changed, and checks that the rest stand.
fn World.check_acceptances(edit self) {
  for index, request in copy @open {
    entries = @entries(request)
    var standing = List<Seen>()
    for seen in request.seen {
      group = entries.filter(entry => entry.group == seen.group)
      if changed_lines(group) == changed_lines(seen.entries) {
        standing.push(seen)
        if whole_texts(group) != whole_texts(seen.entries) {
          @met.add("kept through an edit to another line")
        }
      } else if group.map(entry => entry.page.title)
          == seen.entries.map(entry => entry.page.title) {
        @met.add("cleared by an edit to a changed line")
      }
    }

    for view in @view_of(request.id).groups {
      expected = standing.filter(seen => seen.group == alike(view))
      expect view.acceptances == expected.map(it => Acceptance { reviewer: it.reviewer, at: it.at })
    }

    @open[index].seen = standing
  }
}

// Puts the pages in their new groups in the order that they were saved, and forgets the start of
// any group that's left empty. Then checks the wait, and which pages count as new or altered.
fn World.check_waits_and_versions(edit self) {
  for index, was in copy @open {
    var request = copy was, pages = copy was.checked
    entries = @entries(was)
    for title in @saved {
      (earlier, later) = (of_page(was.checked, title), of_page(entries, title))
      pages = pages.filter(entry => entry.page.title != title) + later
      request.starts.retain((group, _) => pages.any(entry => entry.group == group))
      stored = @state.affected.get((was.id, title)) else continue
      is_same = earlier.map(entry => entry.group) == later.map(entry => entry.group)
        and changed_lines(earlier) == changed_lines(later)
      expect (stored.version > was.checked_version) == not is_same
    }

    end = request.waits_until(entries.map(entry => entry.group))
    expect @view_of(was.id).waits_until == end
    if request.starts.size < was.starts.size { @met.add("a start lost with its last page") }
    if end is not none
        and request.starts.any((_, (_, second)) => request.seen.all(seen => seen.at != second.at)) {
      @met.add("a wait that outlasted its acceptances")
    }

    request.checked = entries
    request.checked_version = error.found(@state.requests.get(was.id)).review.last_version
    @open[index] = request
  }
}

fn of_page(entries: [Entry], title: Str) -> List<Entry> {
  entries.filter(entry => entry.page.title == title)
}

fn world_after(seed: u64, steps: Int) -> World {
  var world = World(seed)
  for _ in 0..steps {
    if world.open.size < 3 {
      world.propose_edit()
      world.settle()
      world.check_waits_and_versions()
    }

    if world.open.is_empty() { continue }
    index = world.rng.below(world.open.size)
    match world.rng.below(44) {
      0 | 1 => world.revert_edit()
      2 => world.reject_request(index)
      3 => world.demote_reviewer()
      4..=15 => world.edit_page()
      16..=29 => world.accept_groups(index)
      30..=33 => world.move_a_page()
      else => world.try_approval(index)
    }

    world.settle()
    world.check_acceptances()
    world.check_waits_and_versions()
  }

  world
}

test "affected lists, acceptances and approvals agree with the plain model" {
  set_time_limit(5m)
  var met = Set<Text>()
  for seed in 0..150 { met.add_all(world_after(u64(seed), 100).met) }

  // If one of these stopped coming up, the comparison would pass without trying it.
  cases: List<Text> = [
    "approved",
    "approved once its text was restored",
    "outdated",
    "needs_review",
    "template_loop",
    "waiting",
    "hidden loop",
    "an unrelated edit",
    "a start lost with its last page",
    "a wait that outlasted its acceptances",
    "pages that share a pattern",
    "a kind with two groups",
    "an accepted page that's moved",
    "kept through an edit to another line",
    "cleared by an edit to a changed line",
  ]

  expect met == Set.of(cases + Kind.all.map(kind => copy kind.name))
}

test "edits and moves in the middle of a scan leave the affected lists exact" (seed: u64) {
  var world = world_after(seed, 20)
  for _ in 0..10 {
    for _ in 0..3 {
      if world.rng.below(4) == 0 { world.revert_edit() } else { world.edit_page() }
      if world.rng.below(2) == 0 { world.move_a_page() }
      world.advance_a_little()
    }

    world.settle()
  }
}

fn World.record_of(self, id: Str) -> Text { json.encode(@view_of(id)) }

test "a record is provisional if its preview was pending, and otherwise has the right count" (
  seed: u64,
) {
  var world = world_after(seed, 20)
  if world.rng.below(4) == 0 { world.revert_edit() } else { world.edit_page() }
  world.advance_a_little()
  for request in copy world.open {
    was_pending = world.record_of(request.id).contains("preview_pending")
    if request.reverted_from is none and world.rng.below(2) == 0 {
      world.change("ann", (state, tx) => withdraw(edit state, tx, request.id))
    } else {
      world.change("cy", (state, tx) => reject(edit state, tx, request.id))
    }

    record = world.record_of(request.id)
    if was_pending {
      expect record.contains(`"provisional":true`)
    } else {
      pages = world.entries(request).count(entry => entry.group.kind is not :possible_loop)
      expect record.contains("\"affected_pages\":{pages},") and not record.contains("provisional")
    }

    world.change("", (state, tx) => affected_list.discard(edit state, request.id, tx.now))
    expect world.record_of(request.id) == record
  }
}

test "a stored template whose name no URL can hold is mended, but no other is created" {
  var state = State {}, tx = as_member("ann")
  reviewer = as_reviewer("bo")
  put_template(edit state.wiki, "../Old", "bad")
  proposal = Proposal { template: "../Old", source: Source("good"), summary: "Mend" }
  approve(edit state, reviewer, propose(edit state, edit tx, proposal, policy))
  expect state.wiki.text_of("../Old") == "good"

  id = propose(edit state, edit tx, Proposal { ..proposal, template: "New" }, policy)
  _ = state.requests.update(id, request => { request.template = "../New" })
  expect approve(edit state, reviewer, id) fails error.Error { status: 400, .. }
}

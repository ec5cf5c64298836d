// Takes random actions on both the real state and a plain model, and compares them.
import random { Rng }
import server/saved_state
import ./model { Change, Markup, PlainWiki, pick, random_markup, template_names }
import ./source { SourceText }

const policy = Policy { wide_from: 2, waiting_period: 2h }
const reviewers: List<Text> = ["bo", "cy"]

// A reviewer's acceptance of exactly these changes.
data Seen { kind: Kind, changes: List<Change>, reviewer: Text, at: Moment }

data OpenRequest {
  id: Text,
  template: Text,
  text: Markup?,
  reverted_from: Int? = none,
  seen: List<Seen> = [],
}

type World {
  rng: Rng,
  state: State = State {},
  tx: Tx,
  now: Moment = Moment.epoch(),
  plain: PlainWiki = PlainWiki {},
  open: List<OpenRequest> = [],
  outcomes: Set<Text> = Set(),
}

fn source_of(markup: Markup) -> Source {
  Source(SourceText.of(markup.written()) else panic("it's short"))
}

fn name_of(text: Str) -> Name { Name.of(text) else panic("it's a name") }

fn World.act_as(edit self, member: Str) {
  @now += 10m
  @tx = saved_state.fake_tx(member, @now, roles.administrator)
}

fn World.changes(self, request: OpenRequest) -> List<Change> {
  history = @plain.history(request.template)
  @plain.changes(
    request.template,
    history[request.reverted_from else (history.size - 1)],
    request.text,
  )
}

// The model takes each page's kind from the real list. difference.tests covers the kinds.
fn World.group(self, request: OpenRequest, kind: Kind) -> List<Change> {
  @changes(request).filter(change => @state.affected.get((request.id, change.title))?.kind == kind)
}

fn World.edit_page(edit self) {
  @act_as("ann")
  title = pick(edit @rng, ["P", "Q", "R", "S"])
  text = random_markup(edit @rng)
  _ = save_page(
    edit @state,
    @tx,
    name_of(title),
    source_of(text),
  ) catch error.Error { status: 422, .. } {
    return
  }

  @plain.pages[title] = text
}

fn World.propose_edit(edit self) {
  @act_as("ann")
  template = pick(edit @rng, template_names)
  text = random_markup(edit @rng)
  if @plain.latest(template)?.written() == text.written() { return }
  proposal = Proposal { template: name_of(template), source: source_of(text), summary: "Edit" }
  @open.push(OpenRequest { id: propose(edit @state, edit @tx, proposal, policy), template, text })
}

fn World.revert_edit(edit self) {
  @act_as("admin")
  template = pick(edit @rng, template_names)
  history = @plain.history(template)
  from = history.size - 1
  if from == 0 { return }
  to = @rng.below(from)
  id = revert(
    edit @state,
    edit @tx,
    Revert { template: name_of(template), from, to, summary: "Undo" },
    policy,
  )
  @plain.edits.push((template, history[to]))
  @open.push(OpenRequest { id, template, text: history[to], reverted_from: from })
}

fn World.accept_groups(edit self, index: Int) {
  reviewer = pick(edit @rng, reviewers)
  @act_as(reviewer)
  request = copy @open[index]
  for kind, group in error.found(@state.requests.get(request.id)).review.groups {
    if kind is :new_loop or @rng.below(5) == 0 { continue }
    accept(edit @state, @tx, request.id, kind, group.version)
    seen = Seen { kind, changes: @group(request, kind), reviewer, at: @now }
    @open[index].seen.push(seen)
  }
}

fn World.expected_outcome(self, request: OpenRequest) -> Text {
  changes = @changes(request)
  if changes.any(change => change.creates_loop()) { return "template_loop" }
  is_wide = changes.size >= 2
  wait = if is_wide and request.reverted_from is none { 2h } else { 0s }
  for (deadline, refusal) in [(@now, "needs_review"), (@now - wait, "waiting")] {
    for kind in Kind.all.filter(kind => not @group(request, kind).is_empty()) {
      in_time = request.seen.filter(seen => seen.kind == kind and seen.at <= deadline)
      if Set.of(in_time.map(seen => seen.reviewer)).size < if is_wide { 2 } else { 1 } {
        return refusal
      }
    }
  }

  "approved"
}

fn World.try_approval(edit self, index: Int) {
  @act_as("bo")
  request = copy @open[index]
  expected = @expected_outcome(request)
  @outcomes.add(expected)
  approve(edit @state, @tx, request.id) catch e {
    expect e.code == expected
    return
  }

  expect expected == "approved"
  if request.reverted_from is none { @plain.edits.push((request.template, request.text)) }
  _ = @open.remove(index)
}

// Leaves the previews partway through, so that the next edit comes in the middle of a scan.
fn World.advance_a_little(edit self) {
  for request in @open {
    for _ in 0..@rng.below(3) { preview.advance(edit @state, request.id, @now, max_work: 1) }
  }
}

// Finishes every preview, checks its list, and forgets the acceptances of groups that have changed.
fn World.settle(edit self) {
  for index, request in copy @open {
    while not @state.is_previewed(request.id) {
      preview.advance(edit @state, request.id, @now, max_work: 1)
    }

    listed = @state.affected.all()
      .under(request.id)
      .map(row => (row.key().1, row.value().kind is :new_loop))
    expect listed == @changes(request).map(change => (change.title, change.creates_loop()))
    standing = request.seen.filter(seen => seen.changes == @group(request, seen.kind))
    @open[index].seen = standing
  }

  for name in template_names {
    expect @state.wiki.text_of(name) == @plain.latest(name)?.written()
  }
}

fn world_after(seed: u64, steps: Int) -> World {
  var world = World { rng: random.new(seed), tx: saved_state.fake_tx("ann", Moment.epoch()) }
  for _ in 0..steps {
    if world.open.size < 3 { world.propose_edit() }
    if world.open.is_empty() { continue }
    index = world.rng.below(world.open.size)
    match world.rng.below(20) {
      0 => world.revert_edit()
      1..=5 => world.edit_page()
      6..=13 => world.accept_groups(index)
      else => world.try_approval(index)
    }

    world.settle()
  }

  world
}

test "affected lists and approvals agree with the plain model" {
  var outcomes = Set<Text>()
  for seed in 0..150 { outcomes.add_all(world_after(u64(seed), 100).outcomes) }
  expect outcomes.keys().sorted() == ["approved", "needs_review", "template_loop", "waiting"]
}

test "edits in the middle of a scan leave the affected lists exact" (seed: u64) {
  var world = world_after(seed, 20)
  for _ in 0..10 {
    for _ in 0..3 {
      if world.rng.below(4) == 0 { world.revert_edit() } else { world.edit_page() }
      world.advance_a_little()
    }

    world.settle()
  }
}

// These tests break each rule on purpose. The routes never do, so nothing else would notice if a
// rule were weakened or removed.
import error
import ./actions { Proposal, Revert }
import ./affected_list
import ./demotion
import ./difference { Difference }
import ./fixtures { as_member, as_reviewer, broken_rule, now, policy, put_template }
import ./group { GroupId }
import ./names { Name }
import ./patterns { Pattern }
import ./preview
import ./review { Policy, Review }
import ./source { SourceText }

test "a member's pages take at most 256 MB" {
  var full = State {}
  source = Source("a".repeat(199_000))
  for i in 0..1_280 { _ = full.wiki.save_page("Page {i}", source, "ann") }
  expect broken_rule(State {}, as_member("ann"), state => state = copy full) is none
  expect broken_rule(full, as_member("ann"), state => {
    _ = state.wiki.save_page("More", Source(""), "ann")
  }) == "The pages that you have saved take too much room."
}

test "a moved page still takes the room of the member who last saved it" {
  var state = State {}
  _ = actions.save_page(edit state, as_member("ann"), "A", Source("text"))
  room = state.wiki.bytes_saved_by("ann")
  _ = actions.move_page(edit state, "A", "Longer title")
  expect room > 0 and state.wiki.bytes_saved_by("ann") == room
}

// Box has been published once, and Bo has accepted the one group of a request to change it again.
fn ready_request() -> (State, Text) {
  var state = State {}, tx = as_member("ann")
  put_template(edit state.wiki, "Box", "old")
  _ = actions.save_page(edit state, tx, "A", Source(`{{Box}}`))
  proposal = Proposal { template: "Box", source: Source("new"), summary: "Tidy" }
  id = actions.propose(edit state, edit tx, proposal, policy)
  actions.accept(edit state, as_reviewer("bo"), id, :kind(:replaced, 1))
  (take state, id)
}

// The one group of that request.
const replaced = GroupId {
  kind: :replaced,
  pattern: Pattern { lost: ["old"], gained: ["new"] }.id(),
}

// It judges the request by no groups at all, and publishes nothing.
fn State.mark_approved(edit self, id: Str) {
  _ = @requests.update(id, request => request.review.approve(Groups(), id, "bo", now))
}

fn State.add_acceptance(edit self, id: Str, reviewer: Str, at: Moment = now) {
  @groups.accept(replaced.key(id), Acceptance { reviewer, at }, is_wide: false)
}

test "a template changes only by an approval of that very text" {
  (ready, id) = ready_request()
  expect broken_rule(
    ready,
    as_reviewer("bo"),
    state => actions.approve(edit state, as_reviewer("bo"), id),
  ) is none

  (text, approves): (SourceText, Bool) = each(("new", false), ("other", true))
  expect broken_rule(ready, as_reviewer("bo"), state => {
    if approves { state.mark_approved(id) }

    put_template(edit state.wiki, "Box", text, request: id)
  }) == "a template changes only by an approval or a revert"
}

test "only an administrator's change may hold a revert" {
  (ready, _) = ready_request()
  role = each(roles.reviewer, roles.administrator)
  refusal = broken_rule(ready, saved_state.fake_tx("al", now + 1s, role), state => {
    var tx = saved_state.fake_tx("al", now + 1s, roles.administrator)
    _ = actions.revert(
      edit state,
      edit tx,
      Revert { template: "Box", from: 1, to: 0, summary: "Bad" },
      policy,
    )
  })

  expect (refusal is none) == (role == roles.administrator)
}

test "a stale preview can't be approved" {
  (ready, id) = ready_request()
  expect broken_rule(ready, as_reviewer("bo"), state => {
    preview.start(edit state, id, now)
    state.mark_approved(id)
  }) == "a request is approved only while its preview is up to date"
}

test "the change that approves a request can't also save a page or another template" {
  var (ready, id) = ready_request(), tx = saved_state.fake_tx("ann", now + 1s)
  proposal = Proposal { template: "Other", source: Source("new"), summary: "Tidy" }
  other = actions.propose(edit ready, edit tx, proposal, policy)
  saves_page = each(true, false)
  expect broken_rule(ready, as_reviewer("bo"), state => {
    actions.approve(edit state, as_reviewer("bo"), id)
    if saves_page {
      _ = actions.save_page(edit state, as_reviewer("bo"), "B", Source(`{{Box}}`))
    } else {
      actions.approve(edit state, as_reviewer("bo"), other)
    }
  }) == "a request is approved only while its preview is up to date"
}

test "a template can't be saved without restarting the related requests' previews" {
  var (ready, id) = ready_request(), tx = saved_state.fake_tx("ann", now + 1s)
  _ = actions.save_page(edit ready, tx, "B", Source(`{{Box|{{Other}}}}`))
  proposal = Proposal { template: "Other", source: Source("new"), summary: "Tidy" }
  other = actions.propose(edit ready, edit tx, proposal, policy)
  left = each(Scan { through: 1, due: none }, Scan { through: 1, due: now })
  expect broken_rule(ready, as_reviewer("bo"), state => {
    actions.approve(edit state, as_reviewer("bo"), other)
    state.scans.put(id, left)
  }) == "a change to a template sends every related preview back to the start"
}

test "a page that reaches a template, or used to, can't be saved without telling its previews" {
  var (ready, _) = ready_request()
  put_template(edit ready.wiki, "Outer", `{{Box}}`)
  (title, text): (Name, SourceText) = each(("A", "No calls"), ("B", `{{Box}}`), ("B", `{{Outer}}`))
  expect broken_rule(ready, as_member("ann"), state => {
    _ = state.wiki.save_page(title, Source(text), "ann")
  }) == "a saved page is pending in every preview that it may alter"

  expect broken_rule(ready, as_member("ann"), state => {
    _ = actions.save_page(edit state, as_member("ann"), title, Source(text))
  }) is none
}

test "a page can't be moved without its entries, nor they without it, nor altered on the way" {
  (ready, id) = ready_request()
  rule = "a moved page takes its entry in every open preview with it"
  expect broken_rule(ready, as_member("cy"), state => state.wiki.move_page("A", "B")) == rule
  expect broken_rule(
    ready,
    as_member("cy"),
    state => affected_list.follow_move(edit state, "A", "B"),
  ) == "a preview lists only stored pages"

  is_altered = each(true, false)
  refusal = broken_rule(ready, as_member("cy"), state => {
    _ = actions.move_page(edit state, "A", "B")
    if is_altered {
      _ = state.affected.update((id, "B"), entry => { entry.difference.digest = [0; 32] })
    }
  })

  expect refusal == if is_altered { some(Text(rule)) } else { none }
}

test "a preview can't be marked as finished with pages still to compare" {
  var (ready, id) = ready_request()
  _ = actions.save_page(edit ready, as_member("ann"), "B", Source(`{{Box}}`))
  early = Scan { through: each(0, 1), due: none }
  expect broken_rule(ready, as_member("ann"), state => state.scans.put(id, early))
    == "a preview is finished only once it has passed the last page"
  expect broken_rule(ready, as_member("ann"), state => preview.advance(edit state, id, now)) is none
}

test "a proposed text can't be swapped, nor a decided request reopened" {
  (ready, id) = ready_request()
  rule = "proposed texts, decisions and history never change"
  expect broken_rule(ready, as_member("ann"), state => state.proposed.put(id, Source("x"))) == rule

  var decided = copy ready
  actions.reject(edit decided, as_reviewer("bo"), id)
  open = ready.requests.get(id) else panic("it was just made")
  expect broken_rule(decided, as_reviewer("bo"), state => state.requests.put(id, open)) == rule
  expect broken_rule(decided, as_reviewer("cy"), state => state.add_acceptance(id, "cy")) == rule
  expect broken_rule(decided, as_member("al"), state => {
    demotion.drop_batch(edit state, [replaced.key(id)], "bo")
  }) is none
}

fn State.request(self, id: Str) -> EditRequest {
  @requests.get(id) else panic("there's no request")
}

const terms_rule = "a request is made in the caller's name, and keeps its terms"

test "a request can't be removed, or have its terms changed" {
  (ready, id) = ready_request()
  was = ready.request(id)
  changed = each(
    EditRequest { ..was, template: "Other" },
    EditRequest { ..was, summary: "Other" },
    EditRequest { ..was, created: now + 1s },
    EditRequest { ..was, from: 0 },
    EditRequest { ..was, from: none },
    EditRequest { ..was, reverted_to: 0 },
    EditRequest { ..was, base: 0 },
    EditRequest { ..was, review: Review("cy", policy) },
    EditRequest { ..was, review: Review("ann", Policy { ..policy, wide_from: 10 }) },
    EditRequest { ..was, review: Review("ann", Policy { ..policy, waiting_period: 0s }) },
  )

  expect broken_rule(ready, as_member("ann"), state => state.requests.put(id, changed))
    == terms_rule
  expect broken_rule(ready, as_member("ann"), state => state.requests.remove(id)) == terms_rule
}

fn new_request(author: Str) -> EditRequest {
  review = Review(author, policy)
  EditRequest { template: "Box", summary: "Tidy", created: now, review, from: 1 }
}

test "a request can't be made in another's name, backdated, or compared with an old text" {
  (ready, _) = ready_request()
  fair = new_request("ann")
  forged = each(
    new_request("bo"),
    EditRequest { ..fair, created: now - 24h },
    EditRequest { ..fair, base: 0 },
    EditRequest { ..fair, from: none },
  )

  expect broken_rule(ready, as_member("ann"), state => state.requests.put("new", fair)) is none
  expect broken_rule(ready, as_member("ann"), state => state.requests.put("new", forged))
    == terms_rule
}

test "an approval has to publish, and a revert has to restore and be reviewed for what it undid" {
  (ready, id) = ready_request()
  rule = "a revert or an approved edit takes effect at once"
  expect broken_rule(ready, as_reviewer("bo"), state => { state.mark_approved(id) }) == rule

  (base, restores) = each((1, true), (1, false), (0, true))
  refusal = broken_rule(ready, saved_state.fake_tx("al", now, roles.administrator), state => {
    state.requests.put("new", EditRequest { ..new_request("al"), from: none, reverted_to: 0, base })
    if restores {
      put_template(edit state.wiki, "Box", none, request: "new")
      for open in state.open_ids() { preview.start(edit state, open, now) }
    }
  })

  expect refusal == if base == 1 and restores { none } else { some(Text(rule)) }
}

test "an approval can't replace another text than the one that its proposal was written against" {
  var (ready, id) = ready_request()
  landed: SourceText? = each(some("old"), some("fixed"), some(""), none)
  put_template(edit ready.wiki, "Box", landed)
  refusal = broken_rule(ready, as_reviewer("bo"), state => {
    state.mark_approved(id)
    put_template(edit state.wiki, "Box", "new", request: id)
  })

  rule = Text("an approval replaces only the text that the proposal was written against")
  expect refusal == if landed == "old" { none } else { some(rule) }
}

const acceptance_rule = "only a reviewer accepts a group, in their own name and at the present time"

test "an acceptance can't be an editor's, in another's name, or dated at another time" {
  (ready, id) = ready_request()
  (role, name, at) = (each(0, roles.reviewer), each("cy", "di"), each(now - 1h, now, now + 1h))
  refusal = broken_rule(ready, saved_state.fake_tx("cy", now, role), state => {
    state.add_acceptance(id, name, at)
  })

  is_fair = role == roles.reviewer and name == "cy" and at == now
  expect refusal == if is_fair { none } else { some(Text(acceptance_rule)) }
}

test "acceptances can be dropped, but not reordered or carried over to a new version" {
  var (ready, id) = ready_request()
  actions.accept(
    edit ready,
    saved_state.fake_tx("cy", now + 1h, roles.reviewer),
    id,
    :kind(:replaced, 1),
  )
  expect broken_rule(ready, as_member("al"), state => demotion.finish(edit state, "bo")) is none

  expect broken_rule(ready, as_member("al"), state => {
    demotion.finish(edit state, "bo")
    state.add_acceptance(id, "bo")
  }) == acceptance_rule

  expect broken_rule(ready, as_member("al"), state => {
    state.groups.clear(replaced.key(id), version: 2)
    state.add_acceptance(id, "bo")
  }) == acceptance_rule
}

test "a wait can't start while its request is narrow, or be dated by a forged acceptance" {
  var (ready, id) = ready_request()
  is_wide = each(true, false)
  if is_wide {
    for i in 0..8 {
      _ = actions.save_page(edit ready, as_member("ann"), "P{i}", Source(`{{Box}}`))
    }

    preview.advance(edit ready, id, now)
    ready.add_acceptance(id, "bo")
  }

  (at, is_dropped) = each((now, false), (now - 1h, true))
  refusal = broken_rule(ready, as_reviewer("cy"), state => {
    state.groups.accept(replaced.key(id), Acceptance { reviewer: "cy", at }, is_wide: true)
    if is_dropped { state.groups.clear(replaced.key(id), version: 99) }
  })

  rule =
    Text("a group's wait starts only as it gets its second acceptance, while its request is wide")
  expect refusal == if is_wide and not is_dropped { none } else { some(rule) }
}

test "an acceptance can't be the author's" {
  (ready, id) = ready_request()
  expect broken_rule(ready, as_reviewer("ann"), state => state.add_acceptance(id, "ann"))
    == acceptance_rule
}

test "a request can't be approved while a group needs review" {
  var (ready, id) = ready_request()
  demotion.finish(edit ready, "bo")
  expect broken_rule(ready, as_reviewer("bo"), state => state.mark_approved(id))
    == "a request is approved only once every group has been accepted and has had its wait"
}

const decision_rule =
  "only a reviewer decides, or the author withdraws, in their own name and at the present time"

test "a decision can't be an editor's, in another's name, or dated at another time" {
  (ready, id) = ready_request()
  (role, name, at) = (each(0, roles.reviewer), each("cy", "di"), each(now - 1h, now, now + 1h))
  decider = saved_state.fake_tx(name, at, roles.reviewer)
  approves = each(true, false)
  refusal = broken_rule(ready, saved_state.fake_tx("cy", now, role), state => {
    if approves {
      actions.approve(edit state, decider, id)
    } else {
      actions.reject(edit state, decider, id)
    }
  })

  is_fair = role == roles.reviewer and name == "cy" and at == now
  expect refusal == if is_fair { none } else { some(Text(decision_rule)) }
}

test "nobody withdraws another's request, or a revert's review" {
  var (ready, id) = ready_request()
  var admin = saved_state.fake_tx("al", now + 1s, roles.administrator)
  expect broken_rule(ready, as_reviewer("bo"), state => {
    actions.withdraw(edit state, as_member("ann"), id)
  }) == decision_rule

  wanted = Revert { template: "Box", from: 1, to: 0, summary: "Bad" }
  review = actions.revert(edit ready, edit admin, wanted, policy)
  expect broken_rule(ready, saved_state.fake_tx("al", now, roles.administrator), state => {
    _ = state.requests.update(review, request => request.review.withdraw("al", now))
  }) == decision_rule
}

test "a request can't be dropped with the wrong mark on its record, or be marked at another time" {
  var (ready, id) = ready_request()
  (is_pending, rejects, is_marked) = (each(true, false), each(true, false), each(true, false))
  if is_pending { preview.start(edit ready, id, now) }
  refusal = broken_rule(ready, as_reviewer("bo"), state => {
    if rejects { actions.reject(edit state, as_reviewer("bo"), id) }
    _ = state.requests.update(id, request => { request.is_provisional = is_marked })
  })

  expect (refusal is none) == (is_marked == (is_pending and rejects))
}

test "a group's pages can't change under its acceptances" {
  (ready, id) = ready_request()
  other = Entry {
    difference: Difference { kind: :replaced, pattern: replaced.pattern, digest: [0; 32] },
    version: 1,
  }

  title = each("A", "B")
  expect broken_rule(ready, as_member("ann"), state => state.affected.put((id, title), other))
    == "a group whose pages change gets a new version"
}

test "a group can't be dropped while its pages are still in the preview" {
  (ready, id) = ready_request()
  expect broken_rule(ready, as_member("ann"), state => {
    state.groups.remove_page(replaced.key(id), version: 2)
  }) == "an open request has a group for every page in its preview"
}

test "a request can't be made narrower or wider than its preview" {
  (ready, id) = ready_request()
  var review = ready.request(id).review, unsaved = copy ready.groups
  if each(true, false) {
    review.remove_page(edit unsaved, id, replaced)
  } else {
    review.add_page(edit unsaved, id, replaced, Pattern {})
  }

  changed = EditRequest { ..ready.request(id), review }
  expect broken_rule(ready, as_member("ann"), state => state.requests.put(id, changed))
    == "an open request counts the pages in its preview"
}

// Makes `count` proposals, and withdraws them unless they're to stay open.
fn propose_many(edit state: State, edit tx: Tx, count: Int, stay_open: Bool = true) {
  for _ in 0..count {
    id = actions.propose(
      edit state,
      edit tx,
      Proposal { template: "Box", source: Source("x"), summary: "x" },
      policy,
    )
    if not stay_open { actions.withdraw(edit state, tx, id) }
  }
}

test "a member has 50 open requests, the wiki has 2,000, and neither limit stops a revert" {
  var state = State {}, tx = saved_state.fake_tx("al", now, roles.administrator)
  put_template(edit state.wiki, "Box", "old")
  propose_many(edit state, edit tx, 50)
  expect propose_many(edit state, edit tx, 1) fails error.Error { status: 429, .. }
  for member in 1..40 {
    saved_state.act_as(edit tx, "{member}")
    propose_many(edit state, edit tx, 50)
  }

  saved_state.act_as(edit tx, "late")
  expect propose_many(edit state, edit tx, 1) fails error.Error { status: 429, .. }
  saved_state.act_as(edit tx, "al")
  _ = actions.revert(
    edit state,
    edit tx,
    Revert { template: "Box", from: 1, to: 0, summary: "Bad" },
    policy,
  )
}

test "a member makes 500 requests a day" {
  var state = State {}, today = as_member("ann"), tomorrow = saved_state.fake_tx("ann", now + 24h)
  propose_many(edit state, edit today, 500, stay_open: false)
  expect propose_many(edit state, edit today, 1) fails error.Error { status: 429, .. }
  propose_many(edit state, edit tomorrow, 1)
}

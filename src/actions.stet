// What members do to the stored data. Each of these is one change.
import error
import json { Json }
import server/saved_state { Tx }
import ./affected_list
import ./difference { Kind }
import ./edit_request { EditRequest, Status, Summary }
import ./group { Acceptance, GroupId }
import ./names { Name }
import ./preview
import ./preview_spec
import ./related
import ./review { Policy, Refusal, Review }
import ./roles
import ./scheduler
import ./source { Source }
import ./state { State }
import ./wiki { Revision }

// Returns the page's new revision.
pub fn save_page(edit state: State, tx: Tx, title: Name, take source: Source) -> Int {
  match state.wiki.expand(source) {
    :text(_) => {}
    :loops(_) => fail error.new(422, "the page would have a template loop", code: "template_loop")
    :too_large => fail error.new(422, "the page would be too large to expand", code: "too_large")
  }

  old_calls: List<Text> = state.wiki.pages.get(title)?.source.calls else []
  preview.resume_for_page(edit state, old_calls + source.calls, tx.now)
  state.wiki.save_page(title, source, tx.user_id)
}

// Returns the page's revision. It expands nothing, so even a page that loops can be moved.
pub fn move_page(edit state: State, from: Str, to: Name) -> Int {
  spec was = old state.wiki
  claim succeeds
    == (names.fits_in_path(to) and was.pages.row(from) is not none and was.pages.row(to) is none)
  claim if fails { identical(state, old state) }

  // The page is under its new title alone, just as it was, and no other page is touched.
  claim if succeeds {
    state.wiki.pages.row(to) == was.pages.row(from)
      and state.wiki.pages.row(from) is none
      and result == was.page_revision(from)
  }

  claim every other: Text {
    other == from or other == to or state.wiki.pages.row(other) == was.pages.row(other)
  }

  // Nor is any template or scan, nor any request but for its groups.
  claim identical(state.wiki.templates, was.templates) and identical(state.scans, (old state).scans)
  claim preview_spec.has_only_regrouped(old state, state)

  check_fits_in_path(to)
  revision = error.found(state.wiki.pages.read(from, page => page.revision))
  if state.wiki.pages.has(to) {
    fail error.conflict("a page already has that title", code: "title_taken")
  }

  affected_list.follow_move(edit state, from, to)
  state.wiki.move_page(from, to)
  revision
}

// `from` is the revision that it was written against. None means the latest.
pub data Proposal { template: Name, source: Source, summary: Summary, from: Int? = none }

// Returns the new request's id.
pub fn propose(edit state: State, edit tx: Tx, take proposal: Proposal, policy: Policy) -> Text {
  Proposal { template, source, summary, from: given } = take proposal
  latest = state.wiki.revision_of(template)
  from = given else latest
  error.check(0 <= from <= latest, "the template never had that revision", code: "bad_revision")
  if state.wiki.text_of(template) == source.text {
    fail error.conflict("the template already has that text", code: "no_change")
  }

  if not state.wiki.has_text_of(template, from) { fail refused(:outdated) }
  check_new_name(state, template)
  check_quotas(state, tx.user_id, tx.now)
  id = tx.new_id()
  review = Review(tx.user_id, policy)
  state.requests.insert(id, EditRequest { template, summary, created: tx.now, review, from })
  state.proposed.insert(id, source)
  preview.start(edit state, id, tx.now)

  // One step finishes most previews, so that the reply can show the groups.
  scheduler.step_if_in_turn(edit state, id, tx.now)
  id
}

// A template that no route could name couldn't be read or reverted. If one was published before
// that was checked, a request is the only way to mend it.
fn check_new_name(state: State, template: Name) {
  if not state.wiki.templates.has(template) { check_fits_in_path(template) }
}

fn check_fits_in_path(name: Name) {
  if not names.fits_in_path(name) {
    fail error.bad_request("a URL can't hold that name", code: "bad_name")
  }
}

// Each open request keeps an affected list, and an edit to a related template has it previewed
// again.
fn check_quotas(state: State, author: Str, now: Moment) {
  if state.requests.count_by(it => it.open_by_author, author) >= 50 {
    fail error.new(429, "you have too many open requests", code: "too_many")
  }

  if state.requests.count_by(it => it.status, Status.open.name) >= 2_000 {
    fail error.new(429, "too many requests are waiting for review", code: "too_many")
  }

  recent = state.requests.all_by(it => it.author_and_time).under(author).after((author, now - 24h))
  if recent.count() >= 500 {
    fail error.new(429, "you have made too many requests today", code: "too_many")
  }
}

// `from` has to be the latest revision, so that nobody undoes an edit that they haven't seen.
pub data Revert { template: Name, from: Int, to: Int, summary: Summary }

// Returns the id of the revert's review. It expands no page, so that no page can hold it up.
pub fn revert(edit state: State, edit tx: Tx, wanted: Revert, policy: Policy) -> Text {
  if tx.role < roles.administrator { fail error.forbidden() }
  latest = error.found(state.wiki.templates.get(wanted.template)).revision
  if wanted.from != latest {
    fail error.conflict("the latest revision is {latest}", code: "not_latest")
  }

  error.check(0 <= wanted.to < latest, "that isn't an earlier revision", code: "bad_revision")

  id = tx.new_id()
  request = EditRequest {
    template: wanted.template,
    summary: wanted.summary,
    created: tx.now,
    review: Review(tx.user_id, Policy { ..policy, waiting_period: 0s }),
    reverted_to: wanted.to,
    base: latest,
  }

  state.requests.insert(id, request)
  preview.start(edit state, id, tx.now)
  publish(edit state, id, request, tx.now)
  id
}

pub fn refused(refusal: Refusal) -> error.Error {
  error.new(refusal.status, "{refusal.message}", code: "{refusal}")
}

fn check_reviewer(tx: Tx) {
  if tx.role < roles.reviewer { fail error.forbidden() }
}

// Fails unless the request is open and its preview is up to date.
pub fn check_previewed(state: State, id: Str) {
  if not error.found(state.requests.get(id)).review.is_open() { fail refused(:closed) }
  if not state.is_previewed(id) { fail refused(:preview_pending) }
}

// Takes a step of the preview first, so that a steady trickle of page edits can't hold off review.
fn catch_up(edit state: State, id: Str, now: Moment) {
  preview.advance(edit state, id, now)
  check_previewed(state, id)
}

pub data SeenGroup is Json { id: Text, version: Int }

// The groups that a reviewer accepts. A kind stands for its only group.
pub type Chosen = groups(List<SeenGroup>) | kind(Kind, version: Int)

// If one group is refused then the change fails, so it accepts all of them or none.
pub fn accept(edit state: State, tx: Tx, id: Str, chosen: Chosen) {
  check_reviewer(tx)
  catch_up(edit state, id, tx.now)
  review = error.found(state.requests.get(id)).review
  review.check_reviewer(tx.user_id) catch e { fail refused(e) }
  given = Acceptance { reviewer: tx.user_id, at: tx.now }
  for SeenGroup { id: written, version } in groups_meant(state, id, chosen) {
    group = GroupId.parse(written) else fail refused(:no_such_group)
    review.accept(edit state.groups, id, group, version, given) catch e { fail refused(e) }
  }
}

fn groups_meant(state: State, id: Str, chosen: Chosen) -> List<SeenGroup> {
  match chosen {
    :groups(groups) => groups
    :kind(kind, version) => match state.groups.of_kind(id, kind, limit: 2)[..] {
      [] => fail refused(:no_such_group)
      [only] => [SeenGroup { id: only.written(), version }]
      else => fail refused(:several_groups)
    }
  }
}

pub fn approve(edit state: State, tx: Tx, id: Str) {
  check_reviewer(tx)
  catch_up(edit state, id, tx.now)
  var request = error.found(state.requests.get(id))
  check_new_name(state, request.template)  // It may be from before proposals had this check.
  request.review.check_reviewer(tx.user_id) catch e { fail refused(e) }
  if state.is_outdated(request) { fail refused(:outdated) }
  request.review.approve(state.groups, id, tx.user_id, tx.now) catch e { fail refused(e) }
  close(edit state, id, request, tx.now)
  if request.reverted_to is none { publish(edit state, id, request, tx.now) }
}

pub fn reject(edit state: State, tx: Tx, id: Str) {
  check_reviewer(tx)
  var request = error.found(state.requests.get(id))
  request.review.reject(tx.user_id, tx.now) catch e { fail refused(e) }
  close(edit state, id, request, tx.now)
}

pub fn withdraw(edit state: State, tx: Tx, id: Str) {
  var request = error.found(state.requests.get(id))
  if request.reverted_to is not none { fail refused(:is_revert) }
  request.review.withdraw(tx.user_id, tx.now) catch e { fail refused(e) }
  close(edit state, id, request, tx.now)
}

fn close(edit state: State, id: Str, take decided: EditRequest, now: Moment) {
  // Only an approval waits for the scan to finish.
  if not decided.review.is_approved() {
    decided.is_provisional = not state.is_previewed(id)
    state.scans.remove(id)
  }

  base = decided.base else state.wiki.revision_of(decided.template)
  state.requests.put(id, EditRequest { ..decided, base, discard_preview_at: now })
}

fn publish(edit state: State, id: Str, request: EditRequest, now: Moment) {
  source = state.new_source(id, request)
  saved = related.Edit {
    template: request.template,
    old_calls: state.wiki.calls_of(request.template),
  }

  state.wiki.save_template(request.template, Revision { source, request: id, at: now })
  preview.restart_related(edit state, saved, now)
}

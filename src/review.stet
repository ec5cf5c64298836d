// The review of one request: how its groups change and are accepted, and how it was decided.
import server/store
import ./difference { Kind }
import ./group { Acceptance, Group, GroupId, GroupKey, PageCount }
import ./groups { Groups }
import ./patterns { Pattern }
import ./upgrades { OlderGroup, ReviewV1 }

// A change that affects `wide_from` pages or more is wide.
pub data Policy { wide_from: PageCount, waiting_period: Duration }

pub type Outcome = approved | rejected | withdrawn
pub data Decision { outcome: Outcome, by: Text, at: Moment }

pub table Refusal | status: u16 | message: Literal {
  closed          | 409         | "the request has already been decided"
  preview_pending | 409         | "the preview is being brought up to date, so try again shortly"
  own_request     | 403         | "nobody may review their own request"
  not_author      | 403         | "only its author may withdraw a request"
  is_revert       | 409         | "a revert has to be reviewed, so it can't be withdrawn"
  outdated        | 409         | "the template has changed since the proposal was written"
  no_such_group   | 404         | "the request has no such group"
  several_groups  | 409         | "that kind has several groups, so name them by their ids"
  group_changed   | 409         | "the group has changed since that version"
  template_loop   | 409         | "the edit creates, or may create, a template loop on a stored page"
  too_large       | 409         | "the edit makes a stored page too large to expand"
  needs_review    | 409         | "a group hasn't been accepted by enough reviewers"
  waiting         | 409         | "the waiting period isn't over"
}

// Its groups are in a `Groups`, so its methods take that, and the `id` of its request.
pub type Review {
  pub readonly author: Text,
  pub readonly policy: Policy,
  pub readonly decision: Decision? = none,
  pub readonly last_version: Int = 0,
  pages: Int = 0,  // Those in `possible_loop` aren't counted.

  // If it was decided before patterns, its groups are here instead. See `upgrades.groups_for`.
  pub readonly older_groups: Map<Kind, OlderGroup> = Map(),
}

pub Review is store.Row {
  version = 2

  // This is step 2 in upgrades.stet.
  fn upgrade(take old: ReviewV1) -> Review {
    ReviewV1 { author, policy, groups, decision, last_version } = take old
    older_groups = if decision is none { Map<Kind, OlderGroup>() } else { groups }
    Review { author, policy, decision, last_version, older_groups }
  }
}

pub spec fn Review.is_ready(self, groups: Groups, id: Text, now: Moment) -> Bool {
  every key: GroupKey {
    if key.0 == id and groups.rows.row(key) is some(group) {
      key.1 is not "new_loop" | "possible_loop" | "too_large"
        and if @affected_pages() >= @policy.wide_from {
          group.acceptances.size >= 2
            and (group.start?.at else group.acceptances[1].at) + @policy.waiting_period <= now
        } else {
          group.acceptances.size >= 1
        }
    }
  }
}

pub fn Review.new(author: Str, policy: Policy) -> Review { Review { author, policy } }

pub fn Review.is_open(self) -> Bool { @decision is none }

pub fn Review.is_approved(self) -> Bool {
  claim result == (@decision is some(Decision { outcome: :approved, .. }))

  @decision?.outcome == some(Outcome.approved)
}

pub fn Review.affected_pages(self) -> Int {
  @pages + @older_groups.map((kind, group) => affected_by(kind) * group.pages).sum()
}

fn affected_by(kind: Kind) -> Int {
  if kind is :possible_loop { 0 } else { 1 }
}

pub fn Review.is_wide(self) -> Bool { @affected_pages() >= @policy.wide_from }

pub fn Review.reviewers_needed(self) -> Int {
  if @is_wide() { 2 } else { 1 }
}

// Records that a page has joined a group. If it's the first, the group shows `pattern`.
pub fn Review.add_page(edit self, edit groups: Groups, id: Str, joined: GroupId, pattern: Pattern) {
  require @is_open()
  claim clears_just(joined.key(id), old groups, groups, old @last_version)

  @pages += affected_by(joined.kind)
  groups.add_page(joined.key(id), pattern, @next_version())
}

// Records that a page has left its group.
pub fn Review.remove_page(edit self, edit groups: Groups, id: Str, left: GroupId) {
  require @is_open()
  claim clears_just(left.key(id), old groups, groups, old @last_version)

  @pages -= affected_by(left.kind)
  groups.remove_page(left.key(id), @next_version())
}

// Records that a page stays in its group, but with other changes or under another title.
pub fn Review.alter_page(edit self, edit groups: Groups, id: Str, within: GroupId) {
  require @is_open()
  claim clears_just(within.key(id), old groups, groups, old @last_version)

  groups.clear(within.key(id), @next_version())
}

// This group needs review again, though its wait runs on. The others are untouched.
pub spec fn clears_just(
  changed: GroupKey,
  before: Groups,
  after: Groups,
  last_version: Int,
) -> Bool {
  every key: GroupKey {
    if key == changed {
      if after.rows.row(key) is some(group) {
        group.acceptances.is_empty()
          and group.version > last_version
          and group.start == before.rows.row(key)?.start
      }
    } else {
      after.rows.row(key) == before.rows.row(key)
    }
  }
}

// No two groups ever share a version, so a kind and a version can't come to mean another group.
fn Review.next_version(edit self) -> Int {
  @last_version += 1
  @last_version
}

pub fn Review.accept(
  self,
  edit groups: Groups,
  id: Str,
  seen: GroupId,
  version: Int,
  given: Acceptance,
) {
  claim succeeds
    == (@decision is none
      and given.reviewer != @author
      and not seen.kind.blocks_approval
      and (old groups).rows.row(seen.key(id))?.version == some(version))
  claim if succeeds {
    groups.rows.row(seen.key(id)) is some(group) and group.is_accepted_by(given.reviewer)
  }

  @check_reviewer(given.reviewer)
  group = groups.rows.get(seen.key(id)) else fail Refusal.no_such_group
  if seen.kind is :new_loop | :possible_loop { fail Refusal.template_loop }
  if seen.kind is :too_large { fail Refusal.too_large }
  if group.version != version { fail Refusal.group_changed }
  groups.accept(seen.key(id), given, @is_wide())
}

pub fn Review.check_reviewer(self, reviewer: Str) {
  if not @is_open() { fail Refusal.closed }
  if reviewer == @author { fail Refusal.own_request }
}

// A wide change waits for the last of its groups. Returns none if it isn't wide, or a group still
// needs a reviewer.
pub fn Review.waits_until(self, groups: Groups, id: Str) -> Moment? {
  if not @is_wide() or @needs_review(groups, id) { return none }
  (try groups.last_waits_from(id)) + @policy.waiting_period
}

fn Review.needs_review(self, groups: Groups, id: Str) -> Bool {
  groups.any_has(id, 0) or (@is_wide() and groups.any_has(id, 1))
}

// Returns what stands in the way of approval.
pub fn Review.obstacle(self, groups: Groups, id: Str, now: Moment) -> Refusal? {
  claim (result is none) == @is_ready(groups, id, now)

  if groups.has_kind(id, :new_loop) or groups.has_kind(id, :possible_loop) { return :template_loop }
  if groups.has_kind(id, :too_large) { return :too_large }
  if @needs_review(groups, id) { return :needs_review }
  if @waits_until(groups, id) is some(end) and now < end { :waiting } else { none }
}

pub fn Review.approve(edit self, groups: Groups, id: Str, reviewer: Str, now: Moment) {
  claim succeeds == (old @decision is none and reviewer != @author and @is_ready(groups, id, now))
  claim if succeeds {
    @decision == some(Decision { outcome: :approved, by: reviewer, at: now })
  }

  @check_reviewer(reviewer)
  if @obstacle(groups, id, now) is some(refusal) { fail refusal }
  @decision = Decision { outcome: :approved, by: reviewer, at: now }
}

pub fn Review.reject(edit self, reviewer: Str, now: Moment) {
  @check_reviewer(reviewer)
  @decision = Decision { outcome: :rejected, by: reviewer, at: now }
}

pub fn Review.withdraw(edit self, member: Str, now: Moment) {
  if not @is_open() { fail Refusal.closed }
  if member != @author { fail Refusal.not_author }
  @decision = Decision { outcome: :withdrawn, by: member, at: now }
}

// The review of one request: its groups of pages, who has accepted each, and how it was decided.
import server/store
import ./difference { Kind }

pub type PageCount = Int where it >= 1

// A change that affects `wide_from` pages or more is wide.
pub data Policy { wide_from: PageCount, waiting_period: Duration }

pub data Acceptance { reviewer: Text, at: Moment }

// The pages that have one kind of difference. A reviewer names the `version` that they looked at,
// so that they can't accept pages that joined or changed since.
pub data Group { pages: PageCount, version: Int, acceptances: List<Acceptance> = [] }

pub type Outcome = approved | rejected | withdrawn
pub data Decision { outcome: Outcome, by: Text, at: Moment }

pub table Refusal | status: u16 | message: Literal {
  closed          | 409         | "the request has already been decided"
  preview_pending | 409         | "the preview is being brought up to date, so try again shortly"
  own_request     | 403         | "nobody may review their own request"
  not_author      | 403         | "only its author may withdraw a request"
  is_revert       | 409         | "a revert has to be reviewed, so it can't be withdrawn"
  outdated        | 409         | "the template has changed since the proposal was written"
  no_such_group   | 404         | "no page has that kind of difference"
  group_changed   | 409         | "the group has changed since that version"
  template_loop   | 409         | "the edit creates, or may create, a template loop on a stored page"
  too_large       | 409         | "the edit makes a stored page too large to expand"
  needs_review    | 409         | "a group hasn't been accepted by enough reviewers"
  waiting         | 409         | "the waiting period isn't over"
}

pub type Review {
  pub readonly author: Text,
  pub readonly policy: Policy,
  pub readonly groups: Map<Kind, Group> = Map(),
  pub readonly decision: Decision? = none,
  last_version: Int = 0,
}
  // Nobody accepts a group of their own request, or counts twice for one.
  claim every _, group in @groups { are_independent(group.acceptances, @author) }
  // Whatever has been approved met every condition at that time.
  claim if @decision is some(Decision { outcome: :approved, by, at }) {
    by != @author and is_ready(@groups, @policy, at)
  }

spec fn are_independent(acceptances: [Acceptance], author: Text) -> Bool {
  every i in 0..acceptances.size {
    acceptances[i].reviewer != author
      and every j in 0..i { acceptances[j].reviewer != acceptances[i].reviewer }
  }
}

spec fn is_ready(groups: Map<Kind, Group>, policy: Policy, now: Moment) -> Bool {
  is_wide = groups.values().sum(group => group.pages) >= policy.wide_from
  is_safe = not (groups.has(:new_loop) or groups.has(:possible_loop) or groups.has(:too_large))
  is_safe and every _, group in groups {
    if is_wide {
      group.acceptances.size >= 2 and group.acceptances[1].at + policy.waiting_period <= now
    } else {
      group.acceptances.size >= 1
    }
  }
}

// Whether the acceptances differ from those in `was` only by dropping some, or by adding `own`.
pub fn Review.accepts_only(self, was: Map<Kind, Group>, own: Acceptance?) -> Bool {
  claim result == adds_only(was, @groups, own)

  @groups.all((kind, group) => {
    earlier = was.get(kind)
    every at, given in group.acceptances {
      (own == some(given) and at == group.acceptances.size - 1)
        or (earlier is some(known) and known.version == group.version and is_from(known, at, given))
    }
  })
}

fn is_from(group: Group, start: Size, given: Acceptance) -> Bool {
  claim result == any at in start..group.acceptances.size { group.acceptances[at] == given }

  start < group.acceptances.size and group.acceptances[start..].has(given)
}

// An acceptance can't be carried over to another version. Nor can it move down its list, since the
// waiting period runs from the second.
pub spec fn adds_only(was: Map<Kind, Group>, groups: Map<Kind, Group>, own: Acceptance?) -> Bool {
  every kind, group in groups {
    every at, given in group.acceptances {
      (own == some(given) and at == group.acceptances.size - 1)
        or (was.get(kind) is some(known)
          and known.version == group.version
          and any from in at..known.acceptances.size { known.acceptances[from] == given })
    }
  }
}

pub proof fn clearing_adds_nothing(
  was: Map<Kind, Group>,
  groups: Map<Kind, Group>,
  own: Acceptance?,
) {
  about adds_only
  claim if identical(was, groups) or are_kept_or_cleared(was, groups) {
    adds_only(was, groups, own)
  }
}

// Each group is as it was, or has no acceptances.
pub spec fn are_kept_or_cleared(was: Map<Kind, Group>, groups: Map<Kind, Group>) -> Bool {
  every kind, group in groups { group.acceptances.is_empty() or was.get(kind) == some(group) }
}

pub Review is store.Row

pub fn Review.new(author: Str, policy: Policy) -> Review { Review { author, policy } }

pub fn Review.is_open(self) -> Bool { @decision is none }

pub fn Review.is_approved(self) -> Bool {
  claim result == (@decision is some(Decision { outcome: :approved, .. }))

  @decision?.outcome == some(Outcome.approved)
}

pub fn Review.affected_pages(self) -> Int {
  @groups.values().sum(group => group.pages) - (@groups.get(:possible_loop)?.pages else 0)
}

pub fn Review.is_wide(self) -> Bool { @affected_pages() >= @policy.wide_from }

pub fn Review.reviewers_needed(self) -> Int {
  if @is_wide() { 2 } else { 1 }
}

// Records that a page's difference has changed. None means that it wasn't, or isn't, affected.
pub fn Review.move_page(edit self, from: Kind?, to: Kind?) {
  require @is_open()
  require if from is some(kind) { @groups.has(kind) }

  // The groups that the page left and joined need review again, and the others are untouched.
  claim every kind: Kind {
    if from == some(kind) or to == some(kind) {
      if @groups.get(kind) is some(group) {
        group.acceptances.is_empty() and group.version > old @last_version
      }
    } else {
      @groups.get(kind) == (old @groups).get(kind)
    }
  }

  @last_version += 1
  if from is some(kind) { resize(edit @groups, kind, -1, @last_version) }
  if to is some(kind) { resize(edit @groups, kind, 1, @last_version) }
}

fn resize(edit groups: Map<Kind, Group>, kind: Kind, change: Int, version: Int) {
  if PageCount.of((groups.get(kind)?.pages else 0) + change) is some(pages) {
    groups[kind] = Group { pages, version }
  } else {
    _ = groups.swap_remove(kind)
  }
}

// Accepting a group a second time changes nothing.
pub fn Review.accept(edit self, kind: Kind, version: Int, reviewer: Str, now: Moment) {
  claim succeeds
    == (old @decision is none
      and reviewer != @author
      and not kind.blocks_approval
      and (old @groups).get(kind)?.version == some(version))
  claim if succeeds {
    @groups.get(kind) is some(group) and group.acceptances.any(given => given.reviewer == reviewer)
  }

  claim every was: Map<Kind, Group> {
    if are_kept_or_cleared(was, old @groups) {
      adds_only(was, @groups, Acceptance { reviewer, at: now })
    }
  }

  @check_reviewer(reviewer)
  edit group = @groups.get(kind) else fail Refusal.no_such_group
  if kind is :new_loop | :possible_loop { fail Refusal.template_loop }
  if kind is :too_large { fail Refusal.too_large }
  if group.version != version { fail Refusal.group_changed }
  if not group.acceptances.any(given => given.reviewer == reviewer) {
    group.acceptances.push(Acceptance { reviewer, at: now })
  }
}

pub fn Review.void_acceptances(edit self, reviewer: Str) {
  require @is_open()

  claim every _, group in @groups {
    every given in group.acceptances { given.reviewer != reviewer }
  }

  claim every own: Acceptance? { adds_only(old @groups, @groups, own) }

  for _, edit group in @groups {
    if group.acceptances.find_where(given => given.reviewer == reviewer) is some(at) {
      _ = group.acceptances.remove(at)
    }
  }
}

pub fn Review.check_reviewer(self, reviewer: Str) {
  if not @is_open() { fail Refusal.closed }
  if reviewer == @author { fail Refusal.own_request }
}

// A wide change's waiting period starts when the last of its groups gets a second reviewer. Returns
// none if it has no waiting period, or that hasn't started.
pub fn Review.waits_until(self) -> Moment? {
  if not @is_wide() or @needs_review() { return none }
  @groups.values().map(group => group.acceptances[1].at + @policy.waiting_period).max()
}

fn Review.needs_review(self) -> Bool {
  needed = @reviewers_needed()
  @groups.any((_, group) => group.acceptances.size < needed)
}

// Returns what stands in the way of approval.
pub fn Review.obstacle(self, now: Moment) -> Refusal? {
  claim (result is none) == is_ready(@groups, @policy, now)

  if @groups.has(:new_loop) or @groups.has(:possible_loop) { return :template_loop }
  if @groups.has(:too_large) { return :too_large }
  if @needs_review() { return :needs_review }
  if @waits_until() is some(end) and now < end { :waiting } else { none }
}

pub fn Review.approve(edit self, reviewer: Str, now: Moment) {
  claim succeeds
    == (old @decision is none and reviewer != @author and is_ready(@groups, @policy, now))
  claim if succeeds {
    @decision == some(Decision { outcome: :approved, by: reviewer, at: now })
  }

  @check_reviewer(reviewer)
  if @obstacle(now) is some(refusal) { fail refusal }
  @decision = Decision { outcome: :approved, by: reviewer, at: now }
}

pub fn Review.reject(edit self, reviewer: Str, now: Moment) {
  @check_reviewer(reviewer)
  @decision = Decision { outcome: :rejected, by: reviewer, at: now }
}

pub fn Review.withdraw(edit self, member: Str, now: Moment) {
  if not @is_open() { fail Refusal.closed }
  if member != @author { fail Refusal.not_author }
  @decision = Decision { outcome: :withdrawn, by: member, at: now }
}

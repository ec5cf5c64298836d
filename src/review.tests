const start = Moment.epoch()

// A review, and its groups.
type Request { review: Review, groups: Groups = Groups() }

fn group_of(kind: Kind) -> GroupId { GroupId { kind, pattern: [0; 32] } }

// Ann's request, with one page of each of these kinds. Three pages are wide.
fn review_of(kinds: [Kind]) -> Request {
  var request = Request { review: Review("ann", Policy { wide_from: 3, waiting_period: 24h }) }
  for kind in kinds { request.add_page(kind) }
  request
}

fn Request.add_page(edit self, kind: Kind) {
  @review.add_page(edit @groups, "1", group_of(kind), Pattern {})
}

fn Request.remove_page(edit self, kind: Kind) {
  @review.remove_page(edit @groups, "1", group_of(kind))
}

fn Request.alter_page(edit self, kind: Kind) {
  @review.alter_page(edit @groups, "1", group_of(kind))
}

fn Request.version_of(self, kind: Kind) -> Int {
  @groups.rows.get(group_of(kind).key("1"))?.version else panic("no group")
}

fn Request.accept(edit self, kind: Kind, version: Int, reviewer: Str, at: Moment) {
  @review.accept(edit @groups, "1", group_of(kind), version, Acceptance { reviewer, at })
}

fn Request.accept_as(edit self, reviewers: [Str], kind: Kind, at: Moment = start) {
  for reviewer in reviewers { @accept(kind, @version_of(kind), reviewer, at) }
}

fn Request.obstacle(self, now: Moment) -> Refusal? { @review.obstacle(@groups, "1", now) }

fn Request.waits_until(self) -> Moment? { @review.waits_until(@groups, "1") }

fn Request.approve(edit self, reviewer: Str, now: Moment) {
  @review.approve(@groups, "1", reviewer, now)
}

test "a narrow change needs one reviewer on every group, and no wait" {
  var review = review_of([:added, :removed])
  review.accept_as(["bo"], :added)
  expect review.approve("bo", start) fails :needs_review
  review.accept_as(["cy"], :removed)
  review.approve("bo", start)
  expect review.approve("bo", start) fails :closed
}

test "nobody reviews their own request" {
  var review = review_of([:added])
  expect review.accept_as(["ann"], :added) fails :own_request
  review.accept_as(["bo"], :added)
  expect review.approve("ann", start) fails :own_request
}

test "a wide change waits from its last group's second reviewer" {
  var review = review_of([:added, :added, :removed])
  review.accept_as(["bo", "cy"], :added)
  review.accept_as(["bo", "bo"], :removed)
  expect review.obstacle(start + 1_000_000h) == :needs_review

  review.accept_as(["cy"], :removed, start + 5h)
  review.accept_as(["cy", "di"], :removed, start + 9h)
  expect review.obstacle(each(start - 1h, start + 29h - 1ms)) == :waiting
  review.approve("bo", start + 29h)
}

test "a loop can't be accepted or approved, until it's gone" {
  kind = each(Kind.new_loop, :possible_loop)
  var review = review_of([kind])
  expect review.accept_as(["bo"], kind) fails :template_loop
  expect review.approve("bo", start) fails :template_loop
  review.remove_page(kind)
  review.approve("bo", start)
}

test "a group that empties and fills again has a new version" {
  var review = review_of([:added])
  seen = review.version_of(:added)
  review.remove_page(:added)
  review.add_page(:added)
  expect review.accept(:added, seen, "bo", start) fails :group_changed
}

test "a change that grows wide needs a second reviewer on its unchanged groups too" {
  var review = review_of([:added, :added])
  review.accept_as(["bo"], :added)
  review.add_page(:removed)
  review.accept_as(["bo", "cy"], :removed)
  expect review.obstacle(start + 48h) == :needs_review
}

test "a group's only page can be altered without ending its wait, but can't leave and come back" {
  var review = review_of([:added, :added, :removed])
  for kind in [Kind.added, :removed] { review.accept_as(["bo", "cy"], kind) }
  leaves = each(true, false)
  if leaves {
    review.remove_page(:removed)
    review.add_page(:removed)
  } else {
    review.alter_page(:removed)
  }

  review.accept_as(["bo"], :removed, start + 23h)
  expect review.obstacle(start + 1_000h) == :needs_review
  review.accept_as(["cy"], :removed, start + 23h)
  expect review.waits_until() == start + if leaves { 47h } else { 24h }
}

test "a start is forgotten with either of its reviewers, even while its group is cleared" {
  var review = review_of([:added, :added, :added])
  review.accept_as(["bo", "cy", "di"], :added)
  review.add_page(:added)
  former = each("bo", "cy", "di")
  review.groups.drop_reviewer(review.groups.resting_on("1", former), former)
  review.accept_as(["ed", "flo"], :added, start + 5h)
  expect review.waits_until() == start + if former == "di" { 24h } else { 29h }
}

test "a third acceptance starts no wait, even if it's the first since the request grew wide" {
  var review = review_of([:added])
  review.accept_as(["bo", "cy"], :added)
  for _ in 0..2 { review.add_page(:removed) }
  review.accept_as(["bo", "cy"], :removed)
  review.accept_as(["di"], :added, start + 1h)
  expect review.waits_until() == start + 24h

  review.alter_page(:added)
  review.accept_as(["bo", "cy"], :added, start + 5h)
  expect review.waits_until() == start + 29h
}

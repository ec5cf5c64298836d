// One group of a request's pages, and who has accepted it.
import codec
import server/store
import ./difference { Kind }
import ./patterns { PatternId }

pub type PageCount = Int where it >= 1

// Two of a request's pages are in one group just if this is the same for both.
pub data GroupId { kind: Kind, pattern: PatternId }

// What clients call it, as in "replaced-3fa9…". Within a kind, these sort as the keys do.
pub fn GroupId.written(self) -> Text { "{@kind.name}-{codec.hex(@pattern)}" }

pub fn GroupId.parse(text: Str) -> GroupId? {
  (name, digits) = text.cut('-')
  bytes = try codec.from_hex(try digits)
  var pattern: PatternId = [0; 32]
  if bytes.size != pattern.size { return none }
  for at, byte in bytes { pattern[at] = byte }
  id = GroupId { kind: try Kind.from_name(name), pattern }
  if id.written() == text { id } else { none }
}

// The request's id, the kind's name and the pattern.
pub type GroupKey = (Text, Text, PatternId)

pub fn GroupId.key(self, request: Str) -> GroupKey { (request, @kind.name, @pattern) }

pub fn GroupId.of_key(key: GroupKey) -> GroupId {
  GroupId { kind: Kind.from_name(key.1) else panic("a key has a kind's name"), pattern: key.2 }
}

pub type WordId = [u8; 32]

// As much of its pattern as a group shows, and how many more words the pattern has.
pub data Words { lost: List<WordId> = [], gained: List<WordId> = [], left_out: Int = 0 }

pub data Acceptance { reviewer: Text, at: Moment }

// When a group got its second acceptance while its request was wide, and who gave the two.
pub data Start { at: Moment, first: Text, second: Text }

// A reviewer names the `version` that they looked at, so that they can't accept pages that joined
// or changed since.
pub type Group {
  pub readonly pages: PageCount,
  pub readonly version: Int,
  pub readonly words: Words = Words {},
  pub readonly acceptances: List<Acceptance> = [],
  pub readonly start: Start? = none,
}
  // Nobody counts twice.
  // allow(slow-guard): Only those whom an administrator made reviewers can accept.
  claim every j in 0..@acceptances.size {
    every i in 0..j { @acceptances[i].reviewer != @acceptances[j].reviewer }
  }

pub Group is store.Row

pub fn Group.new(pages: PageCount, version: Int, take words: Words = Words {}) -> Group {
  Group { pages, version, words }
}

// Call this when its pages change, so that it needs review again. Its wait runs on.
pub fn Group.clear(edit self, pages: PageCount, version: Int) {
  @pages = pages
  @version = version
  @acceptances = []
}

pub fn Group.is_accepted_by(self, reviewer: Str) -> Bool {
  @acceptances.any(given => given.reviewer == reviewer)
}

// Whether this reviewer's acceptance stands, or started its wait.
pub fn Group.rests_on(self, reviewer: Str) -> Bool {
  @is_accepted_by(reviewer) or (@start is some(start) and start.names(reviewer))
}

fn Start.names(self, reviewer: Str) -> Bool { @first == reviewer or @second == reviewer }

// Accepting a group a second time changes nothing.
pub fn Group.accept(edit self, given: Acceptance, is_wide: Bool) {
  claim @is_accepted_by(given.reviewer)

  // A wait that's running is never put back.
  claim if old @start is not none { @start == old @start }

  if @is_accepted_by(given.reviewer) { return }
  @acceptances.push(given)
  if is_wide and @start is none and @acceptances.size == 2 {
    @start = Start { at: given.at, first: @acceptances[0].reviewer, second: given.reviewer }
  }
}

pub fn Group.drop_reviewer(edit self, reviewer: Str) {
  claim not @rests_on(reviewer)
  claim every own: Acceptance? { adds_only(old self, self, own) }

  if @acceptances.find_where(given => given.reviewer == reviewer) is some(at) {
    _ = @acceptances.remove(at)
  }

  if @start is some(start) and start.names(reviewer) { @start = none }
}

// When its waiting period began, if it has.
pub fn Group.waits_from(self) -> Moment? { @start?.at else @acceptances.get(1)?.at }

// Whether it has no start, or the one that it had, or one that `own` makes as its second
// acceptance.
pub fn Group.starts_only(self, was: Group?, own: Acceptance?) -> Bool {
  start = @start else return true
  if was?.start == some(start) { return true }
  [first, second] = @acceptances[..] else return false
  own == some(second)
    and start == Start { at: second.at, first: first.reviewer, second: second.reviewer }
}

// Whether its acceptances differ from those of `was` only by dropping some, or by adding `own`.
pub fn Group.accepts_only(self, was: Group?, own: Acceptance?) -> Bool {
  claim result == adds_only(was, self, own)

  every at, given in @acceptances {
    (own == some(given) and at == @acceptances.size - 1)
      or (was is some(known) and known.version == @version and known.has_from(at, given))
  }
}

fn Group.has_from(self, first: Size, given: Acceptance) -> Bool {
  claim result == any at in first..@acceptances.size { @acceptances[at] == given }

  first < @acceptances.size and @acceptances[first..].has(given)
}

// An acceptance can't be carried over to another version. Nor can it go down its list, since the
// waiting period runs from the second.
pub spec fn adds_only(was: Group?, group: Group, own: Acceptance?) -> Bool {
  every at, given in group.acceptances {
    (own == some(given) and at == group.acceptances.size - 1)
      or (was is some(known)
        and known.version == group.version
        and any from in at..known.acceptances.size { known.acceptances[from] == given })
  }
}

// The group is gone, or needs review again and has gained no start.
pub spec fn is_cleared(was: Group?, new: Group?) -> Bool {
  if new is some(group) {
    group.acceptances.is_empty() and (group.start is none or group.start == was?.start)
  }
}

// The groups of every request. A request may have as many groups as pages, so each is a row of its
// own, and what's asked about all of them is answered from an index.
import sha256
import server/store
import ./difference { Kind }
import ./group { Acceptance, Group, GroupId, GroupKey, PageCount, WordId, Words }
import ./patterns { Pattern }

const max_words_shown = 20

// A request's id, a kind's position and a group's size.
pub type Place = (Text, Int, Int)

// Each key begins with the request's id.
pub data GroupIndexes {
  order: store.Index<Place>,
  acceptances: store.Index<(Text, Int)>,
  waits_from: store.Index<(Text, Moment)>,
  reviewed: store.Index<Text>,
}

pub GroupIndexes is store.Indexes<GroupKey, Group> {
  fn add_keys(edit self, key: GroupKey, group: Group) {
    if Kind.from_name(key.1) is some(kind) { @order.add((key.0, Int(kind), group.pages)) }
    @acceptances.add((key.0, group.acceptances.size))
    if group.waits_from() is some(time) { @waits_from.add((key.0, time)) }
    if not group.acceptances.is_empty() or group.start is not none { @reviewed.add(key.0) }
  }
}

pub type Groups {
  pub readonly rows: store.Table<GroupKey, Group, store.InMemory, GroupIndexes> = store.Table(),

  // A word may be as long as a template, and every group may show it, so it's stored only once.
  words: store.Table<WordId, Text> = store.Table(),
}

pub Groups is store.Tables { may edit }

pub fn Groups.new() -> Groups { Groups {} }

pub fn Groups.add(edit self, key: GroupKey, take group: Group) { @rows.insert(key, group) }

// This and the next two have the group reviewed again, as `version`. Its first page creates it.
pub fn Groups.add_page(edit self, key: GroupKey, pattern: Pattern, version: Int) {
  var group = @rows.get(key) else return @create(key, pattern, version)
  group.clear(group.pages + 1, version)
  @rows.put(key, group)
}

// Its last page takes a group away.
pub fn Groups.remove_page(edit self, key: GroupKey, version: Int) {
  var group = @rows.get(key) else panic("a page's group is stored")
  pages = PageCount.of(group.pages - 1) else return @rows.remove(key)
  group.clear(pages, version)
  @rows.put(key, group)
}

pub fn Groups.clear(edit self, key: GroupKey, version: Int) {
  var group = @rows.get(key) else panic("a page's group is stored")
  group.clear(group.pages, version)
  @rows.put(key, group)
}

fn Groups.create(edit self, key: GroupKey, pattern: Pattern, version: Int) {
  lost = @save_words(pattern.lost.first_items(max_words_shown))
  gained = @save_words(pattern.gained.first_items(max_words_shown))
  left_out = pattern.lost.size - lost.size + pattern.gained.size - gained.size
  @add(key, Group(1, version, Words { lost, gained, left_out }))
}

fn Groups.save_words(edit self, words: [Text]) -> List<WordId> {
  var ids = List<WordId>()
  for word in words {
    id = sha256.sha256(word)
    if not @words.has(id) { @words.insert(id, word) }
    ids.push(id)
  }

  ids
}

pub fn Groups.spelled(self, ids: [WordId]) -> List<Text> {
  ids.map(id => @words.get(id) else panic("a word is never removed"))
}

pub fn Groups.accept(edit self, key: GroupKey, given: Acceptance, is_wide: Bool) {
  _ = @rows.update(key, group => group.accept(given, is_wide))
}

// Returns the request's groups that this reviewer has accepted, or started the wait of.
pub fn Groups.resting_on(self, request: Str, reviewer: Str) -> List<GroupKey> {
  claim every key: GroupKey {
    result.has(key)
      == (key.0 == request and @rows.row(key) is some(group) and group.rests_on(reviewer))
  }

  reviewed = @rows.all_with_key(it => it.reviewed, request).keys()
  reviewed.filter(key => @rows.read(key, group => group.rests_on(reviewer)) == some(true))
}

// Drops this reviewer's acceptances of these groups, and any starts that they gave.
pub fn Groups.drop_reviewer(edit self, keys: [GroupKey], reviewer: Str) {
  claim every key: GroupKey {
    if keys.has(key) {
      if @rows.row(key) is some(group) { not group.rests_on(reviewer) }
    } else {
      @rows.row(key) == (old @rows).row(key)
    }
  }

  for done, key in keys {
    invariant every other: GroupKey {
      if keys[..done].has(other) {
        if @rows.row(other) is some(group) { not group.rests_on(reviewer) }
      } else {
        @rows.row(other) == (old @rows).row(other)
      }
    }

    _ = @rows.update(key, group => group.drop_reviewer(reviewer))
  }
}

pub fn Groups.has_kind(self, request: Str, kind: Kind) -> Bool {
  claim result == any key: GroupKey {
    key.0 == request and key.1 == kind.name and @rows.row(key) is not none
  }

  @rows.count_under((request, kind.name)) > 0
}

pub fn Groups.of_kind(self, request: Str, kind: Kind, limit: Int) -> List<GroupId> {
  @rows.all().under((request, kind.name)).limit(limit).keys().map(key => GroupId.of_key(key))
}

// Whether one of the request's groups has just this many acceptances.
pub fn Groups.any_has(self, request: Str, acceptances: Int) -> Bool {
  claim result == any key: GroupKey {
    key.0 == request and @rows.row(key) is some(group) and group.acceptances.size == acceptances
  }

  @rows.count_by(it => it.acceptances, (request, acceptances)) > 0
}

// The latest time that one of the request's groups waits from.
pub fn Groups.last_waits_from(self, request: Str) -> Moment? {
  claim every key: GroupKey {
    if key.0 == request and @rows.row(key) is some(group) and group.waits_from() is some(time) {
      result is some(last) and time <= last
    }
  }

  claim result is none or any key: GroupKey {
    key.0 == request and @rows.row(key) is some(group) and group.waits_from() == result
  }

  latest = @rows.all_by(it => it.waits_from).under(request).reversed().limit(1).values()
  (try latest.first()).waits_from()
}

// The request's groups, in the order that they're shown in.
pub fn Groups.in_order(
  self,
  request: Str,
) -> store.Iter<GroupKey, Group, store.InMemory, store.ByIndex<Place>> {
  @rows.all_by(it => it.order).under(request)
}

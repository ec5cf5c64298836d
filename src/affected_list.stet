// Writes each request's affected list, and keeps its groups in step with it.
import server/jobs
import ./difference { Difference }
import ./edit_request { Entry }
import ./group { GroupId, GroupKey }
import ./groups { Groups }
import ./patterns { Pattern, PatternId }
import ./preview_spec { has_followed, has_only_cleared, has_only_regrouped, has_same_list }
import ./review { Review }
import ./state { State, database }

// Saves these pages' entries in a request's list, and has the groups that change reviewed again.
pub fn record(
  edit state: State,
  edit reviewed: Review,
  id: Str,
  entries: Map<Text, Difference?>,
  patterns: Map<PatternId, Pattern>,
) {
  claim identical(state, State { ..old state, affected: state.affected, groups: state.groups })
  claim reviewed.is_open() or identical(reviewed, old reviewed)
  claim has_only_cleared((old state).groups, state.groups, id, reviewed)
  claim every key: (Text, Text) {
    if key.0 == id and entries.get(key.1) is some(found) {
      state.affected.row(key)?.difference == found
    } else {
      state.affected.row(key) == (old state).affected.row(key)
    }
  }

  for title, found in entries {
    invariant every key: (Text, Text) {
      if key.0 == id and not _rest.has(key.1) and entries.get(key.1) is some(entry) {
        state.affected.row(key)?.difference == entry
      } else {
        state.affected.row(key) == (old state).affected.row(key)
      }
    }

    known = state.affected.get((id, title))?.difference
    if known == found { continue }
    regroup(edit reviewed, edit state.groups, id, known?.group(), found?.group(), patterns)
    if found is some(difference) {
      state.affected.put((id, title), Entry { difference, version: reviewed.last_version })
    } else {
      state.affected.remove((id, title))
    }
  }
}

// Records that a page's difference has changed. None means that it was in no group, or is in none.
fn regroup(
  edit reviewed: Review,
  edit groups: Groups,
  id: Str,
  was: GroupId?,
  now: GroupId?,
  patterns: Map<PatternId, Pattern>,
) {
  claim reviewed.is_open() or identical(reviewed, old reviewed)
  claim has_only_cleared(old groups, groups, id, reviewed)

  // The groups that the page left and joined need review again, though their waits run on. The
  // others are untouched.
  claim every key: GroupKey {
    if (was is some(left) and left.key(id) == key)
        or (now is some(joined) and joined.key(id) == key) {
      if groups.rows.row(key) is some(group) {
        group.acceptances.is_empty()
          and group.version > (old reviewed).last_version
          and group.start == (old groups).rows.row(key)?.start
      }
    } else {
      groups.rows.row(key) == (old groups).rows.row(key)
    }
  }

  if was is some(left) {
    if now == was { return reviewed.alter_page(edit groups, id, left) }
    reviewed.remove_page(edit groups, id, left)
  }

  if now is some(joined) {
    pattern = patterns.get(joined.pattern) else panic("a batch has its pages' patterns")
    reviewed.add_page(edit groups, id, joined, pattern)
  }
}

// Call this when a page is moved. No expansion depends on a title, but reviewers read a group by
// its titles, so the page counts as altered in it. Every list is searched, since a pending one may
// have an entry for a text whose calls the page has lost.
pub fn follow_move(edit state: State, from: Str, to: Str) {
  require from != to
  claim has_only_regrouped(old state, state) and identical(state.scans, (old state).scans)
  claim every id: Text {
    if (old state).requests.row(id) is some(request) and request.review.is_open() {
      has_followed(old state, state, id, from, to)
    } else {
      has_same_list(old state, state, id)
    }
  }

  ids = state.open_ids()
  for done, id in ids {
    invariant every other: Text {
      if ids[..done].has(other) {
        has_followed(old state, state, other, from, to)
      } else {
        has_same_list(old state, state, other)
      }
    }

    difference = state.affected.get((id, from))?.difference else continue
    var request = state.requests.get(id) else panic("it was just listed")
    request.review.alter_page(edit state.groups, id, difference.group())
    state.affected.remove((id, from))
    state.affected.insert((id, to), Entry { difference, version: request.review.last_version })
    state.requests.put(id, request)
  }
}

// Discards the lists of requests as they're decided, until the server stops.
pub fn discard_when_due() {
  jobs.when_due(
    database,
    state => state.requests.times(it => it.discard_preview),
    (state, tx, id) => discard(edit state, id, tx.now),
  )
}

// Removes a batch of a decided request's affected list. Its groups are kept.
pub fn discard(edit state: State, id: Str, now: Moment, max_rows: Int = 5_000) {
  _ = state.affected.remove_range(:under(id), max_rows)
  has_more = state.affected.count_under(id) > 0
  state.scans.remove(id)
  _ = state.requests.update(id, request => {
    due = request.discard_preview_at else panic("only a preview that's due is discarded")
    request.discard_preview_at = if has_more { next_batch_at(due, now) } else { none }
  })
}

// A batch has to set a later time, and going behind the others that are due gives each a turn.
fn next_batch_at(due: Moment, now: Moment) -> Moment { max(now, due + 1ms) }

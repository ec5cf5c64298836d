// When a reviewer is made an editor, what they accepted no longer counts toward any open request.
//
// They may have accepted more groups than one change can rewrite, and mustn't keep the role by
// that. So `prepare` drops a long list in batches, and `finish` drops whatever is left, in the
// change that takes the role away. In that order, a crash leaves no former reviewer's acceptance.
import server/http { Request }
import ./group { GroupKey }
import ./roles { Administrator }
import ./state { State, database }

const groups_per_change = 2_000

pub fn prepare(caller: Administrator, request: Request, member: Str) {
  if database.members().get(member)?.role != roles.reviewer { return }
  keys = database.read(request, state => {
    state.open_ids().flat_map(id => state.groups.resting_on(id, member))
  })

  if keys.size <= groups_per_change { return }
  for batch in keys.chunks(groups_per_change) {
    database.change(caller, (state, _) => drop_batch(edit state, batch, member))
  }
}

// Some of these groups' requests may have been decided since they were listed.
pub fn drop_batch(edit state: State, keys: [GroupKey], member: Str) {
  state.groups.drop_reviewer(keys.filter(key => state.is_open(key.0)), member)
}

pub fn finish(edit state: State, member: Str) {
  claim every key: GroupKey {
    if state.is_open(key.0) and state.groups.rows.row(key) is some(group) {
      not group.rests_on(member)
    }
  }

  ids = state.open_ids()
  for done, id in ids {
    invariant every key: GroupKey {
      if ids[..done].has(key.0) and state.groups.rows.row(key) is some(group) {
        not group.rests_on(member)
      }
    }

    state.groups.drop_reviewer(state.groups.resting_on(id, member), member)
  }
}

// How a request is shown to clients.
import error
import json { Json }
import ../difference { Kind }
import ../edit_request { Status }
import ../group { Acceptance, Group, GroupId, GroupKey }
import ../groups { Groups }
import ../review { Decision, Refusal }
import ../state { State }
import ../upgrades

const max_groups_shown = 100

pub data GroupView is Json {
  id: Text,
  kind: Kind,
  lost: List<Text>,
  gained: List<Text>,
  words_left_out: Int?,  // It's never 0.
  pages: Int,
  sample: Text?,
  version: Int,
  acceptances: List<Acceptance>,
}

pub fn GroupView.new(state: State, groups: Groups, key: GroupKey, group: Group) -> GroupView {
  id = GroupId.of_key(key)

  // A decided request's affected list is still there for a moment.
  is_open = state.is_open(key.0)
  first = state.affected.all_with_key(it => it.group, key).limit(1).keys()
  GroupView {
    id: id.written(),
    kind: id.kind,
    lost: groups.spelled(group.words.lost),
    gained: groups.spelled(group.words.gained),
    words_left_out: if group.words.left_out > 0 { group.words.left_out } else { none },
    pages: group.pages,
    sample: if is_open { first.first().map(page => copy page.1) } else { none },
    version: group.version,
    acceptances: group.acceptances,
  }
}

pub data RequestView is Json {
  id: Text,
  template: Text,
  summary: Text,
  from: Int?,
  reverted_to: Int?,
  author: Text,
  created: Moment,
  status: Status,
  decision: Decision?,
  blocked_by: Refusal?,  // The error that approving an open request would get now.
  provisional: Bool?,    // It's either true or left out.
  affected_pages: Int,
  reviewers_needed: Int,
  waits_until: Moment?,
  group_count: Int,
  groups: List<GroupView>,
}

pub fn RequestView.new(state: State, id: Str, now: Moment) -> RequestView {
  request = error.found(state.requests.get(id))
  review = request.review
  groups = upgrades.groups_for(state, id, review)
  blocked_by: Refusal? = if not review.is_open() {
    none
  } else if not state.is_previewed(id) {
    :preview_pending
  } else if state.is_outdated(request) {
    :outdated
  } else {
    review.obstacle(groups, id, now)
  }

  shown = groups.in_order(id).limit(max_groups_shown).to_list()
  RequestView {
    id,
    template: request.template,
    summary: request.summary,
    from: request.from,
    reverted_to: request.reverted_to,
    author: review.author,
    created: request.created,
    status: request.status(),
    decision: review.decision,
    blocked_by,
    provisional: if request.is_provisional { true } else { none },
    affected_pages: review.affected_pages(),
    reviewers_needed: review.reviewers_needed(),
    waits_until: review.waits_until(groups, id),
    group_count: groups.rows.count_under(id),
    groups: shown.map(((key, group)) => GroupView(state, groups, key, group)),
  }
}

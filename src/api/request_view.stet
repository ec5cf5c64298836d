// How a request is shown to clients.
import error
import json { Json }
import ../difference { Kind }
import ../edit_request { Status }
import ../group { Acceptance }
import ../review { Decision, Refusal }
import ../state { State }

data GroupView { id: Text, kind: Kind, pages: Int, version: Int, acceptances: List<Acceptance> }

pub data RequestView is Json {
  id: Text,
  template: Text,
  summary: Text,
  from: Int?,
  reverted_to: Int?,
  author: Text,
  created: Moment,
  status: Status,
  decision: Decision?,
  blocked_by: Refusal?,  // The error that approving an open request would get now.
  provisional: Bool?,    // It's either true or left out.
  affected_pages: Int,
  reviewers_needed: Int,
  waits_until: Moment?,
  groups: List<GroupView>,
}

pub fn RequestView.new(state: State, id: Str, now: Moment) -> RequestView {
  request = error.found(state.requests.get(id))
  review = request.review
  groups = state.groups_for(id, review)
  blocked_by: Refusal? = if not review.is_open() {
    none
  } else if not state.is_previewed(id) {
    :preview_pending
  } else if state.is_outdated(request) {
    :outdated
  } else {
    review.obstacle(groups, id, now)
  }

  shown = groups.page(id, "", Kind.all.size, (group_id, group) => GroupView {
    id: group_id.written(),
    kind: group_id.kind,
    pages: group.pages,
    version: group.version,
    acceptances: group.acceptances,
  })

  RequestView {
    id,
    template: request.template,
    summary: request.summary,
    from: request.from,
    reverted_to: request.reverted_to,
    author: review.author,
    created: request.created,
    status: request.status(),
    decision: review.decision,
    blocked_by,
    provisional: if request.is_provisional { true } else { none },
    affected_pages: review.affected_pages(),
    reviewers_needed: review.reviewers_needed(),
    waits_until: review.waits_until(groups, id),
    groups: shown.items,
  }
}

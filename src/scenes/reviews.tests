// Accepting groups, and deciding a request.
import json
import tasks
import server/scenarios { anonymous }
import ../main { with_hour_wait, with_server }
import ./clients {
  Seen, accept, accept_all, accept_groups, approve, decide, group_at, page_text, previewed, propose,
  refusal, save_page, try_propose,
}
import ./team { Team }

with scenarios

test "only a reviewer who isn't the author accepts, and only the version that they saw" {
  with_server(() => {
    Team { ann, bo, cy, .. } = Team()
    _ = save_page(ann, "A", `{{Box}}`)
    request = propose(bo, "Box", "box")
    seen = previewed(cy, request)
    expect accept(ann, seen, 0).status() == 403
    expect accept(bo, seen, 0).text_at("error") == "own_request"

    _ = save_page(ann, "B", `{{Box}}`)
    expect accept(cy, seen, 0).text_at("error") == "group_changed"
    expect not accept(cy, previewed(cy, request), 0).contains("blocked_by")
  })
}

test "a reviewer accepts all of a list of groups or none, and gets the first one's error" {
  with_server(() => {
    Team { ann, bo, cy, .. } = Team()
    for (title, text) in [("A", `{{Box|a}}`), ("B", `{{Box}}`)] { _ = save_page(ann, title, text) }
    request = propose(cy, "Box", `{{{1|}}}`)
    seen = previewed(bo, request)
    (first, second) = (group_at(seen, 0), group_at(seen, 1))
    (stale, unknown) = (Seen { ..second, version: 99 }, Seen { ..first, id: "unknown" })
    expect refusal(accept_groups(bo, request, [first, stale, unknown])) == (409, "group_changed")
    expect refusal(accept_groups(bo, request, [first, unknown, stale])) == (404, "no_such_group")
    expect refusal(accept_groups(cy, request, [unknown])) == (403, "own_request")
    expect refusal(bo.post("{request}/accept", `{"kind":"added","version":1}`))
      == (404, "no_such_group")

    for size in [0, 201] {
      expect accept_groups(bo, request, List.filled(size, first)).status() == 400
    }

    mixed = json.object().put("groups", List.filled(1, first)).put("version", 1).finish()
    for body in [`{}`, `{"kind":"blanked"}`, `{"version":1}`, mixed[..]] {
      expect refusal(bo.post("{request}/accept", body)) == (400, "bad_request")
    }

    expect bo.get(request).body == seen.body
    accepted = accept_groups(bo, request, List.filled(199, first) + [second])
    expect accepted.int_at("groups.0.acceptances.size") == 1 and not accepted.contains("blocked_by")
  })
}

test "an acceptance that races with a page's save never stands for that page" {
  with_hour_wait(() => {
    team = Team()
    request = team.propose_town()
    seen = previewed(team.bo, request)
    reviewers = [team.bo, team.cy]
    accepted = simulate(only: [], () => tasks.map_index(3, i => {
      if i == 2 {
        save_page(team.ann, "E", `{{Town|population=500|area=9}}`).status() == 201
      } else {
        accept_groups(reviewers[i], request, [group_at(seen, 0), group_at(seen, 1)]).status() == 200
      }
    }))

    now = previewed(team.bo, request)
    expect accepted[2] and now.int_at("groups.1.acceptances.size") == 0
    expect now.int_at("groups.0.acceptances.size") == accepted[..2].count(is_saved => is_saved)
  })
}

test "an approved edit reaches the pages, and is kept in the template's history" {
  with_server(() => {
    Team { ann, bo, .. } = Team()
    _ = save_page(ann, "A", `{{Box/Small}}`)
    request = propose(ann, "Box/Small", "box")
    expect approve(bo, request) == "needs_review"
    accept_all(bo, request)
    expect ann.post("{request}/approve", "").status() == 403
    expect approve(bo, request) == "approved"
    expect approve(bo, request) == "closed"

    expect page_text("A") == "box"
    expect ann.get("{request}/text").body == `{"after":"box"}`
    expect anonymous().get("/templates/Box%2FSmall").text_at("text") == "box"
    expect request.ends_with(ann.get("/templates/Box%2FSmall/history").text_at("items.0.request"))
    expect try_propose(ann, "Box/Small", "box").text_at("error") == "no_change"
  })
}

test "a reviewer rejects a request, or its author withdraws it, and that's final" {
  with_server(() => {
    Team { ann, bo, .. } = Team()
    _ = save_page(ann, "A", `{{Box}}`)
    (first, second) = (propose(ann, "Box", "one"), propose(ann, "Box", "two"))
    for request in [first, second] { accept_all(bo, request) }
    expect decide(bo, first, "withdraw") == "not_author"
    expect decide(ann, first, "withdraw") == "withdrawn"
    expect decide(bo, second, "reject") == "rejected"

    _ = save_page(ann, "B", `{{Box}}`)
    for request in [first, second] { expect approve(bo, request) == "closed" }
    expect ann.get("{first}/pages").text_at("error") == "closed"
    expect ann.get("/requests").int_at("items.size") == 0
    expect ann.get("/requests?status=rejected").int_at("items.0.affected_pages") == 1
    expect ann.get("/templates/Box").status() == 404
  })
}

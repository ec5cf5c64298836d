// The waiting period of a wide change.
import server/scenarios { kill, start, wait }
import ../main { with_hour_wait, with_server }
import ./clients {
  accept_all, accept_groups, approve, group_at, groups_of, new_reviewer, previewed, propose,
  save_page, set_role,
}
import ./team { Team }

with scenarios

test "a wide edit needs a second reviewer, and then a day's wait" {
  with_server(() => {
    Team { ann, bo, cy, .. } = Team()
    for title in ["A", "B", "C"] { _ = save_page(ann, title, `{{Box}}`) }
    request = propose(ann, "Box", "box")
    accept_all(bo, request)
    wait(48h)
    expect approve(bo, request) == "needs_review"
    accept_all(cy, request)
    expect ann.get(request).is_time_near("waits_until", 24h)
    wait(24h - 1m)
    expect approve(bo, request) == "waiting"
    wait(1m)
    expect approve(bo, request) == "approved"
  })
}

test "a group's wait runs on when it's cleared, and starts again once it has been empty" {
  with_hour_wait(() => {
    team = Team()
    Team { bo, cy, .. } = team
    request = team.propose_town()
    first = previewed(bo, request)
    for reviewer in [bo, cy] { _ = accept_groups(reviewer, request, [group_at(first, 1)]) }
    expect bo.get(request).text_at("blocked_by") == "needs_review"
    team.both_accept(request)
    expect team.waits_for(request, 1h)

    wait(30m)
    team.save_town("E", "population=500|area=9")
    kill()
    start([])
    expect approve(bo, request) == "needs_review"
    wait(10m)
    team.both_accept(request)
    expect team.waits_for(request, 20m)

    wait(5m)
    team.save_town("D", "population=400|area=8")
    expect groups_of(previewed(bo, request)) == [`5 replaced ["km2"] ["km","sq"]`]
    wait(5m)
    team.save_town("F", "pop=600|area=3")
    refilled = previewed(bo, request)
    expect group_at(refilled, 0).id == group_at(first, 0).id
    expect refilled.int_at("groups.0.pages") == 1 and not refilled.contains(`"reviewer"`)
    wait(5m)
    team.both_accept(request)
    expect team.waits_for(request, 1h)
    wait(59m)
    expect approve(bo, request) == "waiting"
    wait(1m)
    expect approve(bo, request) == "approved"
  })
}

test "a wait starts again when a reviewer who started it is made an editor" {
  with_hour_wait(() => {
    (team, dee) = (Team(), new_reviewer("dee"))
    request = team.propose_town(pages: 3)
    team.both_accept(request)
    cy_id = dee.get(request).text_at("groups.0.acceptances.1.reviewer")
    wait(30m)
    team.save_town("E", "population=500|area=9")
    wait(10m)
    for reviewer in [team.bo, dee] { accept_all(reviewer, request) }
    expect team.waits_for(request, 20m)
    expect set_role(team.admin, cy_id, "editor").status() == 204
    expect team.waits_for(request, 1h)
  })
}

test "acceptances from before a request was wide start no wait that outlasts them" {
  with_hour_wait(() => {
    team = Team()
    request = team.propose_town(pages: 2)
    team.both_accept(request)
    wait(30m)
    team.save_town("C", "population=300|area=7")
    wait(10m)
    team.both_accept(request)
    expect team.waits_for(request, 1h)
  })
}

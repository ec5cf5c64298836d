// How a preview groups its pages, and how the groups are listed.
import json
import tasks
import server/scenarios
import ../difference { Kind }
import ../group { GroupId }
import ../main { with_server }
import ./clients {
  Seen, accept, accept_all, accept_groups, affected, before_and_after_a_crash, group_at, groups_of,
  previewed, propose, refusal, revert, save_page, set_role, sign_up, titles,
}
import ./team { Team, town_groups }

with scenarios

data GroupList is json.Json { items: List<Seen>, next: Text? }

fn numbered_words(first: Int, last: Int) -> List<Text> {
  List.filled_by(last - first + 1, i => "w{first + i}")
}

test "a proposal's preview groups the pages by their kind of difference" {
  with_server(() => {
    ann = sign_up("ann")
    for (title, text) in [("A", `{{Box|a}}`), ("B", `{{Box|b}}`), ("C", `{{Box}}`), ("D", "Box")] {
      _ = save_page(ann, title, text)
    }

    request = propose(ann, "Box", `{{{1|}}}`)
    expect affected(ann, request) == ["A replaced", "B replaced", "C blanked"]
    expect ann.get(request).int_at("groups.1.pages") == 2
    expect ann.get("/requests").int_at("items.size") == 1
    expect ann.get("{request}/text").body == `{"after":"{{{1|}}}"}`
    expect ann.get("{request}/pages/A").json_at("changes")
      == `[{"line":1,"removed":"[[Template:Box]]","added":"a"}]`
    expect ann.get("{request}/pages/D").json_at("changes") == "[]"
    expect ann.get("/pages/A").text_at("expanded.text") == "[[Template:Box]]"

    first = ann.get("{request}/pages?kind=replaced&limit=1")
    rest = ann.get("{request}/pages?kind=replaced&from={first.text_at("next")}")
    group = ann.get(request).text_at("groups.1.id")
    expect rest.body == `{"items":[{"title":"B","kind":"replaced","group":"` + group + `"}]}`
  })
}

test "a page is unresolved by a template or parameter that's missing, and not by a link to one" {
  with_server(() => {
    team = Team()
    Team { ann, bo, .. } = team
    nav = "Cities [[Template:Nav]]"
    team.publish("Nav", nav)
    team.publish("Map", "[[Template:Typo]]")
    for (title, text) in [("A", `{{Nav}}`), ("B", `{{Map}}`)] { _ = save_page(ann, title, text) }
    for text in [Text(`Cities {{Typo}}`), nav + ` {{{1}}}`] {
      expect affected(bo, propose(ann, "Nav", text)) == ["A unresolved"]
    }

    for more in [" [[Template:Map]]", ` <nowiki>{{{1}}}</nowiki>`, ` {{#if:{{Typo}}|!}}`] {
      expect affected(bo, propose(ann, "Nav", nav + more)) == ["A added"]
    }

    expect affected(bo, propose(ann, "Map", `{{Typo}}`)) == []
  })
}

test "the pages that lose something else get a group of their own, which comes first" {
  with_server(() => {
    team = Team()
    seen = previewed(team.bo, team.propose_town())
    expect groups_of(seen) == town_groups and seen.int_at("reviewers_needed") == 2
    expect seen.text_at("groups.0.sample") == "D" and seen.text_at("groups.1.sample") == "A"
    expect not seen.contains("words_left_out")
    expect refusal(accept(team.bo, seen, 0)) == (409, "several_groups")
  })
}

test "a group's pages are listed by its id, and `since` a version lists those that are new to it" {
  with_server(() => {
    team = Team()
    Team { ann, bo, cy, .. } = team
    request = team.propose_town()
    for reviewer in [bo, cy] { accept_all(reviewer, request) }
    seen = bo.get(request)
    (small, large) = (group_at(seen, 0), group_at(seen, 1))
    expect titles(bo, request, "group={small.id}") == ["D"]
    expect titles(bo, request, "kind=replaced") == ["A", "B", "C", "D"]
    expect titles(bo, request, "group={small.id}&kind=added") == []
    expect bo.get("{request}/pages").text_at("items.3.group") == small.id
    expect bo.get("{request}/pages/A").text_at("group") == large.id
    expect bo.get("{request}/pages?kind=replaced&since=1").status() == 400
    for unknown in ["unknown", small.id.replace("replaced", "added")[..]] {
      expect refusal(bo.get("{request}/pages?group={unknown}")) == (404, "no_such_group")
    }

    team.save_town("E", "population=500|area=9")
    team.save_town("B", "population=200|area=60")
    _ = save_page(ann, "A", `{{Town|population=100|area=5}}` + "\nIts size in km2 was unknown.")
    before_and_after_a_crash(() => {
      now = previewed(bo, request)
      expect now.json_at("groups.0") == seen.json_at("groups.0")
      expect now.text_at("groups.1.id") == large.id and now.int_at("groups.1.pages") == 4
      expect now.int_at("groups.1.acceptances.size") == 0
      expect titles(bo, request, "group={large.id}&since={large.version}") == ["B", "E"]
      expect titles(bo, request, "group={large.id}&since={group_at(now, 1).version}") == []
    })
  })
}

test "a pattern misses order, is empty for a loop, and is swapped in a revert's review" {
  with_server(() => {
    team = Team()
    Team { admin, ann, bo, .. } = team
    team.publish("S", `{{{1}}} to {{{2}}}`)
    _ = save_page(ann, "P", `{{S|x|y}}`)
    _ = save_page(ann, "Q", `{{S|x|y}} or {{S|u|v}}`)
    swapped = previewed(bo, propose(ann, "S", `{{{2}}} to {{{1}}}`))
    expect groups_of(swapped) == ["2 replaced [] []"] and accept(bo, swapped, 0).status() == 200
    looping = previewed(bo, propose(ann, "S", `{{S}}`))
    expect groups_of(looping) == ["2 new_loop [] []"]
    expect refusal(accept(bo, looping, 0)) == (409, "template_loop")

    request = propose(ann, "S", `{{{1}}} until`)
    accept_all(bo, request)
    for approved in [bo.post("{request}/approve", ""), bo.get(request)] {
      expect groups_of(approved) == [`2 replaced ["(other)","to"] ["until"]`]
      expect approved.text_at("status") == "approved" and not approved.contains("sample")
    }

    review = previewed(bo, revert(admin, "S", 2, 1))
    expect groups_of(review) == [`2 replaced ["until"] ["(other)","to"]`]
  })
}

test "each list shows 20 words, and the rest still count for grouping" {
  with_server(() => {
    team = Team()
    team.publish("W", "\{\{#if:|{numbered_words(10, 99).join(" ")}}}" + `{{{1}}}`)
    (lost, gained) = (numbered_words(10, 30).join(" "), numbered_words(50, 71).join(" "))
    for (title, last) in [("A", "w98"), ("B", "w99")] {
      _ = save_page(team.ann, title, "\{\{W|x {lost}|{gained} {last}}}")
    }

    seen = previewed(team.bo, propose(team.ann, "W", `{{{2}}}`))
    shown_lost = json.encode([Text("(other)")] + numbered_words(10, 28))
    shown = "1 replaced {shown_lost} {json.encode(numbered_words(50, 69))}"
    expect groups_of(seen) == [shown, shown] and seen.int_at("groups.0.words_left_out") == 5
  })
}

test "a request shows its first 100 groups, and all 2,001 are listed and accepted in 11 calls" {
  set_time_limit(5m)
  with_server(() => {
    team = Team()
    Team { ann, bo, .. } = team
    team.publish("W", "\{\{#if:|{numbered_words(1, 2_000).join(" ")}}}" + `{{{1}}} end`)
    _ = tasks.map_index(2_000, 16, i => save_page(ann, "P{i}", "\{\{W|w{i + 1}}}"))
    _ = save_page(ann, "Last", "\{\{W|{numbered_words(10, 34).join(" ")}}}")
    request = propose(ann, "W", "end")
    seen = previewed(bo, request)
    expect seen.int_at("group_count") == 2_001 and seen.int_at("groups.size") == 100
    expect bo.get("{request}/groups?limit=100").json_at("items") == seen.json_at("groups")

    last = bo.get("{request}/pages/Last").text_at("group")
    var ids = List<Text>(), from = ""
    for _ in 0..11 {
      reply = bo.get("{request}/groups?limit=200&from={from}")
      GroupList { items, next } = json.decode<GroupList>(reply.body)
      if items.find_where(group => group.id == last) is some(at) {
        expect reply.json_at("items.{at}.lost") == json.encode(numbered_words(10, 29))
        expect reply.int_at("items.{at}.words_left_out") == 5
      }

      for reviewer in [bo, team.cy] {
        expect accept_groups(reviewer, request, items).status() == 200
      }

      ids.append(items.map(group => copy group.id))
      from = next else ""
    }

    expect from == "" and ids.size == 2_001 and ids.is_sorted() and Set.of(ids).size == 2_001
    expect ids.has(last) and ids.all(id => GroupId.parse(id)?.kind == some(Kind.removed))
    expect bo.get(request).text_at("blocked_by") == "waiting"

    // That's more acceptances than are dropped in one change.
    cy_id = bo.get(request).text_at("groups.0.acceptances.1.reviewer")
    expect set_role(team.admin, cy_id, "editor").status() == 204
    for _ in 0..11 {
      reply = bo.get("{request}/groups?limit=200&from={from}")
      GroupList { items, next } = json.decode<GroupList>(reply.body)
      expect reply.body.count(`"reviewer"`) == items.size and not reply.contains(cy_id)
      from = next else ""
    }
  })
}

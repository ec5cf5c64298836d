// Moving a page to a new title, and what that does to the requests that list it.
import random { Rng }
import tasks
import server/scenarios { TestClient, anonymous, wait }
import ../main { with_hour_wait, with_server }
import ./clients {
  accept_all, accept_groups, affected, approve, before_and_after_a_crash, decide, get_page,
  group_at, move_page, new_reviewer, page_text, previewed, propose, refusal, revert, save_page,
  set_role, sign_up, titles,
}
import ./team { Team }

with scenarios

// Ann saves Pariss, Rome and Blank. Returns an editor who has saved none of them.
fn Team.save_misspelled_page(self) -> TestClient {
  @publish("People", `{{{1}}} people`)
  pages = [
    ("Pariss", `Paris has {{People|2 million}}.`),
    ("Rome", "See [[Pariss]]."),
    ("Blank", ""),
  ]
  for (title, text) in pages { expect save_page(@ann, title, text).status() == 201 }
  sign_up("dee")
}

// Now and then swaps two of the titles P0 to P4, whether or not they have pages.
fn shuffle_titles(editor: TestClient, edit rng: Rng) {
  if rng.below(3) != 0 { return }
  (first, second) = ("P{rng.below(5)}", "P{rng.below(5)}")
  for (from, to) in [(first[..], "Spare"), (second[..], first[..]), ("Spare", second[..])] {
    _ = move_page(editor, from, to)
  }
}

test "a moved page keeps its text and revision, and its old title is free again" {
  with_server(() => {
    dee = Team().save_misspelled_page()
    (page, template) = (get_page("Pariss").body, dee.get("/templates/People").body)
    moved = move_page(dee, "Pariss", "Paris")
    expect (moved.status(), moved.body) == (200, `{"title":"Paris","revision":1}`)
    before_and_after_a_crash(() => {
      expect get_page("Paris").body == page.replace("Pariss", "Paris")
      expect page_text("Paris") == "Paris has 2 million people."
      expect refusal(get_page("Pariss")) == (404, "not_found")
      rome = get_page("Rome")
      expect rome.text_at("text") == "See [[Pariss]]." and rome.int_at("revision") == 2
    })

    var from = "Paris"
    for to in ["paris", "France/Île de Paris", "People", "Paris"] {
      reply = move_page(dee, from, to)
      expect reply.status() == 200
        and reply.text_at("title") == to
        and reply.int_at("revision") == 1
      expect get_page(from).status() == 404 and dee.get("/templates/People").body == template
      from = to
    }

    reused = save_page(dee, "Pariss", "A spelling.")
    expect reused.status() == 201 and reused.int_at("revision") == 4
    expect get_page("Paris").body == page.replace("Pariss", "Paris")
    saved = save_page(dee, "Paris", "Paris is large.")
    expect saved.status() == 200 and saved.int_at("revision") == 5
  })
}

test "a move is refused for a bad name, then a missing page, and then a title that's taken" {
  with_server(() => {
    dee = Team().save_misspelled_page()
    _ = move_page(dee, "Pariss", "Paris")
    stored = ["Paris", "Rome", "Blank"]
    pages = stored.map(title => get_page(title).body)
    for to in stored {
      expect refusal(move_page(dee, "Paris", to)) == (409, "title_taken")
    }

    for from in ["Pariss", "a#b"] {
      expect refusal(move_page(dee, from, "Rome")) == (404, "not_found")
    }

    for from in ["Paris", "Pariss"] {
      for to in ["a#b", "../Paris", "", "a".repeat(256)] {
        expect refusal(move_page(dee, from, to)) == (400, "bad_name")
      }
    }

    expect dee.post("/pages/Paris/move", `{}`).status() == 400
    expect move_page(anonymous(), "Paris", "City").status() == 401
    expect stored.map(title => get_page(title).body) == pages
  })
}

test "a page that has come to loop, or to be too large, can still be moved" {
  with_server(() => {
    team = Team()
    for text in [`{{L}}`, "x"] { team.publish("L", text) }
    _ = save_page(team.ann, "P", `{{L}}`)
    expect decide(team.bo, revert(team.admin, "L", 2, 1), "reject") == "rejected"
    team.save_too_large_page(`{{Big}}`.repeat(20))
    for (from, to, error) in [("P", "Q", "template_loop"), ("Page", "Large", "too_large")] {
      shown = get_page(from).json_at("expanded")
      expect move_page(team.ann, from, to).status() == 200
      expect get_page(to).json_at("expanded") == shown
      expect get_page(to).text_at("expanded.error") == error
    }
  })
}

test "when two pages are moved to one title at the same time, only one moves" {
  with_server(() => {
    editors = [sign_up("ann"), sign_up("bo")]
    cities = ["Paris", "Rome"]
    for city in cities { _ = save_page(editors[0], city, city) }
    replies =
      simulate(only: [], () => tasks.map_index(2, i => move_page(editors[i], cities[i], "City")))
    (won, lost) = if replies[0].status() == 200 { (0, 1) } else { (1, 0) }
    expect replies[won].status() == 200 and refusal(replies[lost]) == (409, "title_taken")
    expect page_text("City") == cities[won] and get_page(cities[won]).status() == 404
    expect page_text(cities[lost]) == cities[lost]
  })
}

test "a moved page is listed and previewed under its new title alone" {
  with_hour_wait(() => {
    team = Team()
    Team { ann, bo, .. } = team
    request = team.propose_town()
    team.both_accept(request)
    (small, page) = (group_at(bo.get(request), 0), bo.get("{request}/pages/D").body)
    wait(30m)
    expect move_page(ann, "D", "Dorf").status() == 200
    before_and_after_a_crash(() => {
      expect titles(bo, request, "") == ["A", "B", "C", "Dorf"]
      expect titles(bo, request, "group={small.id}") == ["Dorf"]
      expect titles(bo, request, "group={small.id}&since={small.version}") == ["Dorf"]
      expect bo.get("{request}/pages/Dorf").body == page
      expect bo.get("{request}/pages/D").status() == 404
    })

    // It's alone in its group, which still keeps its start.
    wait(30m)
    expect approve(bo, request) == "needs_review"
    team.both_accept(request)
    expect approve(bo, request) == "approved"
  })
}

test "a move sends just its page's group back for review, and that group's wait runs on" {
  with_hour_wait(() => {
    team = Team()
    Team { ann, bo, .. } = team
    team.publish("T", `{{{1}}} km {{{2|}}}`)
    for title in ["B", "C", "D"] { _ = save_page(ann, title, `{{T|5}}`) }
    _ = save_page(ann, "E", `{{T|5|6}}`)
    request = propose(ann, "T", `{{{1}}} mi`)
    team.both_accept(request)
    seen = bo.get(request)
    large = group_at(seen, 1)
    wait(30m)
    expect move_page(ann, "D", "A").int_at("revision") == 3
    before_and_after_a_crash(() => {
      now = bo.get(request)
      expect now.json_at("groups.0") == seen.json_at("groups.0")
      expect now.int_at("groups.1.pages") == 3 and now.text_at("groups.1.sample") == "A"
      expect now.int_at("groups.1.acceptances.size") == 0
      expect titles(bo, request, "group={large.id}&since={large.version}") == ["A"]
    })

    wait(10m)
    team.both_accept(request)
    expect bo.get(request).text_at("waits_until") == seen.text_at("waits_until")
  })
}

test "a move and a change of role alter an open request, but not a withdrawn one" {
  with_server(() => {
    team = Team()
    Team { admin, ann, bo, .. } = team
    team.publish("T", "a")
    _ = save_page(ann, "A", `{{T}}`)
    (withdrawn, open) = (propose(ann, "T", "b"), propose(ann, "T", "c"))
    for request in [withdrawn, open] { accept_all(bo, request) }
    expect decide(ann, withdrawn, "withdraw") == "withdrawn"
    record = ann.get(withdrawn)

    expect move_page(ann, "A", "B").status() == 200
    bo_id = record.text_at("groups.0.acceptances.0.reviewer")
    expect set_role(admin, bo_id, "editor").status() == 204
    expect ann.get(withdrawn).body == record.body
    expect ann.get("/requests?status=withdrawn").json_at("items") == "[{record.body}]"
    seen = ann.get(open)
    expect seen.text_at("groups.0.sample") == "B" and seen.int_at("groups.0.acceptances.size") == 0
  })
}

test "swapping two titles and swapping them back doesn't get a change accepted unseen" {
  with_server(() => {
    team = Team()
    Team { ann, bo, .. } = team
    team.publish("Fact", `{{{1}}}`)
    pages = [("A", `Area {{Fact|5|6}}`), ("B", `Dose {{Fact|5|500}} mg`), ("C", "Plain")]
    for (title, text) in pages { _ = save_page(ann, title, text) }
    request = propose(ann, "Fact", `{{{2}}}`)
    seen = group_at(previewed(bo, request), 0)
    for _ in 0..2 {
      for (from, to) in [("A", "X"), ("B", "A"), ("X", "B")] {
        expect move_page(ann, from, to).status() == 200
      }
    }

    refused = accept_groups(bo, request, [seen])
    expect refused.status() == 409 and refused.text_at("error") == "group_changed"
    expect titles(bo, request, "group={seen.id}&since={seen.version}") == ["A", "B"]

    accept_all(bo, request)
    accepted = bo.get(request)
    expect move_page(ann, "C", "D").status() == 200 and move_page(ann, "A", "B").status() == 409
    expect bo.get(request).body == accepted.body and not accepted.contains("blocked_by")
  })
}

test "whatever is moved meanwhile, a reviewer whose acceptance stands has read every change" {
  set_time_limit(5m)
  with_server(() => {
    (ann, bo) = (sign_up("ann"), new_reviewer("bo"))
    for (title, text) in [("P1", `1 {{Box}}`), ("P2", "Plain"), ("P3", `3 {{Box}}`)] {
      _ = save_page(ann, title, text)
    }

    request = propose(ann, "Box", "box")
    var rng = random.new(1), statuses = Set<Int>()
    for _ in 0..100 {
      seen = group_at(previewed(bo, request), 0)
      var shown = Set<Text>(), from = ""
      loop {
        shuffle_titles(ann, edit rng)
        list = bo.get("{request}/pages?group={seen.id}&limit=1&from={from}")
        if list.int_at("items.size") == 0 { break }
        shuffle_titles(ann, edit rng)
        page = bo.get("{request}/pages/{list.text_at("items.0.title")}")
        if page.status() == 200 { shown.add(page.text_at("after.text")) }
        if not list.contains(`"next"`) { break }
        from = list.text_at("next")
      }

      shuffle_titles(ann, edit rng)
      status = accept_groups(bo, request, [seen]).status()
      if status == 200 { expect shown.keys().sorted() == ["1 box", "3 box"] }
      statuses.add(status)
    }

    expect statuses.keys().sorted() == [200, 409]
  })
}

test "whatever fails, a moved page has just one title, and its request lists it under that" {
  set_time_limit(5m)
  with_server(() => {
    ann = sign_up("ann")
    _ = save_page(ann, "A", `{{Box}}`)
    request = propose(ann, "Box", "box")
    reply = simulate(() => move_page(ann, "A", "B"))
    [title] = ["A", "B"].filter(it => get_page(it).status() == 200)[..]
      else panic("the page is lost, or has both titles")
    if reply.end is :status(200) { expect title == "B" }
    expect affected(ann, request) == ["{title} replaced"]
  })
}

// These tests run the real server on a simulated network, disk and clock.
import json
import tasks
import server/access_test { Customer }
import server/request_search
import server/scenarios { TestClient, anonymous, kill, start, wait }
import ./scenes/clients {
  Seen, accept, accept_all, accept_groups, affected, approve, before_and_after_a_crash, decide,
  group_at, groups_of, log_in, move_page, new_reviewer, page_text, previewed, propose, refusal,
  revert, save_page, sign_up, titles, try_propose, try_revert,
}
import ./scenes/team { Team, town_groups }

with scenarios

const usual_settings: List<Str> = [
  "ADMIN_NAME=admin",
  "ADMIN_PASSWORD=admin password",
  "WIDE_PAGES=3",
]

pub fn with_server(scene: fn()) { scenarios.run(main, settings: usual_settings, scene) }

pub fn with_hour_wait(scene: fn()) {
  scenarios.run(main, settings: usual_settings + ["WAITING_PERIOD=1h"], scene)
}

pub fn with_older_data(saved: [(Str, [u8])], scene: fn()) {
  files = saved.map(((name, bytes)) => ("data/{name}", bytes))
  named = files.map(((name, bytes)) => (name[..], bytes))
  scenarios.run(main, settings: usual_settings, files: named, scene)
}

test "only a reviewer who isn't the author accepts, and only the version that they saw" {
  with_server(() => {
    Team { ann, bo, cy, .. } = Team()
    _ = save_page(ann, "A", `{{Box}}`)
    request = propose(bo, "Box", "box")
    seen = previewed(cy, request)
    expect accept(ann, seen, 0).status() == 403
    expect accept(bo, seen, 0).text_at("error") == "own_request"

    _ = save_page(ann, "B", `{{Box}}`)
    expect accept(cy, seen, 0).text_at("error") == "group_changed"
    expect not accept(cy, previewed(cy, request), 0).contains("blocked_by")
  })
}

test "an acceptance that races with a page's save never stands for that page" {
  with_hour_wait(() => {
    team = Team()
    request = team.propose_town()
    seen = previewed(team.bo, request)
    reviewers = [team.bo, team.cy]
    accepted = simulate(only: [], () => tasks.map_index(3, i => {
      if i == 2 {
        save_page(team.ann, "E", `{{Town|population=500|area=9}}`).status() == 201
      } else {
        accept_groups(reviewers[i], request, [group_at(seen, 0), group_at(seen, 1)]).status() == 200
      }
    }))

    now = previewed(team.bo, request)
    expect accepted[2] and now.int_at("groups.1.acceptances.size") == 0
    expect now.int_at("groups.0.acceptances.size") == accepted[..2].count(is_saved => is_saved)
  })
}

test "a reviewer accepts all of a list of groups or none, and gets the first one's error" {
  with_server(() => {
    Team { ann, bo, cy, .. } = Team()
    for (title, text) in [("A", `{{Box|a}}`), ("B", `{{Box}}`)] { _ = save_page(ann, title, text) }
    request = propose(cy, "Box", `{{{1|}}}`)
    seen = previewed(bo, request)
    (first, second) = (group_at(seen, 0), group_at(seen, 1))
    (stale, unknown) = (Seen { ..second, version: 99 }, Seen { ..first, id: "unknown" })
    expect refusal(accept_groups(bo, request, [first, stale, unknown])) == (409, "group_changed")
    expect refusal(accept_groups(bo, request, [first, unknown, stale])) == (404, "no_such_group")
    expect refusal(accept_groups(cy, request, [unknown])) == (403, "own_request")
    expect refusal(bo.post("{request}/accept", `{"kind":"added","version":1}`))
      == (404, "no_such_group")

    for size in [0, 201] {
      expect accept_groups(bo, request, List.filled(size, first)).status() == 400
    }

    mixed = json.object().put("groups", List.filled(1, first)).put("version", 1).finish()
    for body in [`{}`, `{"kind":"blanked"}`, `{"version":1}`, mixed[..]] {
      expect refusal(bo.post("{request}/accept", body)) == (400, "bad_request")
    }

    expect bo.get(request).body == seen.body
    accepted = accept_groups(bo, request, List.filled(199, first) + [second])
    expect accepted.int_at("groups.0.acceptances.size") == 1 and not accepted.contains("blocked_by")
  })
}

test "an approved edit reaches the pages, and is kept in the template's history" {
  with_server(() => {
    Team { ann, bo, .. } = Team()
    _ = save_page(ann, "A", `{{Box/Small}}`)
    request = propose(ann, "Box/Small", "box")
    expect approve(bo, request) == "needs_review"
    accept_all(bo, request)
    expect ann.post("{request}/approve", "").status() == 403
    expect approve(bo, request) == "approved"
    expect approve(bo, request) == "closed"

    expect page_text("A") == "box"
    expect ann.get("{request}/text").body == `{"after":"box"}`
    expect anonymous().get("/templates/Box%2FSmall").text_at("text") == "box"
    expect request.ends_with(ann.get("/templates/Box%2FSmall/history").text_at("items.0.request"))
    expect try_propose(ann, "Box/Small", "box").text_at("error") == "no_change"
  })
}

test "of two edits that make a loop together, the second can't be approved" {
  with_server(() => {
    Team { ann, bo, .. } = Team()
    _ = save_page(ann, "Page", `{{A}}`)
    (first, second) = (propose(ann, "A", `{{B}}`), propose(ann, "B", `{{A}}`))
    for request in [first, second] { accept_all(bo, request) }
    expect approve(bo, first) == "approved"
    expect approve(bo, second) == "template_loop"
    expect affected(bo, second) == ["Page new_loop"]
    expect bo.get("{second}/pages/Page").text_at("after.loops.0") == "A > B > A"
  })
}

test "a loop that no page reaches may be approved, but no page may then reach it" {
  with_server(() => {
    team = Team()
    _ = save_page(team.ann, "Page", `{{A}}`)
    team.publish("A", `a{{#if:{{{1|}}}|{{A}}}}`)
    expect save_page(team.ann, "Page", `{{A|go}}`).text_at("error") == "template_loop"
    expect page_text("Page") == "a"
  })
}

test "another edit sends just the groups that it alters back for review" {
  with_server(() => {
    team = Team()
    Team { ann, bo, .. } = team
    team.publish("Unit", "km")
    team.publish("Box", `{{{old}}}`)
    _ = save_page(ann, "Grows", `{{Box|old=5|new=5 {{Unit}}}}`)
    _ = save_page(ann, "Shrinks", "Intro\n" + `{{Box|old=a b|new=a}}`)
    request = propose(ann, "Box", `{{{new}}}`)
    accept_all(bo, request)

    _ = save_page(ann, "Shrinks", "Preface\n" + `{{Box|old=a b|new=a}}`)
    team.publish("Unit", "mi")
    expect approve(bo, request) == "needs_review"
    expect affected(bo, request) == ["Grows added", "Shrinks removed"]
    seen = bo.get(request)
    expect seen.int_at("groups.0.acceptances.size") == 0
    expect seen.int_at("groups.1.acceptances.size") == 1

    _ = accept(bo, seen, 0)
    expect approve(bo, request) == "approved"
    expect page_text("Grows") == "5 mi"
  })
}

test "a request is previewed again after each edit that a page may meet along with it" {
  with_server(() => {
    team = Team()
    Team { admin, ann, bo, .. } = team
    for (template, text) in [("T", "a"), ("U", "u"), ("H", "h"), ("W", "w")] {
      team.publish(template, text)
    }

    for (title, text) in [("P", `{{T}} {{U}}`), ("Q", `{{W}}`)] { _ = save_page(ann, title, text) }
    request = propose(ann, "T", `b {{H}}`)
    for step, (template, text) in [("U", "v"), ("H", "i"), ("W", `{{T}}`), ("W", "w")] {
      accept_all(bo, request)
      if step == 3 { _ = revert(admin, template, 2, 1) } else { team.publish(template, text) }
      seen = previewed(bo, request)
      expect seen.int_at("group_count") == 1 and seen.int_at("groups.0.acceptances.size") == 0
      expect titles(bo, request, "").join(" ") == if step == 2 { "P Q" } else { "P" }
    }
  })
}

test "an edit that moves a request's change to another line sends its group back for review" {
  with_server(() => {
    team = Team()
    Team { ann, bo, .. } = team
    team.publish("Who", "Alice")
    team.publish("Status", "living")
    _ = save_page(
      ann,
      "Family",
      ["Alice", `{{Status|Alice}}`, "Bob", `{{Status|Bob}}`, ""].join("\n"),
    )
    request = propose(ann, "Status", `{{#ifeq:{{{1}}}|{{Who}}|dead|living}}`)
    expect bo.get("{request}/pages/Family").text_at("after.text") == "Alice\ndead\nBob\nliving\n"
    accept_all(bo, request)

    // This affects no page yet, so its own review shows nothing.
    team.publish("Who", "Bob")
    expect approve(bo, request) == "needs_review"
  })
}

test "writing below a page's last line leaves the review standing, but writing on it doesn't" {
  with_server(() => {
    team = Team()
    Team { ann, bo, .. } = team
    team.publish("N", "a")
    page = "Intro\n" + `{{N}}`
    _ = save_page(ann, "Q", page)
    expect affected(bo, propose(ann, "N", "a\n")) == ["Q spacing"]

    request = propose(ann, "N", "b")
    accept_all(bo, request)
    accepted = bo.get(request).json_at("groups")
    for text in [page + "\nMore.", page] {
      _ = save_page(ann, "Q", text)
      expect previewed(bo, request).json_at("groups") == accepted
    }

    _ = save_page(ann, "Q", page + "!")
    expect previewed(bo, request).text_at("blocked_by") == "needs_review"
  })
}

test "a reviewer rejects a request, or its author withdraws it, and that's final" {
  with_server(() => {
    Team { ann, bo, .. } = Team()
    _ = save_page(ann, "A", `{{Box}}`)
    (first, second) = (propose(ann, "Box", "one"), propose(ann, "Box", "two"))
    for request in [first, second] { accept_all(bo, request) }
    expect decide(bo, first, "withdraw") == "not_author"
    expect decide(ann, first, "withdraw") == "withdrawn"
    expect decide(bo, second, "reject") == "rejected"

    _ = save_page(ann, "B", `{{Box}}`)
    for request in [first, second] { expect approve(bo, request) == "closed" }
    expect ann.get("{first}/pages").text_at("error") == "closed"
    expect ann.get("/requests").int_at("items.size") == 0
    expect ann.get("/requests?status=rejected").int_at("items.0.affected_pages") == 1
    expect ann.get("/templates/Box").status() == 404
  })
}

test "an administrator reverts a wide edit at once, and two others review that afterward" {
  with_server(() => {
    team = Team()
    Team { admin, ann, bo, cy } = team
    for text in ["good", "bad"] { team.publish("Box", text) }
    for title in ["A", "B", "C"] { _ = save_page(ann, title, `{{Box}}`) }
    expect try_revert(bo, "Box", 2, 1).status() == 403
    expect try_revert(admin, "Box", 1, 0).text_at("error") == "not_latest"
    for to in [-1, 2, 3] { expect try_revert(admin, "Box", 2, to).status() == 400 }

    review = revert(admin, "Box", 2, 1)
    expect page_text("A") == "good"
    expect affected(bo, review) == ["A replaced", "B replaced", "C replaced"]
    expect decide(admin, review, "withdraw") == "is_revert"
    for action in ["approve", "reject"] { expect decide(admin, review, action) == "own_request" }
    accept_all(bo, review)
    expect approve(bo, review) == "needs_review"

    // Approving the revert later doesn't undo what was published in the meantime.
    team.publish("Box", "better")
    expect bo.get("{review}/text").body == `{"before":"bad","after":"good"}`
    accept_all(cy, review)
    expect approve(bo, review) == "approved"
    expect page_text("A") == "better"
  })
}

test "reverting a template's creation removes it, and alters the previews of open requests" {
  with_server(() => {
    team = Team()
    team.publish("Box", "box")
    _ = save_page(team.ann, "A", `{{Box}}`)
    request = propose(team.ann, "Box", "big box")
    accept_all(team.bo, request)

    review = revert(team.admin, "Box", 1, 0)
    expect approve(team.bo, request) == "outdated"
    expect team.bo.get(request).int_at("groups.0.acceptances.size") == 0
    expect decide(team.bo, review, "reject") == "rejected"
    expect anonymous().get("/templates/Box").status() == 404
    expect page_text("A") == "[[Template:Box]]"
  })
}

test "a page that would loop doesn't stop a revert, but its review can't be approved" {
  with_server(() => {
    team = Team()
    for text in [`{{#if:{{{1|}}}|{{Box}}}}`, "bad"] { team.publish("Box", text) }
    _ = save_page(team.ann, "Trap", `{{Box|go}}`)
    review = revert(team.admin, "Box", 2, 1)
    expect anonymous().get("/pages/Trap").text_at("expanded.error") == "template_loop"
    expect approve(team.bo, review) == "template_loop"

    _ = save_page(team.ann, "Trap", "")
    expect approve(team.bo, review) == "approved"
  })
}

test "a page that's too large both ways doesn't hide a new loop" {
  bulk = `{{Big}}`.repeat(20)
  text = each(`{{T}}` + bulk, bulk + `{{T}}`)
  with_server(() => {
    team = Team()
    Team { admin, ann, bo, .. } = team
    team.save_too_large_page(text)
    request = propose(ann, "T", `{{T}}`)
    expect approve(bo, request) == "template_loop"

    // The page shows the same error both ways, so it has a group but isn't affected.
    seen = previewed(bo, request)
    expect seen.text_at("groups.0.kind") == "possible_loop" and seen.int_at("affected_pages") == 0
    expect affected(bo, request) == []
    expect bo.get("{request}/pages?kind=possible_loop").text_at("items.0.title") == "Page"
    expect titles(bo, request, "group={group_at(seen, 0).id}") == ["Page"]
    expect bo.get("{request}/pages/Page").text_at("kind") == "possible_loop"
    expect accept(bo, seen, 0).text_at("error") == "template_loop"

    _ = revert(admin, "Big", 3, 2)
    expect affected(bo, request) == ["Page new_loop"]
    expect page_text("Page").contains("t")
  })
}

test "a page that's too large both ways doesn't hold up an edit that can't make it loop" {
  with_server(() => {
    team = Team()
    team.save_too_large_page(`{{T}}` + `{{Big}}`.repeat(20))
    request = propose(team.ann, "T", `{{Big}}{{Other}}`)
    expect previewed(team.bo, request).int_at("groups.size") == 0
    expect approve(team.bo, request) == "approved"
  })
}

test "when two halves of a loop are approved at the same time, only one lands" {
  with_server(() => {
    Team { ann, bo, .. } = Team()
    _ = save_page(ann, "Page", `{{A}}`)
    halves = [propose(ann, "A", `{{B}}`), propose(ann, "B", `{{A}}`)]
    for half in halves { accept_all(bo, half) }
    outcomes = simulate(only: [], () => tasks.map_index(2, i => approve(bo, halves[i])))
    expect outcomes.sorted() == ["approved", "template_loop"]
  })
}

test "an approval that races with a page that it would make loop doesn't leave a loop" {
  with_server(() => {
    Team { ann, bo, .. } = Team()
    request = propose(ann, "A", `{{A}}`)
    succeeded = simulate(only: [], () => tasks.map_index(2, i => {
      if i == 0 {
        approve(bo, request) == "approved"
      } else {
        save_page(ann, "Page", `{{A}}`).status() == 201
      }
    }))

    expect succeeded[0] != succeeded[1]
  })
}

test "a preview of many steps isn't shown or approved until it has reached the last page" {
  with_server(() => {
    Team { ann, bo, .. } = Team()
    for i in 0..12 {
      _ = save_page(ann, "Long {i}", "a".repeat(190_000) + `{{#if:|{{Box}}}}`)
    }

    _ = save_page(ann, "Last", `{{Box}}`)
    request = propose(ann, "Box", `{{Box}}`)
    expect approve(bo, request) == "preview_pending"
    expect bo.get("{request}/pages").text_at("error") == "preview_pending"

    kill()
    start([])
    expect affected(bo, request) == ["Last new_loop"]
  })
}

// Comparing one page that shows this takes a whole step.
const step_long_text = "\n".repeat(52_000)

test "a request that's rejected in the middle of its preview says that its record is provisional" {
  with_server(() => {
    Team { ann, bo, .. } = Team()
    for i in 0..40 { _ = save_page(ann, "Page {i}", `{{Box}}`) }
    cut_short = propose(ann, "Box", step_long_text)
    rejected = bo.post("{cut_short}/reject", "")
    expect rejected.int_at("affected_pages") < 40 and rejected.json_at("provisional") == "true"

    whole = propose(ann, "Box", step_long_text)
    expect bo.get(whole).contains("preview_pending") and not bo.get(whole).contains("provisional")
    _ = previewed(ann, whole)
    expect decide(ann, whole, "withdraw") == "withdrawn"

    before_and_after_a_crash(() => {
      expect bo.get(cut_short).body == rejected.body
      expect bo.get("/requests?status=rejected").json_at("items.0.provisional") == "true"
      expect bo.get(whole).int_at("affected_pages") == 40
      expect not bo.get(whole).contains("provisional")
    })
  })
}

type Author = Int where 0 <= it < 3
type Authors = List<Author> where it.size <= 20

// How many pages each author's previews have compared, or none once one of them isn't waiting.
fn pages_compared(client: TestClient, authors: [Text]) -> List<Int>? {
  list = client.get("/requests")
  var pages = List.filled(authors.size, 0), waiting = Set<Int>()
  for i in 0..list.int_at("items.size") {
    author = authors.find(list.text_at("items.{i}.author")) else panic("nobody else proposes")
    pages[author] += list.int_at("items.{i}.affected_pages")
    if list.text_at("items.{i}.blocked_by") == "preview_pending" { waiting.add(author) }
  }

  if waiting.size == authors.size { pages } else { none }
}

test "waiting authors get equal shares, however many requests each makes" (more: Authors) {
  set_time_limit(5m)
  with_server(() => {
    members = ["ann", "bo", "cy"].map(name => sign_up(name))
    for i in 0..40 { _ = save_page(members[0], "Page {i}", `{{Box}}`) }

    scenarios.set_disk_fault(:slow(5ms))  // Otherwise a step would take next to no time.
    authors = members.map(member => try_propose(member, "Box", step_long_text).text_at("author"))
    first = pages_compared(members[0], authors) else panic("the previews have only begun")
    _ = tasks.map_index(more.size, i => propose(members[more[i]], "Box", step_long_text))

    var most = 0
    while pages_compared(members[0], authors) is some(pages) {
      shares = List.filled_by(3, author => pages[author] - first[author]).sorted()
      expect shares[2] - shares[0] <= 2
      most = shares[2]
      wait(20ms)
    }

    expect most >= 20
    expect scenarios.becomes_true(5m, () => not members[0].get("/requests").contains("pending"))
  })
}

test "a preview goes on once a clock that was set back is put right" {
  with_server(() => {
    ann = sign_up("ann")
    for i in 0..40 { _ = save_page(ann, "Page {i}", `{{Box}}`) }
    request = propose(ann, "Box", step_long_text)
    scenarios.move_clock(0s - 5h)
    wait(1s)
    scenarios.move_clock(5h)
    expect previewed(ann, request).int_at("affected_pages") == 40
  })
}

test "whatever fails, a revert is saved once, along with a review whose preview is finished" {
  set_time_limit(5m)
  with_server(() => {
    team = Team()
    team.publish("Box", "bad")
    _ = save_page(team.ann, "A", `{{Box}}`)
    admin = team.admin.with_header("idempotency-key", "undo")
    reply = simulate(() => {
      sent = try_revert(admin, "Box", 1, 0)
      wait(1s)
      sent
    })

    is_reverted = page_text("A") != "bad"
    if reply.end is :status(201) { expect is_reverted }
    expect team.bo.get("/requests").int_at("items.size") == if is_reverted { 1 } else { 0 }
    expect affected(team.bo, revert(admin, "Box", 1, 0)) == ["A unresolved"]
    expect team.bo.get("/templates/Box/history").int_at("items.size") == 2
  })
}

test "a new loop is listed before a page that's too large, and each blocks approval in turn" {
  with_server(() => {
    team = Team()
    Team { ann, bo, .. } = team
    team.publish("T", "t")
    pages = [("A", `{{T|big}}`.repeat(20)), ("B", Text(`{{T|loop}}`)), ("C", Text(`{{T}}`))]
    for (title, text) in pages { _ = save_page(ann, title, text) }
    big = `{{#ifeq:{{{1|}}}|big|` + "x".repeat(150_000) + "}}"
    request = propose(ann, "T", big + `{{#ifeq:{{{1|}}}|loop|{{T}}}}`)
    seen = previewed(bo, request)
    expect seen.int_at("group_count") == 3 and seen.text_at("blocked_by") == "template_loop"
    for at, (kind, title) in [("new_loop", "B"), ("too_large", "A"), ("blanked", "C")] {
      expect seen.text_at("groups.{at}.kind") == kind
      expect titles(bo, request, "group={group_at(seen, at).id}") == [title]
    }

    _ = save_page(ann, "B", "")
    mended = previewed(bo, request)
    expect mended.text_at("blocked_by") == "too_large"
    expect refusal(accept_groups(bo, request, [group_at(mended, 0)])) == (409, "too_large")
    expect refusal(bo.post("{request}/approve", "")) == (409, "too_large")
  })
}

test "a removed template's history is listed a page at a time, newest first" {
  with_server(() => {
    team = Team()
    for text in ["one", "two"] { team.publish("T", text) }
    _ = revert(team.admin, "T", 2, 0)
    expect anonymous().get("/templates/T").status() == 404

    first = anonymous().get("/templates/T/history?limit=2")
    expect first.int_at("items.size") == 2
    expect first.int_at("items.0.revision") == 3 and not first.json_at("items.0").contains(`"text"`)
    expect first.int_at("items.1.revision") == 2 and first.text_at("items.1.text") == "two"
    rest = anonymous().get("/templates/T/history?limit=2&from={first.text_at("next")}")
    expect rest.int_at("items.size") == 1 and rest.int_at("items.0.revision") == 1
    expect not rest.contains(`"next"`)
    for (limit, status) in [(0, 400), (200, 200), (201, 400)] {
      expect anonymous().get("/templates/T/history?limit={limit}").status() == status
    }
  })
}

// The last release without patterns wrote this. It has pages A to D and an approved request that
// made Town. Bo and Cy have accepted the one group of an open request to change Town.
const older_data = embed "older_data/"

test "an older release's open request is regrouped, and its decided one keeps its groups" {
  with_older_data(older_data, () => {
    dee = new_reviewer("dee")
    open = "/requests/{dee.get("/requests").text_at("items.0.id")}"
    before_and_after_a_crash(() => {
      regrouped = previewed(dee, open)
      expect regrouped.int_at("affected_pages") == 4
      expect regrouped.text_at("blocked_by") == "needs_review"
      expect not regrouped.contains(`"reviewer"`) and regrouped.int_at("groups.0.version") > 4
      expect groups_of(regrouped) == town_groups

      decided = dee.get("/requests/{dee.get("/requests?status=approved").text_at("items.0.id")}")
      expect decided.int_at("affected_pages") == 4 and decided.int_at("reviewers_needed") == 2
      expect decided.text_at("waits_until") == "2027-01-08T17:31:06.933Z"
      expect groups_of(decided) == ["4 replaced [] []"] and not decided.contains("sample")
      expect dee.get("/requests/{decided.text_at("id")}/groups").json_at("items")
        == decided.json_at("groups")
      expect decided.int_at("groups.0.acceptances.size") == 2
    })

    for reviewer in [dee, new_reviewer("eve")] { accept_all(reviewer, open) }
    wait(1s)
    expect approve(dee, open) == "approved"
  })
}

// The last release that cut links in two wrote this. Bo has accepted a request for Link, whose page
// Linked passes it a link, and one for Box, whose page has none.
const older_links = embed "older_links/"

test "an older release's links are read whole, and just the groups that this alters are cleared" {
  with_older_data(older_links, () => {
    dee = new_reviewer("dee")
    [link, box] = [0, 1].map(i => "/requests/{dee.get("/requests").text_at("items.{i}.id")}")[..]
      else panic("there are two")
    expect page_text("Linked") == "See [[Paris|the capital]]."
    expect previewed(dee, link).text_at("blocked_by") == "needs_review"
    expect dee.get("{link}/pages/Linked").text_at("after.text") == "Visit [[Paris|the capital]]."
    expect previewed(dee, box).int_at("groups.0.acceptances.size") == 1
    expect approve(dee, box) == "approved"
  })
}

// Passes through every kind of request, for the next two tests to copy and vary.
fn set_up_member(name: Str) -> Customer {
  (admin, editor, reviewer) = (log_in("admin"), sign_up(name), new_reviewer("{name}-reviewer"))
  _ = save_page(editor, name, "\{\{{name}}}")
  first = propose(editor, name, "{name} one")
  accept_all(reviewer, first)
  _ = approve(reviewer, first)
  _ = revert(admin, name, 1, 0)
  _ = revert(admin, name, 2, 1)
  _ = decide(reviewer, propose(editor, name, "\{\{{name}}}"), "reject")
  _ = decide(editor, propose(editor, name, "{name} two"), "withdraw")
  open = propose(editor, name, "{name} three")
  accept_all(reviewer, open)
  _ = move_page(editor, name, "{name} moved")
  _ = move_page(editor, "{name} moved", name)
  _ = editor.get("{open}/pages/{name}")
  _ = titles(editor, open, "group={group_at(editor.get(open), 0).id}&since=0")
  Customer {
    people: [reviewer, editor],
    staff: [admin],
    staff_only: ["/members/:id/role", "/templates/:name*/revert"],
    refused: [
      (editor, "/requests/:id/accept"),
      (editor, "/requests/:id/approve"),
      (editor, "/requests/:id/reject"),
    ],
  }
}

test "each route refuses the roles that may not use it" {
  set_time_limit(5m)

  // All members share one encyclopedia, and its pages and templates are public.
  access_test.run(with_server, set_up_member, [
    :shared("/*"),
    :shared_reply("GET /pages/:title*"),
    :shared_reply("GET /templates/*"),
  ])
}

test "no sequence of requests breaks a rule or gets a 500" (seed: request_search.Seed) {
  set_time_limit(5m)
  request_search.run(with_server, seed, set_up_member)
}

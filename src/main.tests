// These tests run the real server on a simulated network, disk and clock.
import tasks
import server/access_test { Customer }
import server/request_search
import server/scenarios { TestClient, anonymous, kill, start, wait }
import ./scenes/clients {
  accept_all, affected, approve, before_and_after_a_crash, decide, group_at, groups_of, log_in,
  move_page, new_reviewer, page_text, previewed, propose, revert, save_page, sign_up, titles,
  try_propose, try_revert,
}
import ./scenes/team { Team, town_groups }

with scenarios

const usual_settings: List<Str> = [
  "ADMIN_NAME=admin",
  "ADMIN_PASSWORD=admin password",
  "WIDE_PAGES=3",
]

pub fn with_server(scene: fn()) { scenarios.run(main, settings: usual_settings, scene) }

pub fn with_hour_wait(scene: fn()) {
  scenarios.run(main, settings: usual_settings + ["WAITING_PERIOD=1h"], scene)
}

pub fn with_older_data(saved: [(Str, [u8])], scene: fn()) {
  files = saved.map(((name, bytes)) => ("data/{name}", bytes))
  named = files.map(((name, bytes)) => (name[..], bytes))
  scenarios.run(main, settings: usual_settings, files: named, scene)
}

test "an administrator reverts a wide edit at once, and two others review that afterward" {
  with_server(() => {
    team = Team()
    Team { admin, ann, bo, cy } = team
    for text in ["good", "bad"] { team.publish("Box", text) }
    for title in ["A", "B", "C"] { _ = save_page(ann, title, `{{Box}}`) }
    expect try_revert(bo, "Box", 2, 1).status() == 403
    expect try_revert(admin, "Box", 1, 0).text_at("error") == "not_latest"
    for to in [-1, 2, 3] { expect try_revert(admin, "Box", 2, to).status() == 400 }

    review = revert(admin, "Box", 2, 1)
    expect page_text("A") == "good"
    expect affected(bo, review) == ["A replaced", "B replaced", "C replaced"]
    expect decide(admin, review, "withdraw") == "is_revert"
    for action in ["approve", "reject"] { expect decide(admin, review, action) == "own_request" }
    accept_all(bo, review)
    expect approve(bo, review) == "needs_review"

    // Approving the revert later doesn't undo what was published in the meantime.
    team.publish("Box", "better")
    expect bo.get("{review}/text").body == `{"before":"bad","after":"good"}`
    accept_all(cy, review)
    expect approve(bo, review) == "approved"
    expect page_text("A") == "better"
  })
}

test "reverting a template's creation removes it, and alters the previews of open requests" {
  with_server(() => {
    team = Team()
    team.publish("Box", "box")
    _ = save_page(team.ann, "A", `{{Box}}`)
    request = propose(team.ann, "Box", "big box")
    accept_all(team.bo, request)

    review = revert(team.admin, "Box", 1, 0)
    expect approve(team.bo, request) == "outdated"
    expect team.bo.get(request).int_at("groups.0.acceptances.size") == 0
    expect decide(team.bo, review, "reject") == "rejected"
    expect anonymous().get("/templates/Box").status() == 404
    expect page_text("A") == "[[Template:Box]]"
  })
}

test "a page that would loop doesn't stop a revert, but its review can't be approved" {
  with_server(() => {
    team = Team()
    for text in [`{{#if:{{{1|}}}|{{Box}}}}`, "bad"] { team.publish("Box", text) }
    _ = save_page(team.ann, "Trap", `{{Box|go}}`)
    review = revert(team.admin, "Box", 2, 1)
    expect anonymous().get("/pages/Trap").text_at("expanded.error") == "template_loop"
    expect approve(team.bo, review) == "template_loop"

    _ = save_page(team.ann, "Trap", "")
    expect approve(team.bo, review) == "approved"
  })
}

test "a preview of many steps isn't shown or approved until it has reached the last page" {
  with_server(() => {
    Team { ann, bo, .. } = Team()
    for i in 0..12 {
      _ = save_page(ann, "Long {i}", "a".repeat(190_000) + `{{#if:|{{Box}}}}`)
    }

    _ = save_page(ann, "Last", `{{Box}}`)
    request = propose(ann, "Box", `{{Box}}`)
    expect approve(bo, request) == "preview_pending"
    expect bo.get("{request}/pages").text_at("error") == "preview_pending"

    kill()
    start([])
    expect affected(bo, request) == ["Last new_loop"]
  })
}

// Comparing one page that shows this takes a whole step.
const step_long_text = "\n".repeat(52_000)

test "a request that's rejected in the middle of its preview says that its record is provisional" {
  with_server(() => {
    Team { ann, bo, .. } = Team()
    for i in 0..40 { _ = save_page(ann, "Page {i}", `{{Box}}`) }
    cut_short = propose(ann, "Box", step_long_text)
    rejected = bo.post("{cut_short}/reject", "")
    expect rejected.int_at("affected_pages") < 40 and rejected.json_at("provisional") == "true"

    whole = propose(ann, "Box", step_long_text)
    expect bo.get(whole).contains("preview_pending") and not bo.get(whole).contains("provisional")
    _ = previewed(ann, whole)
    expect decide(ann, whole, "withdraw") == "withdrawn"

    before_and_after_a_crash(() => {
      expect bo.get(cut_short).body == rejected.body
      expect bo.get("/requests?status=rejected").json_at("items.0.provisional") == "true"
      expect bo.get(whole).int_at("affected_pages") == 40
      expect not bo.get(whole).contains("provisional")
    })
  })
}

type Author = Int where 0 <= it < 3
type Authors = List<Author> where it.size <= 20

// How many pages each author's previews have compared, or none once one of them isn't waiting.
fn pages_compared(client: TestClient, authors: [Text]) -> List<Int>? {
  list = client.get("/requests")
  var pages = List.filled(authors.size, 0), waiting = Set<Int>()
  for i in 0..list.int_at("items.size") {
    author = authors.find(list.text_at("items.{i}.author")) else panic("nobody else proposes")
    pages[author] += list.int_at("items.{i}.affected_pages")
    if list.text_at("items.{i}.blocked_by") == "preview_pending" { waiting.add(author) }
  }

  if waiting.size == authors.size { pages } else { none }
}

test "waiting authors get equal shares, however many requests each makes" (more: Authors) {
  set_time_limit(5m)
  with_server(() => {
    members = ["ann", "bo", "cy"].map(name => sign_up(name))
    for i in 0..40 { _ = save_page(members[0], "Page {i}", `{{Box}}`) }

    scenarios.set_disk_fault(:slow(5ms))  // Otherwise a step would take next to no time.
    authors = members.map(member => try_propose(member, "Box", step_long_text).text_at("author"))
    first = pages_compared(members[0], authors) else panic("the previews have only begun")
    _ = tasks.map_index(more.size, i => propose(members[more[i]], "Box", step_long_text))

    var most = 0
    while pages_compared(members[0], authors) is some(pages) {
      shares = List.filled_by(3, author => pages[author] - first[author]).sorted()
      expect shares[2] - shares[0] <= 2
      most = shares[2]
      wait(20ms)
    }

    expect most >= 20
    expect scenarios.becomes_true(5m, () => not members[0].get("/requests").contains("pending"))
  })
}

test "a preview goes on once a clock that was set back is put right" {
  with_server(() => {
    ann = sign_up("ann")
    for i in 0..40 { _ = save_page(ann, "Page {i}", `{{Box}}`) }
    request = propose(ann, "Box", step_long_text)
    scenarios.move_clock(0s - 5h)
    wait(1s)
    scenarios.move_clock(5h)
    expect previewed(ann, request).int_at("affected_pages") == 40
  })
}

test "whatever fails, a revert is saved once, along with a review whose preview is finished" {
  set_time_limit(5m)
  with_server(() => {
    team = Team()
    team.publish("Box", "bad")
    _ = save_page(team.ann, "A", `{{Box}}`)
    admin = team.admin.with_header("idempotency-key", "undo")
    reply = simulate(() => {
      sent = try_revert(admin, "Box", 1, 0)
      wait(1s)
      sent
    })

    is_reverted = page_text("A") != "bad"
    if reply.end is :status(201) { expect is_reverted }
    expect team.bo.get("/requests").int_at("items.size") == if is_reverted { 1 } else { 0 }
    expect affected(team.bo, revert(admin, "Box", 1, 0)) == ["A unresolved"]
    expect team.bo.get("/templates/Box/history").int_at("items.size") == 2
  })
}

test "a removed template's history is listed a page at a time, newest first" {
  with_server(() => {
    team = Team()
    for text in ["one", "two"] { team.publish("T", text) }
    _ = revert(team.admin, "T", 2, 0)
    expect anonymous().get("/templates/T").status() == 404

    first = anonymous().get("/templates/T/history?limit=2")
    expect first.int_at("items.size") == 2
    expect first.int_at("items.0.revision") == 3 and not first.json_at("items.0").contains(`"text"`)
    expect first.int_at("items.1.revision") == 2 and first.text_at("items.1.text") == "two"
    rest = anonymous().get("/templates/T/history?limit=2&from={first.text_at("next")}")
    expect rest.int_at("items.size") == 1 and rest.int_at("items.0.revision") == 1
    expect not rest.contains(`"next"`)
    for (limit, status) in [(0, 400), (200, 200), (201, 400)] {
      expect anonymous().get("/templates/T/history?limit={limit}").status() == status
    }
  })
}

// The last release without patterns wrote this. It has pages A to D and an approved request that
// made Town. Bo and Cy have accepted the one group of an open request to change Town.
const older_data = embed "older_data/"

test "an older release's open request is regrouped, and its decided one keeps its groups" {
  with_older_data(older_data, () => {
    dee = new_reviewer("dee")
    open = "/requests/{dee.get("/requests").text_at("items.0.id")}"
    before_and_after_a_crash(() => {
      regrouped = previewed(dee, open)
      expect regrouped.int_at("affected_pages") == 4
      expect regrouped.text_at("blocked_by") == "needs_review"
      expect not regrouped.contains(`"reviewer"`) and regrouped.int_at("groups.0.version") > 4
      expect groups_of(regrouped) == town_groups

      decided = dee.get("/requests/{dee.get("/requests?status=approved").text_at("items.0.id")}")
      expect decided.int_at("affected_pages") == 4 and decided.int_at("reviewers_needed") == 2
      expect decided.text_at("waits_until") == "2027-01-08T17:31:06.933Z"
      expect groups_of(decided) == ["4 replaced [] []"] and not decided.contains("sample")
      expect dee.get("/requests/{decided.text_at("id")}/groups").json_at("items")
        == decided.json_at("groups")
      expect decided.int_at("groups.0.acceptances.size") == 2
    })

    for reviewer in [dee, new_reviewer("eve")] { accept_all(reviewer, open) }
    wait(1s)
    expect approve(dee, open) == "approved"
  })
}

// The last release that cut links in two wrote this. Bo has accepted a request for Link, whose page
// Linked passes it a link, and one for Box, whose page has none.
const older_links = embed "older_links/"

test "an older release's links are read whole, and just the groups that this alters are cleared" {
  with_older_data(older_links, () => {
    dee = new_reviewer("dee")
    [link, box] = [0, 1].map(i => "/requests/{dee.get("/requests").text_at("items.{i}.id")}")[..]
      else panic("there are two")
    expect page_text("Linked") == "See [[Paris|the capital]]."
    expect previewed(dee, link).text_at("blocked_by") == "needs_review"
    expect dee.get("{link}/pages/Linked").text_at("after.text") == "Visit [[Paris|the capital]]."
    expect previewed(dee, box).int_at("groups.0.acceptances.size") == 1
    expect approve(dee, box) == "approved"
  })
}

// Passes through every kind of request, for the next two tests to copy and vary.
fn set_up_member(name: Str) -> Customer {
  (admin, editor, reviewer) = (log_in("admin"), sign_up(name), new_reviewer("{name}-reviewer"))
  _ = save_page(editor, name, "\{\{{name}}}")
  first = propose(editor, name, "{name} one")
  accept_all(reviewer, first)
  _ = approve(reviewer, first)
  _ = revert(admin, name, 1, 0)
  _ = revert(admin, name, 2, 1)
  _ = decide(reviewer, propose(editor, name, "\{\{{name}}}"), "reject")
  _ = decide(editor, propose(editor, name, "{name} two"), "withdraw")
  open = propose(editor, name, "{name} three")
  accept_all(reviewer, open)
  _ = move_page(editor, name, "{name} moved")
  _ = move_page(editor, "{name} moved", name)
  _ = editor.get("{open}/pages/{name}")
  _ = titles(editor, open, "group={group_at(editor.get(open), 0).id}&since=0")
  Customer {
    people: [reviewer, editor],
    staff: [admin],
    staff_only: ["/members/:id/role", "/templates/:name*/revert"],
    refused: [
      (editor, "/requests/:id/accept"),
      (editor, "/requests/:id/approve"),
      (editor, "/requests/:id/reject"),
    ],
  }
}

test "each route refuses the roles that may not use it" {
  set_time_limit(5m)

  // All members share one encyclopedia, and its pages and templates are public.
  access_test.run(with_server, set_up_member, [
    :shared("/*"),
    :shared_reply("GET /pages/:title*"),
    :shared_reply("GET /templates/*"),
  ])
}

test "no sequence of requests breaks a rule or gets a 500" (seed: request_search.Seed) {
  set_time_limit(5m)
  request_search.run(with_server, seed, set_up_member)
}

// Reverting a template, and the review that follows.
import server/scenarios { anonymous, wait }
import ../main { with_server }
import ./clients {
  accept_all, affected, approve, decide, page_text, propose, revert, save_page, try_revert,
}
import ./team { Team }

with scenarios

test "an administrator reverts a wide edit at once, and two others review that afterward" {
  with_server(() => {
    team = Team()
    Team { admin, ann, bo, cy } = team
    for text in ["good", "bad"] { team.publish("Box", text) }
    for title in ["A", "B", "C"] { _ = save_page(ann, title, `{{Box}}`) }
    expect try_revert(bo, "Box", 2, 1).status() == 403
    expect try_revert(admin, "Box", 1, 0).text_at("error") == "not_latest"
    for to in [-1, 2, 3] { expect try_revert(admin, "Box", 2, to).status() == 400 }

    review = revert(admin, "Box", 2, 1)
    expect page_text("A") == "good"
    expect affected(bo, review) == ["A replaced", "B replaced", "C replaced"]
    expect decide(admin, review, "withdraw") == "is_revert"
    for action in ["approve", "reject"] { expect decide(admin, review, action) == "own_request" }
    accept_all(bo, review)
    expect approve(bo, review) == "needs_review"

    // Approving the revert later doesn't undo what was published in the meantime.
    team.publish("Box", "better")
    expect bo.get("{review}/text").body == `{"before":"bad","after":"good"}`
    accept_all(cy, review)
    expect approve(bo, review) == "approved"
    expect page_text("A") == "better"
  })
}

test "reverting a template's creation removes it, and alters the previews of open requests" {
  with_server(() => {
    team = Team()
    team.publish("Box", "box")
    _ = save_page(team.ann, "A", `{{Box}}`)
    request = propose(team.ann, "Box", "big box")
    accept_all(team.bo, request)

    review = revert(team.admin, "Box", 1, 0)
    expect approve(team.bo, request) == "outdated"
    expect team.bo.get(request).int_at("groups.0.acceptances.size") == 0
    expect decide(team.bo, review, "reject") == "rejected"
    expect anonymous().get("/templates/Box").status() == 404
    expect page_text("A") == "[[Template:Box]]"
  })
}

test "a removed template's history is listed a page at a time, newest first" {
  with_server(() => {
    team = Team()
    for text in ["one", "two"] { team.publish("T", text) }
    _ = revert(team.admin, "T", 2, 0)
    expect anonymous().get("/templates/T").status() == 404

    first = anonymous().get("/templates/T/history?limit=2")
    expect first.int_at("items.size") == 2
    expect first.int_at("items.0.revision") == 3 and not first.json_at("items.0").contains(`"text"`)
    expect first.int_at("items.1.revision") == 2 and first.text_at("items.1.text") == "two"
    rest = anonymous().get("/templates/T/history?limit=2&from={first.text_at("next")}")
    expect rest.int_at("items.size") == 1 and rest.int_at("items.0.revision") == 1
    expect not rest.contains(`"next"`)
    for (limit, status) in [(0, 400), (200, 200), (201, 400)] {
      expect anonymous().get("/templates/T/history?limit={limit}").status() == status
    }
  })
}

test "a page that would loop doesn't stop a revert, but its review can't be approved" {
  with_server(() => {
    team = Team()
    for text in [`{{#if:{{{1|}}}|{{Box}}}}`, "bad"] { team.publish("Box", text) }
    _ = save_page(team.ann, "Trap", `{{Box|go}}`)
    review = revert(team.admin, "Box", 2, 1)
    expect anonymous().get("/pages/Trap").text_at("expanded.error") == "template_loop"
    expect approve(team.bo, review) == "template_loop"

    _ = save_page(team.ann, "Trap", "")
    expect approve(team.bo, review) == "approved"
  })
}

test "whatever fails, a revert is saved once, along with a review whose preview is finished" {
  set_time_limit(5m)
  with_server(() => {
    team = Team()
    team.publish("Box", "bad")
    _ = save_page(team.ann, "A", `{{Box}}`)
    admin = team.admin.with_header("idempotency-key", "undo")
    reply = simulate(() => {
      sent = try_revert(admin, "Box", 1, 0)
      wait(1s)
      sent
    })

    is_reverted = page_text("A") != "bad"
    if reply.end is :status(201) { expect is_reverted }
    expect team.bo.get("/requests").int_at("items.size") == if is_reverted { 1 } else { 0 }
    expect affected(team.bo, revert(admin, "Box", 1, 0)) == ["A unresolved"]
    expect team.bo.get("/templates/Box/history").int_at("items.size") == 2
  })
}

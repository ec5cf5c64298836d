// Which edits to pages and templates send an accepted group back for review.
import server/scenarios
import ../main { with_server }
import ./clients {
  accept, accept_all, affected, approve, page_text, previewed, propose, revert, save_page, titles,
}
import ./team { Team }

with scenarios

test "another edit sends just the groups that it alters back for review" {
  with_server(() => {
    team = Team()
    Team { ann, bo, .. } = team
    team.publish("Unit", "km")
    team.publish("Box", `{{{old}}}`)
    _ = save_page(ann, "Grows", `{{Box|old=5|new=5 {{Unit}}}}`)
    _ = save_page(ann, "Shrinks", "Intro\n" + `{{Box|old=a b|new=a}}`)
    request = propose(ann, "Box", `{{{new}}}`)
    accept_all(bo, request)

    _ = save_page(ann, "Shrinks", "Preface\n" + `{{Box|old=a b|new=a}}`)
    team.publish("Unit", "mi")
    expect approve(bo, request) == "needs_review"
    expect affected(bo, request) == ["Grows added", "Shrinks removed"]
    seen = bo.get(request)
    expect seen.int_at("groups.0.acceptances.size") == 0
    expect seen.int_at("groups.1.acceptances.size") == 1

    _ = accept(bo, seen, 0)
    expect approve(bo, request) == "approved"
    expect page_text("Grows") == "5 mi"
  })
}

test "a request is previewed again after each edit that a page may meet along with it" {
  with_server(() => {
    team = Team()
    Team { admin, ann, bo, .. } = team
    for (template, text) in [("T", "a"), ("U", "u"), ("H", "h"), ("W", "w")] {
      team.publish(template, text)
    }

    for (title, text) in [("P", `{{T}} {{U}}`), ("Q", `{{W}}`)] { _ = save_page(ann, title, text) }
    request = propose(ann, "T", `b {{H}}`)
    for step, (template, text) in [("U", "v"), ("H", "i"), ("W", `{{T}}`), ("W", "w")] {
      accept_all(bo, request)
      if step == 3 { _ = revert(admin, template, 2, 1) } else { team.publish(template, text) }
      seen = previewed(bo, request)
      expect seen.int_at("group_count") == 1 and seen.int_at("groups.0.acceptances.size") == 0
      expect titles(bo, request, "").join(" ") == if step == 2 { "P Q" } else { "P" }
    }
  })
}

test "an edit that moves a request's change to another line sends its group back for review" {
  with_server(() => {
    team = Team()
    Team { ann, bo, .. } = team
    team.publish("Who", "Alice")
    team.publish("Status", "living")
    _ = save_page(
      ann,
      "Family",
      ["Alice", `{{Status|Alice}}`, "Bob", `{{Status|Bob}}`, ""].join("\n"),
    )
    request = propose(ann, "Status", `{{#ifeq:{{{1}}}|{{Who}}|dead|living}}`)
    expect bo.get("{request}/pages/Family").text_at("after.text") == "Alice\ndead\nBob\nliving\n"
    accept_all(bo, request)

    // This affects no page yet, so its own review shows nothing.
    team.publish("Who", "Bob")
    expect approve(bo, request) == "needs_review"
  })
}

test "writing below a page's last line leaves the review standing, but writing on it doesn't" {
  with_server(() => {
    team = Team()
    Team { ann, bo, .. } = team
    team.publish("N", "a")
    page = "Intro\n" + `{{N}}`
    _ = save_page(ann, "Q", page)
    expect affected(bo, propose(ann, "N", "a\n")) == ["Q spacing"]

    request = propose(ann, "N", "b")
    accept_all(bo, request)
    accepted = bo.get(request).json_at("groups")
    for text in [page + "\nMore.", page] {
      _ = save_page(ann, "Q", text)
      expect previewed(bo, request).json_at("groups") == accepted
    }

    _ = save_page(ann, "Q", page + "!")
    expect previewed(bo, request).text_at("blocked_by") == "needs_review"
  })
}

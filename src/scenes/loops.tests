// Loops and pages that are too large, which block an approval.
import tasks
import server/scenarios
import ../main { with_server }
import ./clients {
  accept, accept_all, accept_groups, affected, approve, group_at, page_text, previewed, propose,
  refusal, revert, save_page, titles,
}
import ./team { Team }

with scenarios

test "of two edits that make a loop together, the second can't be approved" {
  with_server(() => {
    Team { ann, bo, .. } = Team()
    _ = save_page(ann, "Page", `{{A}}`)
    (first, second) = (propose(ann, "A", `{{B}}`), propose(ann, "B", `{{A}}`))
    for request in [first, second] { accept_all(bo, request) }
    expect approve(bo, first) == "approved"
    expect approve(bo, second) == "template_loop"
    expect affected(bo, second) == ["Page new_loop"]
    expect bo.get("{second}/pages/Page").text_at("after.loops.0") == "A > B > A"
  })
}

test "a loop that no page reaches may be approved, but no page may then reach it" {
  with_server(() => {
    team = Team()
    _ = save_page(team.ann, "Page", `{{A}}`)
    team.publish("A", `a{{#if:{{{1|}}}|{{A}}}}`)
    expect save_page(team.ann, "Page", `{{A|go}}`).text_at("error") == "template_loop"
    expect page_text("Page") == "a"
  })
}

test "a new loop is listed before a page that's too large, and each blocks approval in turn" {
  with_server(() => {
    team = Team()
    Team { ann, bo, .. } = team
    team.publish("T", "t")
    pages = [("A", `{{T|big}}`.repeat(20)), ("B", Text(`{{T|loop}}`)), ("C", Text(`{{T}}`))]
    for (title, text) in pages { _ = save_page(ann, title, text) }
    big = `{{#ifeq:{{{1|}}}|big|` + "x".repeat(150_000) + "}}"
    request = propose(ann, "T", big + `{{#ifeq:{{{1|}}}|loop|{{T}}}}`)
    seen = previewed(bo, request)
    expect seen.int_at("group_count") == 3 and seen.text_at("blocked_by") == "template_loop"
    for at, (kind, title) in [("new_loop", "B"), ("too_large", "A"), ("blanked", "C")] {
      expect seen.text_at("groups.{at}.kind") == kind
      expect titles(bo, request, "group={group_at(seen, at).id}") == [title]
    }

    _ = save_page(ann, "B", "")
    mended = previewed(bo, request)
    expect mended.text_at("blocked_by") == "too_large"
    expect refusal(accept_groups(bo, request, [group_at(mended, 0)])) == (409, "too_large")
    expect refusal(bo.post("{request}/approve", "")) == (409, "too_large")
  })
}

test "a page that's too large both ways doesn't hide a new loop" {
  bulk = `{{Big}}`.repeat(20)
  text = each(`{{T}}` + bulk, bulk + `{{T}}`)
  with_server(() => {
    team = Team()
    Team { admin, ann, bo, .. } = team
    team.save_too_large_page(text)
    request = propose(ann, "T", `{{T}}`)
    expect approve(bo, request) == "template_loop"

    // The page shows the same error both ways, so it has a group but isn't affected.
    seen = previewed(bo, request)
    expect seen.text_at("groups.0.kind") == "possible_loop" and seen.int_at("affected_pages") == 0
    expect affected(bo, request) == []
    expect bo.get("{request}/pages?kind=possible_loop").text_at("items.0.title") == "Page"
    expect titles(bo, request, "group={group_at(seen, 0).id}") == ["Page"]
    expect bo.get("{request}/pages/Page").text_at("kind") == "possible_loop"
    expect accept(bo, seen, 0).text_at("error") == "template_loop"

    _ = revert(admin, "Big", 3, 2)
    expect affected(bo, request) == ["Page new_loop"]
    expect page_text("Page").contains("t")
  })
}

test "a page that's too large both ways doesn't hold up an edit that can't make it loop" {
  with_server(() => {
    team = Team()
    team.save_too_large_page(`{{T}}` + `{{Big}}`.repeat(20))
    request = propose(team.ann, "T", `{{Big}}{{Other}}`)
    expect previewed(team.bo, request).int_at("groups.size") == 0
    expect approve(team.bo, request) == "approved"
  })
}

test "when two halves of a loop are approved at the same time, only one lands" {
  with_server(() => {
    Team { ann, bo, .. } = Team()
    _ = save_page(ann, "Page", `{{A}}`)
    halves = [propose(ann, "A", `{{B}}`), propose(ann, "B", `{{A}}`)]
    for half in halves { accept_all(bo, half) }
    outcomes = simulate(only: [], () => tasks.map_index(2, i => approve(bo, halves[i])))
    expect outcomes.sorted() == ["approved", "template_loop"]
  })
}

test "an approval that races with a page that it would make loop doesn't leave a loop" {
  with_server(() => {
    Team { ann, bo, .. } = Team()
    request = propose(ann, "A", `{{A}}`)
    succeeded = simulate(only: [], () => tasks.map_index(2, i => {
      if i == 0 {
        approve(bo, request) == "approved"
      } else {
        save_page(ann, "Page", `{{A}}`).status() == 201
      }
    }))

    expect succeeded[0] != succeeded[1]
  })
}

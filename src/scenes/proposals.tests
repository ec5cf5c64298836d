// Making a proposal, and the revision that it's written against.
import tasks
import server/scenarios
import ../main { with_server }
import ./clients {
  accept_all, approve, before_and_after_a_crash, page_text, previewed, propose, refusal, revert,
  save_page, sign_up, try_propose,
}
import ./team { Team }

with scenarios

test "a proposal needs a summary of 1 to 2,000 bytes, and valid markup" {
  with_server(() => {
    ann = sign_up("ann")
    expect try_propose(ann, "T", "t", summary: "s".repeat(2_000)).status() == 201
    for size in [0, 2_001] {
      expect refusal(try_propose(ann, "T", "t", summary: "s".repeat(size))) == (400, "bad_request")
    }

    expect refusal(try_propose(ann, "T", `{{#if:a}}`)) == (400, "bad_markup")
  })
}

test "a proposal says which revision it was written against, and can't start out outdated" {
  with_server(() => {
    team = Team()
    Team { admin, ann, .. } = team
    for text in ["one", "two"] { team.publish("T", text) }
    _ = revert(admin, "T", 2, 1)
    expect ann.get(propose(ann, "T", "x", from: 1)).int_at("from") == 1
    team.publish("T", "four")

    for from in 0..=3 {
      refused = try_propose(ann, "T", "x", from)
      expect (refused.status(), refused.text_at("error")) == (409, "outdated")
    }

    for from in [5, -1] {
      refused = try_propose(ann, "T", "x", from)
      expect (refused.status(), refused.text_at("error")) == (400, "bad_revision")
    }

    expect try_propose(ann, "T", "four", from: 3).text_at("error") == "no_change"
    expect ann.get("/requests").int_at("items.size") == 2
    expect try_propose(ann, "T", "x", from: 4).status() == 201
  })
}

test "a request can't undo an edit that landed first, even one that no page shows" {
  with_server(() => {
    team = Team()
    Team { admin, ann, bo, .. } = team
    team.publish("T", `{{#if:{{{1|}}}|olde|plain}} foo`)
    _ = save_page(ann, "P", `{{T}}`)
    request = propose(ann, "T", `{{#if:{{{1|}}}|olde|plain}} bar`)
    accept_all(bo, request)
    team.publish("T", `{{#if:{{{1|}}}|old|plain}} foo`)

    before_and_after_a_crash(() => {
      expect approve(bo, request) == "outdated"
      expect previewed(bo, request).text_at("blocked_by") == "outdated"
      expect bo.get("/templates/T").int_at("revision") == 2
    })

    // Only texts count, so a revert to the one that it was written against lets it through.
    review = revert(admin, "T", 2, 1)
    seen = previewed(bo, request)
    expect seen.int_at("from") == 1 and seen.int_at("groups.0.acceptances.size") == 1
    expect not seen.contains("blocked_by")
    expect approve(bo, request) == "approved"
    expect bo.get("/templates/T").int_at("revision") == 4 and page_text("P") == "plain bar"
    expect not bo.get(review).contains(`"from"`)
    expect approve(bo, review) == "approved"
  })
}

test "a proposal for a new template is outdated by an empty one, until that's removed" {
  with_server(() => {
    Team { admin, ann, bo, cy } = Team()
    (empty, other) = (propose(ann, "U", "", from: 0), propose(cy, "U", "u"))
    for request in [empty, other] { expect bo.get(request).int_at("from") == 0 }
    expect approve(bo, empty) == "approved"
    expect approve(cy, other) == "own_request"
    expect approve(bo, other) == "outdated"
    _ = revert(admin, "U", 1, 0)
    expect approve(bo, other) == "approved"
  })
}

test "when two edits of one template are approved at the same time, only one lands" {
  with_server(() => {
    Team { ann, bo, .. } = Team()
    edits = [propose(ann, "T", "one"), propose(ann, "T", "two")]
    outcomes = simulate(only: [], () => tasks.map_index(2, i => approve(bo, edits[i])))
    expect outcomes.sorted() == ["approved", "outdated"]
  })
}

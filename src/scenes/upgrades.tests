// Starting on data that earlier releases wrote.
import server/scenarios { wait }
import ../main { with_older_data }
import ./clients {
  accept_all, approve, before_and_after_a_crash, groups_of, new_reviewer, page_text, previewed,
}
import ./team { town_groups }

with scenarios

// The last release without patterns wrote this. It has pages A to D and an approved request that
// made Town. Bo and Cy have accepted the one group of an open request to change Town.
const before_patterns = embed "before_patterns/"

// The last release that cut links in two wrote this. Bo has accepted a request for Link, whose page
// Linked passes it a link, and one for Box, whose page has none.
const before_links = embed "before_links/"

test "an open request from before patterns is regrouped, and a decided one keeps its groups" {
  with_older_data(before_patterns, () => {
    dee = new_reviewer("dee")
    open = "/requests/{dee.get("/requests").text_at("items.0.id")}"
    before_and_after_a_crash(() => {
      regrouped = previewed(dee, open)
      expect regrouped.int_at("affected_pages") == 4
      expect regrouped.text_at("blocked_by") == "needs_review"
      expect not regrouped.contains(`"reviewer"`) and regrouped.int_at("groups.0.version") > 4
      expect groups_of(regrouped) == town_groups

      decided = dee.get("/requests/{dee.get("/requests?status=approved").text_at("items.0.id")}")
      expect decided.int_at("affected_pages") == 4 and decided.int_at("reviewers_needed") == 2
      expect decided.text_at("waits_until") == "2027-01-08T17:31:06.933Z"
      expect groups_of(decided) == ["4 replaced [] []"] and not decided.contains("sample")
      expect dee.get("/requests/{decided.text_at("id")}/groups").json_at("items")
        == decided.json_at("groups")
      expect decided.int_at("groups.0.acceptances.size") == 2
    })

    for reviewer in [dee, new_reviewer("eve")] { accept_all(reviewer, open) }
    wait(1s)
    expect approve(dee, open) == "approved"
  })
}

test "links that were cut in two are read whole, and just the groups that this alters are cleared" {
  with_older_data(before_links, () => {
    dee = new_reviewer("dee")
    [link, box] = [0, 1].map(i => "/requests/{dee.get("/requests").text_at("items.{i}.id")}")[..]
      else panic("there are two")
    expect page_text("Linked") == "See [[Paris|the capital]]."
    expect previewed(dee, link).text_at("blocked_by") == "needs_review"
    expect dee.get("{link}/pages/Linked").text_at("after.text") == "Visit [[Paris|the capital]]."
    expect previewed(dee, box).int_at("groups.0.acceptances.size") == 1
    expect approve(dee, box) == "approved"
  })
}

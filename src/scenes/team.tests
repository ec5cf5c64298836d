// The members of most scenes, and the steps that they take together.
import server/scenarios { TestClient, anonymous }
import ./clients {
  accept_all, approve, log_in, new_reviewer, previewed, propose, revert, save_page, sign_up,
}

// Ann is an editor, and Bo and Cy are reviewers.
pub data Team { admin: TestClient, ann: TestClient, bo: TestClient, cy: TestClient }

pub fn Team.new() -> Team {
  Team {
    admin: log_in("admin"),
    ann: sign_up("ann"),
    bo: new_reviewer("bo"),
    cy: new_reviewer("cy"),
  }
}

// Takes an edit through its whole review.
pub fn Team.publish(self, template: Str, text: Str) {
  request = propose(@ann, template, text)
  accept_all(@bo, request)
  if @bo.get(request).int_at("reviewers_needed") == 2 {
    accept_all(@cy, request)
    scenarios.wait(24h)
  }

  expect approve(@bo, request) == "approved"
}

pub fn Team.both_accept(self, request: Str) {
  for reviewer in [@bo, @cy] { accept_all(reviewer, request) }
}

pub fn Team.waits_for(self, request: Str, left: Duration) -> Bool {
  seen = previewed(@bo, request)
  seen.text_at("blocked_by") == "waiting" and seen.is_time_near("waits_until", left)
}

// Saves a page that calls T and Big, and makes it too large by a revert of Big to its revision 1.
pub fn Team.save_too_large_page(self, text: Str) {
  for big in ["x".repeat(150_000), "x"] { @publish("Big", big) }
  @publish("T", "t")
  expect save_page(@ann, "Page", text).status() == 201
  _ = revert(@admin, "Big", 2, 1)
  expect anonymous().get("/pages/Page").text_at("expanded.error") == "too_large"
}

pub fn Team.save_town(self, title: Str, arguments: Str) {
  expect save_page(@ann, title, "\{\{Town|{arguments}}}").status() is 200 | 201
}

// Saves the first few of four towns, and proposes an edit that drops the last one's population.
pub fn Team.propose_town(self, pages: Size = 4) -> Text {
  @publish("Town", `Population: {{{population|{{{pop|unknown}}}}}}` + "\n" + `Area: {{{area}}} km2`)
  towns = [
    ("A", "population=100|area=5"),
    ("B", "population=200|area=6"),
    ("C", "population=300|area=7"),
    ("D", "pop=400|area=8"),
  ]

  for (title, arguments) in towns.first_items(pages) { @save_town(title, arguments) }
  propose(@ann, "Town", `Population: {{{population|unknown}}}` + "\n" + `Area: {{{area}}} sq km`)
}

// That edit's groups, when all four towns are saved.
pub const town_groups: List<Text> = [
  `1 replaced ["(other)","km2"] ["km","sq","unknown"]`,
  `3 replaced ["km2"] ["km","sq"]`,
]

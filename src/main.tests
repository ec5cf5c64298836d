// A scene runs the real server on a simulated network, disk and clock. This file starts it, and has
// the two scenes that try every route. The rest are in scenes/, in a file for each subject.
import server/access_test { Customer }
import server/request_search
import server/scenarios
import ./scenes/clients {
  accept_all, approve, decide, group_at, log_in, move_page, new_reviewer, propose, revert,
  save_page, sign_up, titles,
}

with scenarios

const usual_settings: List<Str> = [
  "ADMIN_NAME=admin",
  "ADMIN_PASSWORD=admin password",
  "WIDE_PAGES=3",
]

pub fn with_server(scene: fn()) { scenarios.run(main, settings: usual_settings, scene) }

pub fn with_hour_wait(scene: fn()) {
  scenarios.run(main, settings: usual_settings + ["WAITING_PERIOD=1h"], scene)
}

pub fn with_older_data(saved: [(Str, [u8])], scene: fn()) {
  files = saved.map(((name, bytes)) => ("data/{name}", bytes))
  named = files.map(((name, bytes)) => (name[..], bytes))
  scenarios.run(main, settings: usual_settings, files: named, scene)
}

// Passes through every kind of request, for the next two tests to copy and vary.
fn set_up_member(name: Str) -> Customer {
  (admin, editor, reviewer) = (log_in("admin"), sign_up(name), new_reviewer("{name}-reviewer"))
  _ = save_page(editor, name, "\{\{{name}}}")
  first = propose(editor, name, "{name} one")
  accept_all(reviewer, first)
  _ = approve(reviewer, first)
  _ = revert(admin, name, 1, 0)
  _ = revert(admin, name, 2, 1)
  _ = decide(reviewer, propose(editor, name, "\{\{{name}}}"), "reject")
  _ = decide(editor, propose(editor, name, "{name} two"), "withdraw")
  open = propose(editor, name, "{name} three")
  accept_all(reviewer, open)
  _ = move_page(editor, name, "{name} moved")
  _ = move_page(editor, "{name} moved", name)
  _ = editor.get("{open}/pages/{name}")
  _ = titles(editor, open, "group={group_at(editor.get(open), 0).id}&since=0")
  Customer {
    people: [reviewer, editor],
    staff: [admin],
    staff_only: ["/members/:id/role", "/templates/:name*/revert"],
    refused: [
      (editor, "/requests/:id/accept"),
      (editor, "/requests/:id/approve"),
      (editor, "/requests/:id/reject"),
    ],
  }
}

test "each route refuses the roles that may not use it" {
  set_time_limit(5m)

  // All members share one encyclopedia, and its pages and templates are public.
  access_test.run(with_server, set_up_member, [
    :shared("/*"),
    :shared_reply("GET /pages/:title*"),
    :shared_reply("GET /templates/*"),
  ])
}

test "no sequence of requests breaks a rule or gets a 500" (seed: request_search.Seed) {
  set_time_limit(5m)
  request_search.run(with_server, seed, set_up_member)
}

// The calls that the scenes make.
import json { Json }
import server/scenarios { Reply, TestClient, anonymous, as_user }

pub fn sign_up(name: Str) -> TestClient { as_user(name).with_login(send_password("/join", name)) }

pub fn save_page(editor: TestClient, title: Str, text: Str) -> Reply {
  editor.put("/pages/{title.percent_encode()}", json.object().put("text", text).finish())
}

pub fn move_page(editor: TestClient, title: Str, to: Str) -> Reply {
  editor.post("/pages/{title.percent_encode()}/move", json.object().put("to", to).finish())
}

pub fn get_page(title: Str) -> Reply { anonymous().get("/pages/{title.percent_encode()}") }

data Proposal is Json { template: Text, text: Text, summary: Text, from: Int? }

pub fn try_propose(
  editor: TestClient,
  template: Str,
  text: Str,
  from: Int? = none,
  summary: Str = "Tidy",
) -> Reply {
  editor.post("/requests", json.encode(Proposal { template, text, summary, from }))
}

// Returns the new request's path.
pub fn propose(editor: TestClient, template: Str, text: Str, from: Int? = none) -> Text {
  "/requests/{try_propose(editor, template, text, from).text_at("id")}"
}

// Waits for the request's preview, and returns the request.
pub fn previewed(client: TestClient, request: Str) -> Reply {
  expect scenarios.becomes_true(1m, () => not client.get(request).contains("preview_pending"))
  client.get(request)
}

// Returns the affected list, as in "Paris added".
pub fn affected(client: TestClient, request: Str) -> List<Text> {
  _ = previewed(client, request)
  list = client.get("{request}/pages")
  List.filled_by(
    list.int_at("items.size"),
    i => "{list.text_at("items.{i}.title")} {list.text_at("items.{i}.kind")}",
  )
}

// Returns the titles that this query lists.
pub fn titles(client: TestClient, request: Str, query: Str) -> List<Text> {
  _ = previewed(client, request)
  list = client.get("{request}/pages?{query}")
  List.filled_by(list.int_at("items.size"), i => list.text_at("items.{i}.title"))
}

// Returns a request's groups, as in `2 added [] ["km"]`.
pub fn groups_of(request: Reply) -> List<Text> {
  List.filled_by(request.int_at("group_count"), i => {
    words = "{request.json_at("groups.{i}.lost")} {request.json_at("groups.{i}.gained")}"
    "{request.int_at("groups.{i}.pages")} {request.text_at("groups.{i}.kind")} {words}"
  })
}

fn send_password(path: Str, name: Str) -> Reply {
  anonymous().post(path, "name={name}&password={name}+password", :form)
}

pub fn log_in(name: Str) -> TestClient { as_user(name).with_login(send_password("/login", name)) }

// Returns the member's client and id.
pub fn new_member(name: Str, role: Str) -> (TestClient, Text) {
  joined = send_password("/join", name)
  expect set_role(log_in("admin"), joined.text_at("id"), role).status() == 204
  (as_user(name).with_login(joined), joined.text_at("id"))
}

pub fn new_reviewer(name: Str) -> TestClient { new_member(name, "reviewer").0 }

pub fn set_role(client: TestClient, member_id: Str, role: Str) -> Reply {
  client.put("/members/{member_id}/role", json.object().put("role", role).finish())
}

// A group's id and version.
pub data Seen is Json { id: Text, version: Int }

pub fn group_at(request: Reply, group: Int) -> Seen {
  Seen {
    id: request.text_at("groups.{group}.id"),
    version: request.int_at("groups.{group}.version"),
  }
}

pub fn accept_groups(reviewer: TestClient, request: Str, groups: List<Seen>) -> Reply {
  reviewer.post("{request}/accept", json.object().put("groups", groups).finish())
}

// Accepts one of the groups that the request had in `seen`, by its kind.
pub fn accept(reviewer: TestClient, seen: Reply, group: Int) -> Reply {
  body = json.object()
    .put("kind", seen.text_at("groups.{group}.kind"))
    .put("version", seen.int_at("groups.{group}.version"))
  reviewer.post("/requests/{seen.text_at("id")}/accept", body.finish())
}

pub fn accept_all(reviewer: TestClient, request: Str) {
  seen = previewed(reviewer, request)
  groups = List.filled_by(seen.int_at("groups.size"), group => group_at(seen, group))
  if not groups.is_empty() {
    expect accept_groups(reviewer, request, groups).status() == 200
  }
}

pub fn refusal(reply: Reply) -> (Int, Text) { (reply.status(), reply.text_at("error")) }

// Sends one of a request's actions, and returns its new status or the error's code.
pub fn decide(client: TestClient, request: Str, action: Str) -> Text {
  reply = client.post("{request}/{action}", "")
  reply.text_at(if reply.status() == 200 { "status" } else { "error" })
}

pub fn approve(reviewer: TestClient, request: Str) -> Text { decide(reviewer, request, "approve") }

pub fn page_text(title: Str) -> Text { anonymous().get("/pages/{title}").text_at("expanded.text") }

pub fn try_revert(client: TestClient, template: Str, from: Int, to: Int) -> Reply {
  body = json.object().put("from", from).put("to", to).put("summary", "Broken")
  client.post("/templates/{template.percent_encode()}/revert", body.finish())
}

// Returns the path of the revert's review.
pub fn revert(admin: TestClient, template: Str, from: Int, to: Int) -> Text {
  "/requests/{try_revert(admin, template, from, to).text_at("id")}"
}

// Runs the check twice, and kills and restarts the server after each run.
pub fn before_and_after_a_crash(check: fn()) {
  for _ in 0..2 {
    check()
    scenarios.kill()
    scenarios.start([])
  }
}

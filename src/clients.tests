// The calls that the scenes make.
import json
import server/scenarios { Reply, TestClient, anonymous, as_user }

pub fn sign_up(name: Str) -> TestClient {
  as_user(name).with_login(anonymous().post("/join", "name={name}&password={name}+password", :form))
}

pub fn save_page(editor: TestClient, title: Str, text: Str) -> Reply {
  editor.put("/pages/{title.percent_encode()}", json.object().put("text", text).finish())
}

pub fn try_propose(editor: TestClient, template: Str, text: Str) -> Reply {
  editor.post(
    "/requests",
    json.object().put("template", template).put("text", text).put("summary", "Tidy").finish(),
  )
}

// Returns the new request's path.
pub fn propose(editor: TestClient, template: Str, text: Str) -> Text {
  "/requests/{try_propose(editor, template, text).text_at("id")}"
}

// Waits for the request's preview, and returns the request.
pub fn previewed(client: TestClient, request: Str) -> Reply {
  expect scenarios.becomes_true(1m, () => not client.get(request).contains("preview_pending"))
  client.get(request)
}

// Returns the affected list, as in "Paris added".
pub fn affected(client: TestClient, request: Str) -> List<Text> {
  _ = previewed(client, request)
  list = client.get("{request}/pages")
  List.filled_by(
    list.int_at("items.size"),
    i => "{list.text_at("items.{i}.title")} {list.text_at("items.{i}.kind")}",
  )
}

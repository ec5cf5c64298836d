// The calls that the scenes make.
import json
import server/scenarios { Reply, TestClient, anonymous, as_user }

pub fn sign_up(name: Str) -> TestClient {
  as_user(name).with_login(anonymous().post("/join", "name={name}&password={name}+password", :form))
}

pub fn save_page(editor: TestClient, title: Str, text: Str) -> Reply {
  editor.put("/pages/{title.percent_encode()}", json.object().put("text", text).finish())
}

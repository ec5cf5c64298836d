// Starts the built server and calls it, for the scripts here and in slow/.
import exec
import json { Json }
import settings
import web

data Login is Json { name: Text, password: Text = "a long password" }
data Session is Json { id: Text, token: Text }
data Proposal is Json { template: Text, text: Text, summary: Text = "Edit" }
data Revert is Json { from: Int, to: Int, summary: Text = "Undo" }
data Group is Json { id: Text, version: Int }
data GroupList is Json { items: List<Group>, next: Text? }
pub data Request is Json { id: Text, blocked_by: Text?, affected_pages: Int, group_count: Int }

// Starts the server, and waits until it says that it's ready.
pub fn start() -> exec.Child {
  program = settings.program("PROGRAM") else panic("PROGRAM isn't set")
  options = exec.Start {
    output: :pipe,
    env: [
      exec.Variable { name: "ADMIN_NAME", value: "admin" },
      exec.Variable { name: "ADMIN_PASSWORD", value: "a long password" },
      exec.Variable { name: "WAITING_PERIOD", value: "1s" },
    ],
    overrides: exec.any_environment(),
  }

  :started(server) = exec.start(program, options) else panic("the server didn't start")
  if Exec.stream(server, :output)?.next() is none { panic("the server didn't start") }
  server
}

// Returns the member's client and id.
pub fn enter(route: Str, name: Str) -> (web.Client, Text) {
  url = settings.url("URL") else panic("URL isn't set")
  var client = web.Client { site: web.site(url) }
  session = client.post_json<Session>("/{route}", json.encode(Login { name }))
  client.auth = web.bearer_from_secret(copy session.token, url)
  (client, session.id)
}

pub fn set_role(admin: web.Client, member: Str, role: Str) {
  body = json.object().put("role", role).finish()
  _ = admin.request("/members/{member}/role", web.Request { method: "PUT", body: :json(body) })
}

pub fn accept_all(reviewer: web.Client, request: Request) {
  var from = ""
  loop {
    GroupList { items, next } =
      reviewer.get_json<GroupList>("/requests/{request.id}/groups?limit=200&from={from}")
    _ = reviewer.post_json<Request>(
      "/requests/{request.id}/accept",
      json.object().put("groups", items).finish(),
    )
    from = next else return
  }
}

pub fn save_page(editor: web.Client, title: Str, text: Str) {
  body = json.object().put("text", text).finish()
  _ = editor.request("/pages/{title}", web.Request { method: "PUT", body: :json(body) })
}

pub fn wait_while(client: web.Client, id: Str, obstacle: Str) -> Request {
  for _ in 0..6_000 {
    request = client.get_json<Request>("/requests/{id}")
    if request.blocked_by != obstacle { return request }
    _ = Timer.sleep(10ms)
  }

  panic("the request is still blocked after a minute")
}

pub fn propose(author: web.Client, template: Str, text: Str) -> Text {
  author.post_json<Request>("/requests", json.encode(Proposal { template, text })).id
}

pub fn decide(member: web.Client, id: Str, action: Str) {
  _ = member.request("/requests/{id}/{action}", web.Request { method: "POST" })
}

// Returns the id of the revert's review.
pub fn revert(admin: web.Client, template: Str, from: Int, to: Int) -> Text {
  admin.post_json<Request>("/templates/{template}/revert", json.encode(Revert { from, to })).id
}

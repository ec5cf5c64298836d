// Takes an edit to thousands of pages, and to the largest that can be stored, through the built
// server: its preview, a crash, its review, its waiting period and its revert.
import exec
import json { Json }
import settings
import tasks
import unix
import web

data Login is Json { name: Text, password: Text = "a long password" }
data Session is Json { id: Text, token: Text }
data Proposal is Json { template: Text, text: Text, summary: Text = "Edit" }
data Group is Json { kind: Text, version: Int }
data Request is Json { id: Text, blocked_by: Text?, affected_pages: Int, groups: List<Group> }
data Expanded { text: Text }
data Page is Json { expanded: Expanded }

const page_count = 5_000
const longest_text = 200_000

// Starts the server, and waits until it says that it's ready.
fn start() -> exec.Child {
  program = settings.program("PROGRAM") else panic("PROGRAM isn't set")
  options = exec.Start {
    output: :pipe,
    env: [
      exec.Variable { name: "ADMIN_NAME", value: "admin" },
      exec.Variable { name: "ADMIN_PASSWORD", value: "a long password" },
      exec.Variable { name: "WAITING_PERIOD", value: "1s" },
    ],
    overrides: exec.any_environment(),
  }

  :started(server) = exec.start(program, options) else panic("the server didn't start")
  if Exec.stream(server, :output)?.next() is none { panic("the server didn't start") }
  server
}

// Returns the member's client and id.
fn enter(route: Str, name: Str) -> (web.Client, Text) {
  url = settings.url("URL") else panic("URL isn't set")
  var client = web.Client { site: web.site(url) }
  session = client.post_json<Session>("/{route}", json.encode(Login { name }))
  client.auth = web.bearer_from_secret(copy session.token, url)
  (client, session.id)
}

fn accept_all(reviewer: web.Client, request: Request) {
  for group in request.groups {
    _ = reviewer.post_json<Request>("/requests/{request.id}/accept", json.encode(group))
  }
}

fn save_page(editor: web.Client, title: Str, text: Str) {
  body = json.object().put("text", text).finish()
  _ = editor.request("/pages/{title}", web.Request { method: "PUT", body: :json(body) })
}

fn wait_while(client: web.Client, id: Str, obstacle: Str) -> Request {
  for _ in 0..600 {
    request = client.get_json<Request>("/requests/{id}")
    if request.blocked_by != obstacle { return request }
    _ = Timer.sleep(100ms)
  }

  panic("the request is still blocked after a minute")
}

fn check_page(client: web.Client, expected: Str) {
  if client.get_json<Page>("/pages/P7").expanded.text != expected { panic("the page is wrong") }
}

fn main() {
  var server = start()
  (admin, _) = enter("login", "admin")
  (ann, _) = enter("join", "ann")
  (bo, bo_id) = enter("join", "bo")
  _ = admin.request("/members/{bo_id}/role", web.Request {
    method: "PUT",
    body: :json(`{"role":"reviewer"}`),
  })

  _ = tasks.map_index(page_count, 16, i => save_page(ann, "P{i}", "\{\{Box|{i}}}"))
  save_page(ann, "Longest", `{{Box|a` + "\n".repeat(longest_text - 10) + "a}}")
  proposal = Proposal { template: "Box", text: `{{{1}}}, {{{1}}}, {{{1}}}` }
  id = ann.post_json<Request>("/requests", json.encode(proposal)).id

  _ = exec.stop(server, :kill, 0s)
  server = start()
  request = wait_while(ann, id, "preview_pending")
  if request.affected_pages != page_count + 1 { panic("the preview missed some pages") }
  accept_all(admin, request)
  accept_all(bo, request)

  _ = wait_while(ann, id, "waiting")
  _ = bo.request("/requests/{id}/approve", web.Request { method: "POST" })
  check_page(ann, "7, 7, 7")

  review = admin.post_json<Request>("/templates/Box/revert", `{"from":1,"to":0,"summary":"Undo"}`)
  check_page(ann, "[[Template:Box]]")
  if wait_while(ann, review.id, "preview_pending").affected_pages != page_count + 1 {
    panic("the revert's preview missed some pages")
  }

  // On Windows, :term is a kill.
  stopped = exec.stop(server, :term, 10s)
  if stopped is not :exited(0) and Process.system() is not :windows {
    panic("the server didn't stop cleanly")
  }
}

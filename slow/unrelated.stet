// Times previews beside unrelated approvals and reverts, on 100,000 pages of 1 KB and with as many
// requests open as there can be. It takes a few minutes, and AGENTS.md says how to run it.
import exec
import tasks
import web
import ../test/client {
  Request, accept_all, decide, enter, propose, revert, save_page, set_role, start, wait_while,
}

const page_count = 100_000

fn previewed(reviewer: web.Client, id: Str) -> Request {
  wait_while(reviewer, id, "preview_pending")
}

fn is_pending(reviewer: web.Client, id: Str) -> Bool {
  reviewer.get_json<Request>("/requests/{id}").blocked_by == "preview_pending"
}

// Returns how long a preview of every page takes, with or without an approval every second.
fn preview_time(ann: web.Client, bo: web.Client, has_approvals: Bool) -> Duration {
  started = Clock.monotonic()
  id = propose(ann, "Area", `{{{1}}} sq km`)
  var approvals = 0
  while is_pending(bo, id) {
    if Clock.monotonic() - started > 5m { panic("the preview never finishes") }
    if has_approvals and Clock.monotonic() - started >= 1s * approvals {
      decide(bo, previewed(bo, propose(ann, "Unused{approvals}", "x")).id, "approve")
      approvals += 1
    }

    _ = Timer.sleep(10ms)
  }

  took = Clock.monotonic() - started
  if previewed(bo, id).affected_pages != page_count { panic("the preview missed some pages") }
  decide(bo, id, "reject")
  took
}

fn check_long_preview(ann: web.Client, bo: web.Client) {
  alone = preview_time(ann, bo, has_approvals: false)
  beside = preview_time(ann, bo, has_approvals: true)
  if beside > alone * 2 {
    panic("a preview took {beside} beside approvals, and {alone} alone")
  }
}

fn check_ready(reviewer: web.Client, ids: [Text], since: MonotonicTime) {
  for id in ids { _ = previewed(reviewer, id) }
  took = Clock.monotonic() - since
  if took > 5s { panic("unrelated requests took {took} to be ready") }
}

fn check_full_queue(admin: web.Client, ann: web.Client, bo: web.Client) {
  _ = tasks.map_index(2_000, 16, i => save_page(ann, "P{i}", "\{\{Small{i}}}".pad_end(1_000, 'x')))
  var ids = List<Text>()
  for member in 0..40 {
    (author, _) = enter("join", "member{member}")
    for _ in 0..50 {
      ids.push(previewed(bo, propose(author, "Small{ids.size}", "x")).id)
    }
  }

  (first, last) = (ids[0], ids[1_999])
  for id in [first, last] { accept_all(bo, previewed(bo, id)) }
  approved = Clock.monotonic()
  decide(bo, first, "approve")
  check_ready(bo, ids, approved)

  // All the other pages call Area.
  reverted = Clock.monotonic()
  _ = revert(admin, "Area", 1, 0)
  if Clock.monotonic() - reverted > 1s { panic("the revert took over a second") }
  check_ready(bo, ids, reverted)
  decide(bo, last, "approve")
}

fn main() {
  server = start()
  (admin, _) = enter("login", "admin")
  (ann, _) = enter("join", "ann")
  (bo, bo_id) = enter("join", "bo")
  set_role(admin, bo_id, "reviewer")

  decide(bo, propose(ann, "Area", `{{{1}}} km2`), "approve")
  _ = tasks.map_index(page_count, 16, i => {
    save_page(ann, "P{i}", "\{\{Area|{i}}}" + " Some words.".repeat(82))
  })

  check_long_preview(ann, bo)
  check_full_queue(admin, ann, bo)
  _ = exec.stop(server, :term, 10s)
}

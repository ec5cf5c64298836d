// Takes an edit to thousands of pages, and to the largest that can be stored, through the built
// server: its preview, a crash, its review, a move, its waiting period and its revert. Then times
// previews beside another member's costly ones and saves of the slowest pages, and reviews
// an edit that gives every page a group of its own.
import exec
import json { Json }
import random { Rng }
import tasks
import unix
import web
import ./client {
  Request, accept_all, decide, enter, propose, revert, save_page, set_role, start, wait_while,
}

data Listed is Json { title: Text }
data PageList is Json { items: List<Listed> }
data Expanded { text: Text }
data Page is Json { expanded: Expanded }

const page_count = 5_000
const longest_text = 200_000

fn check_page(client: web.Client, expected: Str) {
  if client.get_json<Page>("/pages/P7").expanded.text != expected { panic("the page is wrong") }
}

// The new title is the longest that there can be, and comes first in the request's list.
fn check_move(editor: web.Client, id: Str) {
  to = "A".repeat(255)
  _ = editor.post_json<Listed>("/pages/Longest/move", json.object().put("to", to).finish())
  if editor.get_json<PageList>("/requests/{id}/pages?limit=1").items != [Listed { title: to }] {
    panic("the moved page isn't listed under its new title")
  }
}

// It's about as slow to compare with another like it as a text can be.
fn random_lines(edit rng: Rng) -> Text {
  List.filled_by(19_000, _ => "{Char(u8(97 + rng.below(26)))}").join("\n")
}

// Returns how long the request that `make` returns takes to preview, at the best of three tries.
fn preview_time<E>(reviewer: web.Client, make: fn(Int) -> Text fails E) -> Duration {
  var best = 1h
  for attempt in 0..3 {
    started = Clock.monotonic()
    request = wait_while(reviewer, make(attempt), "preview_pending")
    best = min(best, Clock.monotonic() - started)
    if request.affected_pages != page_count { panic("the preview missed some pages") }
    decide(reviewer, request.id, "reject")
  }

  best
}

fn check_sharing(admin: web.Client, ann: web.Client, bo: web.Client) {
  (mal, _) = enter("join", "mal")
  var rng = random.new(1)
  for text in ["a small town", "a big town"] { decide(bo, propose(ann, "Town", text), "approve") }
  decide(bo, propose(ann, "Long", random_lines(edit rng)), "approve")
  lines = List.filled_by(39, line => "This is line {line}.\n").join("")
  _ = tasks.map_index(page_count, 16, i => save_page(ann, "P{i}", lines + `{{Town}}`))
  for i in 0..300 { save_page(ann, "L{i}", `{{Long}}`) }

  var costly: List<Text> = [propose(mal, "Long", random_lines(edit rng))]
  beside_one = preview_time(bo, _ => propose(ann, "Town", "a fine town"))
  for _ in 1..50 { costly.push(propose(mal, "Long", random_lines(edit rng))) }
  compared = costly.sum(id => mal.get_json<Request>("/requests/{id}").affected_pages)
  beside_fifty = preview_time(bo, _ => propose(ann, "Town", "a fine town"))
  if costly.sum(id => mal.get_json<Request>("/requests/{id}").affected_pages) <= compared {
    panic("the costly previews stood still")
  }

  of_revert = preview_time(bo, attempt => revert(admin, "Town", attempt + 2, attempt + 1))
  if max(beside_fifty, of_revert) > beside_one * 3 {
    panic("previews took {beside_fifty} and {of_revert} beside 50, and {beside_one} beside one")
  }
}

fn check_quick_save(editor: web.Client, text: Str, status: Int) {
  started = Clock.monotonic()
  body = json.object().put("text", text).finish()
  reply = editor.send("/pages/Slow", web.Request { method: "PUT", body: :json(body) })
  if reply.status() != status { panic("saving a slow page got {reply.status()}") }
  if Clock.monotonic() - started > 1s { panic("saving a slow page took over a second") }
}

fn check_slow_pages(ann: web.Client, bo: web.Client) {
  for n in 0..=30 {
    text = if n == 0 { "" } else { "\{\{D{n - 1}}}".repeat(2) }
    id = wait_while(bo, propose(ann, "D{n}", text), "preview_pending").id
    decide(bo, id, "approve")
  }

  check_quick_save(ann, `{{D30}}`, 422)
  check_quick_save(ann, `{{D19}}`, 201)
  if wait_while(bo, propose(ann, "D0", "x"), "preview_pending").affected_pages != 1 {
    panic("the preview missed a page of a million calls")
  }

  check_quick_save(ann, `{{Link|` + "[[a|".repeat(40_000) + "}}", 200)
}

// Each page has another choice of a template's 13 optional rows, and the edit renames them all.
fn check_many_groups(admin: web.Client, ann: web.Client, bo: web.Client, bo_id: Str) {
  decide(bo, propose(ann, "Rows", optional_rows("old")), "approve")
  _ = tasks.map_index(page_count, 16, i => {
    chosen = List.filled_by(13, row => if (((i + 1) >> row) & 1) == 1 { "x" } else { "" })
    save_page(ann, "R{i}", "\{\{Rows|{chosen.join("|")}}}")
  })

  request = wait_while(ann, propose(ann, "Rows", optional_rows("new")), "preview_pending")
  if request.group_count != page_count { panic("some pages share a group") }
  for reviewer in [admin, bo] { accept_all(reviewer, request) }
  if wait_while(ann, request.id, "waiting").blocked_by is not none { panic("a group was missed") }
  set_role(admin, bo_id, "editor")
  if wait_while(ann, request.id, "waiting").blocked_by != "needs_review" {
    panic("a former reviewer's acceptances still count")
  }
}

fn optional_rows(label: Str) -> Text {
  List.filled_by(13, row => "\{\{#if:\{\{\{{row + 1}}}}|{label}{row}}}").join("\n")
}

fn main() {
  var server = start()
  (admin, _) = enter("login", "admin")
  (ann, _) = enter("join", "ann")
  (bo, bo_id) = enter("join", "bo")
  set_role(admin, bo_id, "reviewer")

  _ = tasks.map_index(page_count, 16, i => save_page(ann, "P{i}", "\{\{Box|{i}}}"))
  save_page(ann, "Longest", `{{Box|a` + "\n".repeat(longest_text - 10) + "a}}")
  id = propose(ann, "Box", `{{{1}}}, {{{1}}}, {{{1}}}`)

  _ = exec.stop(server, :kill, 0s)
  server = start()
  request = wait_while(ann, id, "preview_pending")
  if request.affected_pages != page_count + 1 { panic("the preview missed some pages") }
  check_move(ann, id)
  accept_all(admin, request)
  accept_all(bo, request)

  _ = wait_while(ann, id, "waiting")
  decide(bo, id, "approve")
  check_page(ann, "7, 7, 7")

  review = revert(admin, "Box", 1, 0)
  check_page(ann, "[[Template:Box]]")
  if wait_while(ann, review, "preview_pending").affected_pages != page_count + 1 {
    panic("the revert's preview missed some pages")
  }

  check_slow_pages(ann, bo)
  check_sharing(admin, ann, bo)
  check_many_groups(admin, ann, bo, bo_id)

  // On Windows, :term is a kill.
  stopped = exec.stop(server, :term, 10s)
  if stopped is not :exited(0) and Process.system() is not :windows {
    panic("the server didn't stop cleanly")
  }
}

// Previews that take many steps, and how their authors share the time.
import tasks
import server/scenarios { TestClient, kill, start, wait }
import ../main { with_server }
import ./clients {
  affected, approve, before_and_after_a_crash, decide, previewed, propose, save_page, sign_up,
  try_propose,
}
import ./team { Team }

with scenarios

// Comparing one page that shows this takes a whole step.
const step_long_text = "\n".repeat(52_000)

type Author = Int where 0 <= it < 3
type Authors = List<Author> where it.size <= 20

// How many pages each author's previews have compared, or none once one of them isn't waiting.
fn pages_compared(client: TestClient, authors: [Text]) -> List<Int>? {
  list = client.get("/requests")
  var pages = List.filled(authors.size, 0), waiting = Set<Int>()
  for i in 0..list.int_at("items.size") {
    author = authors.find(list.text_at("items.{i}.author")) else panic("nobody else proposes")
    pages[author] += list.int_at("items.{i}.affected_pages")
    if list.text_at("items.{i}.blocked_by") == "preview_pending" { waiting.add(author) }
  }

  if waiting.size == authors.size { pages } else { none }
}

test "a preview of many steps isn't shown or approved until it has reached the last page" {
  with_server(() => {
    Team { ann, bo, .. } = Team()
    for i in 0..12 {
      _ = save_page(ann, "Long {i}", "a".repeat(190_000) + `{{#if:|{{Box}}}}`)
    }

    _ = save_page(ann, "Last", `{{Box}}`)
    request = propose(ann, "Box", `{{Box}}`)
    expect approve(bo, request) == "preview_pending"
    expect bo.get("{request}/pages").text_at("error") == "preview_pending"

    kill()
    start([])
    expect affected(bo, request) == ["Last new_loop"]
  })
}

test "a request that's rejected in the middle of its preview says that its record is provisional" {
  with_server(() => {
    Team { ann, bo, .. } = Team()
    for i in 0..40 { _ = save_page(ann, "Page {i}", `{{Box}}`) }
    cut_short = propose(ann, "Box", step_long_text)
    rejected = bo.post("{cut_short}/reject", "")
    expect rejected.int_at("affected_pages") < 40 and rejected.json_at("provisional") == "true"

    whole = propose(ann, "Box", step_long_text)
    expect bo.get(whole).contains("preview_pending") and not bo.get(whole).contains("provisional")
    _ = previewed(ann, whole)
    expect decide(ann, whole, "withdraw") == "withdrawn"

    before_and_after_a_crash(() => {
      expect bo.get(cut_short).body == rejected.body
      expect bo.get("/requests?status=rejected").json_at("items.0.provisional") == "true"
      expect bo.get(whole).int_at("affected_pages") == 40
      expect not bo.get(whole).contains("provisional")
    })
  })
}

test "waiting authors get equal shares, however many requests each makes" (more: Authors) {
  set_time_limit(5m)
  with_server(() => {
    members = ["ann", "bo", "cy"].map(name => sign_up(name))
    for i in 0..40 { _ = save_page(members[0], "Page {i}", `{{Box}}`) }

    scenarios.set_disk_fault(:slow(5ms))  // Otherwise a step would take next to no time.
    authors = members.map(member => try_propose(member, "Box", step_long_text).text_at("author"))
    first = pages_compared(members[0], authors) else panic("the previews have only begun")
    _ = tasks.map_index(more.size, i => propose(members[more[i]], "Box", step_long_text))

    var most = 0
    while pages_compared(members[0], authors) is some(pages) {
      shares = List.filled_by(3, author => pages[author] - first[author]).sorted()
      expect shares[2] - shares[0] <= 2
      most = shares[2]
      wait(20ms)
    }

    expect most >= 20
    expect scenarios.becomes_true(5m, () => not members[0].get("/requests").contains("pending"))
  })
}

test "a preview goes on once a clock that was set back is put right" {
  with_server(() => {
    ann = sign_up("ann")
    for i in 0..40 { _ = save_page(ann, "Page {i}", `{{Box}}`) }
    request = propose(ann, "Box", step_long_text)
    scenarios.move_clock(0s - 5h)
    wait(1s)
    scenarios.move_clock(5h)
    expect previewed(ann, request).int_at("affected_pages") == 40
  })
}

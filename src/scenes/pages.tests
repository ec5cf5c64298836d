// Saving pages, and how they read.
import server/scenarios { anonymous, kill, start }
import ../main { with_server }
import ./clients { affected, approve, page_text, propose, save_page, sign_up }
import ./team { Team }

with scenarios

fn cite(rows: Size) -> Text {
  List
    .filled_by(rows, n => `{{#if:{{{fieldN|}}}|Field N: {{{fieldN}}}. }}`.replace("N", "{n}"))
    .join("")
}

fn books(count: Size) -> Text {
  List.filled_by(count, n => "* \{\{Cite|field1=Book {n}}}").join("\n")
}

test "a member saves a page, and it survives a crash" {
  with_server(() => {
    ann = sign_up("ann")
    expect save_page(anonymous(), "AC/DC", "A band.").status() == 401
    expect save_page(ann, "a|b", "A band.").status() == 400
    expect save_page(ann, "AC/DC", "A band.").status() == 201

    kill()
    start([])
    expect save_page(ann, "AC/DC", "A rock band.").status() == 200
  })
}

test "anyone reads a page expanded, and malformed markup isn't saved" {
  with_server(() => {
    ann = sign_up("ann")
    expect save_page(ann, "Paris", `{{#if:x|A city.}} {{Map}}`).status() == 201
    refused = save_page(ann, "Paris", `A {{Map`)
    expect refused.status() == 400
    expect refused.text_at("message") == "at byte 2, these braces aren't closed"
    expect anonymous().get("/pages/Paris").text_at("expanded.text") == "A city. [[Template:Map]]"
    expect anonymous().get("/pages/paris").status() == 404
  })
}

test "brackets pair from the left, and a single one opens no link" {
  with_server(() => {
    team = Team()
    team.publish("Link", `See {{{1}}}.`)
    pages = [
      (`{{Link|[[[a|b]]]}}`, "See [[[a|b]]]."),
      (`{{Link|[[a|b]]]|c}}`, "See [[a|b]]]."),
      (`{{Link|[a|b]}}`, "See [a."),
    ]

    for (text, expanded) in pages {
      _ = save_page(team.ann, "P", text)
      expect page_text("P") == expanded
    }
  })
}

test "a long list of citations isn't too large, and doesn't block an edit that adds unused rows" {
  set_time_limit(5m)
  with_server(() => {
    team = Team()
    Team { ann, bo, .. } = team
    team.publish("Cite", cite(100))
    expect save_page(ann, "Books", books(900)).status() == 201
    request = propose(ann, "Cite", cite(105))
    expect affected(bo, request) == [] and approve(bo, request) == "approved"
    expect save_page(ann, "More", books(4_000)).status() == 201
    expect page_text("More").ends_with("\n* Field 1: Book 3999.")
  })
}

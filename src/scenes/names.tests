// Which names pages and templates can have.
import server/scenarios
import ../main { with_server }
import ./clients {
  affected, decide, move_page, page_text, refusal, revert, save_page, sign_up, try_propose,
  try_revert,
}
import ./team { Team }

with scenarios

// These mean something in a URL, or in one of the routes.
const name_pieces: List<Text> = [".", "..", "/", `\`, ";", "?", "%2e", "+", " é", "/history"]

test "a template can't be proposed under a name that it couldn't be reverted by" {
  with_server(() => {
    Team { admin, ann, .. } = Team()
    expect try_revert(admin, "../Header", 1, 0).text_at("error") == "odd_path"
    expect try_propose(ann, "../Header", "text").text_at("error") == "bad_name"
  })
}

test "nothing can be named by the replacement character alone, which no route can find" {
  with_server(() => {
    ann = sign_up("ann")
    expect refusal(save_page(ann, "\u{fffd}", "")) == (404, "not_found")
    _ = save_page(ann, "A", "")
    expect refusal(move_page(ann, "A", "\u{fffd}")) == (400, "bad_name")
    expect refusal(try_propose(ann, "\u{fffd}", "text")) == (400, "bad_name")
  })
}

test "a name works in every route that takes one, or in none" {
  set_time_limit(5m)
  pairs = name_pieces.flat_map(first => name_pieces.map(second => first + second))
  with_server(() => {
    team = Team()
    Team { admin, ann, bo, .. } = team
    _ = save_page(ann, "Moving", "")
    for name in Set.of(name_pieces + pairs) {
      moved = move_page(ann, "Moving", name)
      if save_page(ann, name, "").status() == 400 {
        expect (name, try_propose(ann, name, "text").status()) == (name, 400)
        expect (name, refusal(moved)) == (name, (400, "bad_name"))
        continue
      }

      expect moved.text_at("title") == name and move_page(ann, name, "Moving").status() == 200
      escaped = name.percent_encode()
      team.publish(name, "text")
      expect ann.get("/templates/{escaped}").text_at("name") == name
      expect ann.get("/templates/{escaped}/history").int_at("items.size") == 1
      expect save_page(ann, name, "\{\{{name}}}").text_at("title") == name
      expect page_text(escaped) == "text"

      review = revert(admin, name, 1, 0)
      expect affected(bo, review) == ["{name} unresolved"]
      expect bo.get("{review}/pages/{escaped}").text_at("kind") == "unresolved"
      expect decide(bo, review, "reject") == "rejected"
    }
  })
}

// These tests run the real server on a simulated network, disk and clock.
import server/scenarios { anonymous, kill, start }
import ./clients { affected, propose, save_page, sign_up }

with scenarios

fn with_server(scene: fn()) { scenarios.run(main, scene) }

test "a member saves a page, and it survives a crash" {
  with_server(() => {
    ann = sign_up("ann")
    expect save_page(anonymous(), "AC/DC", "A band.").status() == 401
    expect save_page(ann, "a|b", "A band.").status() == 400
    expect save_page(ann, "AC/DC", "A band.").status() == 201

    kill()
    start([])
    expect save_page(ann, "AC/DC", "A rock band.").status() == 200
  })
}

test "anyone reads a page expanded, and malformed markup isn't saved" {
  with_server(() => {
    ann = sign_up("ann")
    expect save_page(ann, "Paris", `{{#if:x|A city.}} {{Map}}`).status() == 201
    refused = save_page(ann, "Paris", `A {{Map`)
    expect refused.status() == 400
    expect refused.text_at("message") == "at byte 2, these braces aren't closed"
    expect anonymous().get("/pages/Paris").text_at("expanded.text") == "A city. [[Template:Map]]"
    expect anonymous().get("/pages/paris").status() == 404
  })
}

test "a proposal's preview groups the pages by their kind of difference" {
  with_server(() => {
    ann = sign_up("ann")
    for (title, text) in [("A", `{{Box|a}}`), ("B", `{{Box|b}}`), ("C", `{{Box}}`), ("D", "Box")] {
      _ = save_page(ann, title, text)
    }

    request = propose(ann, "Box", `{{{1|}}}`)
    expect affected(ann, request) == ["A replaced", "B replaced", "C blanked"]
    expect ann.get(request).int_at("groups.1.pages") == 2
    expect ann.get("/requests").int_at("items.size") == 1
    expect ann.get("{request}/text").body == `{"after":"{{{1|}}}"}`
    expect ann.get("{request}/pages/A").json_at("changes")
      == `[{"removed":"[[Template:Box]]","added":"a"}]`
    expect ann.get("{request}/pages/D").json_at("changes") == "[]"
    expect ann.get("/pages/A").text_at("expanded.text") == "[[Template:Box]]"

    first = ann.get("{request}/pages?kind=replaced&limit=1")
    rest = ann.get("{request}/pages?kind=replaced&from={first.text_at("next")}")
    expect rest.body == `{"items":[{"title":"B","kind":"replaced"}]}`
  })
}

// These tests run the real server on a simulated network, disk and clock.
import server/scenarios { anonymous, kill, start }
import ./clients { save_page, sign_up }

with scenarios

fn with_server(scene: fn()) { scenarios.run(main, scene) }

test "a member saves a page, and it survives a crash" {
  with_server(() => {
    ann = sign_up("ann")
    expect save_page(anonymous(), "AC/DC", "A band.").status() == 401
    expect save_page(ann, "a|b", "A band.").status() == 400
    expect save_page(ann, "AC/DC", "A band.").status() == 201

    kill()
    start([])
    expect save_page(ann, "AC/DC", "A rock band.").status() == 200
  })
}

test "anyone reads a page expanded, and malformed markup isn't saved" {
  with_server(() => {
    ann = sign_up("ann")
    expect save_page(ann, "Paris", `{{#if:x|A city.}} {{Map}}`).status() == 201
    refused = save_page(ann, "Paris", `A {{Map`)
    expect refused.status() == 400
    expect refused.text_at("message") == "at byte 2, these braces aren't closed"
    expect anonymous().get("/pages/Paris").text_at("expanded.text") == "A city. [[Template:Map]]"
    expect anonymous().get("/pages/paris").status() == 404
  })
}

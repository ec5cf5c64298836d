// The routes for pages. They aren't protected, so any member may save one.
import error
import json { Json }
import server/http { Anyone, Request, Response, SignedIn, WithSlashes }
import server/verbs { Verbs }
import ../actions
import ../source { SourceText }
import ../state { database }
import ./wire { ContentView }

pub fn add_routes(edit router: http.Router<Text>) {
  router.read("GET /pages/:title*", show)
  router.write("PUT /pages/:title*", save)
  router.write("POST /pages/:title*/move", move)
}

data NewText is Json { text: SourceText }
data NewTitle is Json { to: Text }
data PageSummary is Json { title: Text, revision: Int }
data PageView is Json { title: Text, revision: Int, text: Text, expanded: ContentView }

fn show(_: Anyone, request: Request, title: WithSlashes) -> PageView {
  database.read(request, state => {
    page = error.found(state.wiki.pages.get(title.text))
    expanded = wire.view_of(state.wiki.expand(page.source))
    PageView { title: title.text, revision: page.revision, text: page.source.text, expanded }
  })
}

fn save(caller: SignedIn<Text>, request: Request, title: WithSlashes, new: NewText) -> Response {
  name = wire.name_in(title)
  source = wire.source_of(new.text)
  database.write(request, caller, (state, tx) => {
    status: u16 = if state.wiki.pages.has(name) { 200 } else { 201 }
    revision = actions.save_page(edit state, tx, name, source)
    http.json_of(status, PageSummary { title: name, revision })
  })
}

fn move(caller: SignedIn<Text>, request: Request, title: WithSlashes, new: NewTitle) -> Response {
  to = wire.name_of(new.to)
  database.write(request, caller, (state, _) => {
    revision = actions.move_page(edit state, title.text, to)
    http.json_of(200, PageSummary { title: to, revision })
  })
}

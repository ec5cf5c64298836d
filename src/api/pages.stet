// The routes for pages. They aren't protected, so any member may save one.
import error
import json { Json }
import server/http { Request, Response, SignedIn, WithSlashes }
import server/verbs { Verbs }
import ../names { Name }
import ../state { database }
import ../wiki { SourceText }

pub fn add_routes(edit router: http.Router<Text>) { router.write("PUT /pages/:title*", save) }

data NewText is Json { text: SourceText }
data PageSummary is Json { title: Text, revision: Int }

fn save(caller: SignedIn<Text>, request: Request, title: WithSlashes, new: NewText) -> Response {
  name = error.check_field("title", Name.of(title.text), "isn't a valid name")
  database.write(request, caller, (state, tx) => {
    status: u16 = if state.wiki.pages.has(name) { 200 } else { 201 }
    page = state.wiki.save_page(name, new.text, tx.user_id)
    http.json_of(status, PageSummary { title: name, revision: page.revision })
  })
}

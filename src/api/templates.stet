// The routes for templates. They're protected, so none of these saves a new text.
import error
import json { Json }
import server/http { Anyone, Request, WithSlashes }
import server/verbs { Verbs }
import ../state { database }
import ./wire { Listing, Paging }

pub fn add_routes(edit router: http.Router<Text>) {
  router.read("GET /templates/:name*", show)
  router.read("GET /templates/:name*/history", list_history)
}

data TemplateView is Json { name: Text, revision: Int, text: Text }

fn show(_: Anyone, name: WithSlashes) -> TemplateView {
  template = error.found(database.state().wiki.templates.get(name.text))
  TemplateView {
    name: name.text,
    revision: template.revision,
    text: error.found(template.source).text,
  }
}

data RevisionView is Json { revision: Int, text: Text?, request: Text, at: Moment }

fn list_history(
  _: Anyone,
  request: Request,
  name: WithSlashes,
  paging: Paging,
) -> Listing<RevisionView> {
  database.read(request, state => {
    if not state.wiki.templates.has(name.text) { fail error.not_found() }
    rows = state.wiki.history.all().under(name.text).reversed()
    page = rows.page(paging.from, paging.limit, ((_, revision), saved) => {
      RevisionView { revision, text: saved.source?.text, request: saved.request, at: saved.at }
    })

    Listing { items: page.items, next: page.next }
  })
}

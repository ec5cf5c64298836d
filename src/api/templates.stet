// The routes for templates. They're protected, so none of these saves a new text.
import error
import json { Json }
import settings
import server/http { Anyone, Request, Response, WithSlashes }
import server/verbs { Verbs }
import ../actions { Revert }
import ../edit_request { Summary }
import ../review { Policy }
import ../roles { Administrator }
import ../state { database }
import ./wire { Listing, Paging }
import ./request_view { RequestView }

pub fn add_routes(edit router: http.Router<Text>) {
  router.read("GET /templates/:name*", show)
  router.read("GET /templates/:name*/history", list_history)
  router.write("POST /templates/:name*/revert", revert)
}

data TemplateView is Json { name: Text, revision: Int, text: Text }

fn show(_: Anyone, name: WithSlashes) -> TemplateView {
  template = error.found(database.state().wiki.templates.get(name.text))
  TemplateView {
    name: name.text,
    revision: template.revision,
    text: error.found(template.source).text,
  }
}

data RevisionView is Json { revision: Int, text: Text?, request: Text, at: Moment }

fn list_history(
  _: Anyone,
  request: Request,
  name: WithSlashes,
  paging: Paging,
) -> Listing<RevisionView> {
  database.read(request, state => {
    if not state.wiki.templates.has(name.text) { fail error.not_found() }
    rows = state.wiki.history.all().under(name.text).reversed()
    page = rows.page(paging.from, paging.limit, ((_, revision), saved) => {
      RevisionView { revision, text: saved.source?.text, request: saved.request, at: saved.at }
    })

    Listing { items: page.items, next: page.next }
  })
}

data NewRevert is Json { from: Int, to: Int, summary: Summary }

fn revert(caller: Administrator, request: Request, name: WithSlashes, new: NewRevert) -> Response {
  policy = settings.Given<Policy>.get()
  wanted = Revert { template: wire.name_in(name), from: new.from, to: new.to, summary: new.summary }
  database.write(request, caller, (state, tx) => {
    id = actions.revert(edit state, edit tx, wanted, policy)
    http.json_of(201, RequestView(state, id, tx.now))
  })
}

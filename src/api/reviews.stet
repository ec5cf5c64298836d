// The routes that review and decide requests.
import error
import json { Json }
import server/http { Request, Response, SignedIn }
import server/verbs { Verbs }
import ../actions { Chosen, SeenGroup }
import ../difference { Kind }
import ../roles { Reviewer }
import ../state { database }
import ./request_view { RequestView }

pub fn add_routes(edit router: http.Router<Text>) {
  router.write("POST /requests/:id/accept", accept)
  router.write("POST /requests/:id/approve", approve)
  router.write("POST /requests/:id/reject", reject)
  router.write("POST /requests/:id/withdraw", withdraw)
}

type SeenGroups = List<SeenGroup> where 1 <= it.size <= 200

// It has either `groups`, or `kind` and `version`.
data Accepted is Json { groups: SeenGroups?, kind: Kind?, version: Int? }

fn Accepted.chosen(self) -> Chosen {
  if @groups is some(groups) {
    error.check(@kind is none and @version is none, "`groups` takes no `kind` or `version`")
    return :groups(groups)
  }

  :kind(
    error.check_field("kind", @kind, "is needed"),
    error.check_field("version", @version, "is needed"),
  )
}

fn accept(reviewer: Reviewer, request: Request, id: Str, accepted: Accepted) -> Response {
  chosen = accepted.chosen()
  database.write(request, reviewer.caller, (state, tx) => {
    actions.accept(edit state, tx, id, chosen)
    http.json_of(200, RequestView(state, id, tx.now))
  })
}

fn approve(reviewer: Reviewer, request: Request, id: Str) -> Response {
  database.write(request, reviewer.caller, (state, tx) => {
    actions.approve(edit state, tx, id)
    http.json_of(200, RequestView(state, id, tx.now))
  })
}

fn reject(reviewer: Reviewer, request: Request, id: Str) -> Response {
  database.write(request, reviewer.caller, (state, tx) => {
    actions.reject(edit state, tx, id)
    http.json_of(200, RequestView(state, id, tx.now))
  })
}

fn withdraw(caller: SignedIn<Text>, request: Request, id: Str) -> Response {
  database.write(request, caller, (state, tx) => {
    actions.withdraw(edit state, tx, id)
    http.json_of(200, RequestView(state, id, tx.now))
  })
}

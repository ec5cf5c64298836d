// The routes that review and decide requests.
import json { Json }
import server/http { Request, Response, SignedIn }
import server/verbs { Verbs }
import ../actions
import ../difference { Kind }
import ../roles { Reviewer }
import ../state { database }
import ./request_view { RequestView }

pub fn add_routes(edit router: http.Router<Text>) {
  router.write("POST /requests/:id/accept", accept)
  router.write("POST /requests/:id/approve", approve)
  router.write("POST /requests/:id/reject", reject)
  router.write("POST /requests/:id/withdraw", withdraw)
}

data SeenGroup is Json { kind: Kind, version: Int }

fn accept(reviewer: Reviewer, request: Request, id: Str, seen: SeenGroup) -> Response {
  database.write(request, reviewer.caller, (state, tx) => {
    actions.accept(edit state, tx, id, seen.kind, seen.version)
    http.json_of(200, RequestView(state, id, tx.now))
  })
}

fn approve(reviewer: Reviewer, request: Request, id: Str) -> Response {
  database.write(request, reviewer.caller, (state, tx) => {
    actions.approve(edit state, tx, id)
    http.json_of(200, RequestView(state, id, tx.now))
  })
}

fn reject(reviewer: Reviewer, request: Request, id: Str) -> Response {
  database.write(request, reviewer.caller, (state, tx) => {
    actions.reject(edit state, tx, id)
    http.json_of(200, RequestView(state, id, tx.now))
  })
}

fn withdraw(caller: SignedIn<Text>, request: Request, id: Str) -> Response {
  database.write(request, caller, (state, tx) => {
    actions.withdraw(edit state, tx, id)
    http.json_of(200, RequestView(state, id, tx.now))
  })
}

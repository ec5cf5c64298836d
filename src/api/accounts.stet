// Signing up, logging in and out, and members' roles.
import error
import json { Json }
import server/http { Anyone, NoLimit, Request, Response, SignedIn }
import server/members
import server/verbs { Verbs }
import ../actions
import ../roles { Administrator, Role }
import ../state { database }

pub fn add_routes(edit router: http.Router<Text>) {
  router.write("POST /logout", log_out)
  router.read("GET /members/:id", show)
  router.write("PUT /members/:id/role", set_role)

  // These hash a password, so they get a longer time limit.
  router.with(members.slow, group => {
    group.write("POST /join", join)
    group.write("POST /login", log_in)
  })
}

// server/members limits the rate of these two itself.
fn join(_: Anyone<NoLimit>, request: Request) -> Response {
  members.sign_up_by_name(request, database)
}

fn log_in(_: Anyone<NoLimit>, request: Request) -> Response {
  members.log_in_by_name(request, database)
}

fn log_out(caller: SignedIn<Text>, request: Request) -> Response {
  members.log_out(request, caller, database)
}

data MemberView is Json { id: Text, name: Text, role: Role }

fn show(_: SignedIn<Text>, id: Str) -> MemberView {
  member = error.found(database.members().get(id))
  MemberView { id, name: member.name, role: Role.all[member.role] }
}

data NewRole is Json { role: Role }

fn set_role(caller: Administrator, request: Request, id: Str, new: NewRole) -> Response {
  if new.role is :editor { void_most_acceptances(caller, request, id) }
  database.write(request, caller, (state, tx) => {
    members.set_role(edit tx, id, Int(new.role), members.as_staff(caller), database)
    if new.role is :editor { actions.void_acceptances(edit state, id) }
    http.empty(204)
  })
}

const groups_per_change = 2_000

// A reviewer may have accepted more groups than one change can rewrite, and mustn't keep the role
// by that. This comes before the role changes, so that a crash leaves no former reviewer's
// acceptance.
fn void_most_acceptances(caller: Administrator, request: Request, id: Str) {
  if database.members().get(id)?.role != roles.reviewer { return }
  keys = database.read(request, state => {
    state.open_ids().flat_map(open => state.groups.resting_on(open, id))
  })

  if keys.size <= groups_per_change { return }
  for batch in keys.chunks(groups_per_change) {
    database.change(caller, (state, _) => actions.void_groups(edit state, batch, id))
  }
}

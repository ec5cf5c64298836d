// Signing up, logging in and out, and members' roles.
import error
import json { Json }
import server/http { Anyone, NoLimit, Request, Response, SignedIn }
import server/members
import server/verbs { Verbs }
import ../demotion
import ../roles { Administrator, Role }
import ../state { database }

pub fn add_routes(edit router: http.Router<Text>) {
  router.write("POST /logout", log_out)
  router.read("GET /members/:id", show)
  router.write("PUT /members/:id/role", set_role)

  // These hash a password, so they get a longer time limit.
  router.with(members.slow, group => {
    group.write("POST /join", join)
    group.write("POST /login", log_in)
  })
}

// server/members limits the rate of these two itself.
fn join(_: Anyone<NoLimit>, request: Request) -> Response {
  members.sign_up_by_name(request, database)
}

fn log_in(_: Anyone<NoLimit>, request: Request) -> Response {
  members.log_in_by_name(request, database)
}

fn log_out(caller: SignedIn<Text>, request: Request) -> Response {
  members.log_out(request, caller, database)
}

data MemberView is Json { id: Text, name: Text, role: Role }

fn show(_: SignedIn<Text>, id: Str) -> MemberView {
  member = error.found(database.members().get(id))
  MemberView { id, name: member.name, role: Role.all[member.role] }
}

data NewRole is Json { role: Role }

fn set_role(caller: Administrator, request: Request, id: Str, new: NewRole) -> Response {
  if new.role is :editor { demotion.prepare(caller, request, id) }
  database.write(request, caller, (state, tx) => {
    members.set_role(edit tx, id, Int(new.role), members.as_staff(caller), database)
    if new.role is :editor { demotion.finish(edit state, id) }
    http.empty(204)
  })
}

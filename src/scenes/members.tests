// Signing out, and changing roles.
import server/scenarios
import ../main { with_server }
import ./clients {
  accept, accept_all, log_in, new_member, propose, refusal, save_page, set_role, sign_up,
}
import ./team { Team }

with scenarios

test "a token stops working once its member has logged out" {
  with_server(() => {
    ann = sign_up("ann")
    expect ann.post("/logout", "").status() == 204
    expect save_page(ann, "A", "text").status() == 401
  })
}

test "an administrator sets roles, and a former reviewer's acceptances stop counting" {
  with_server(() => {
    Team { admin, ann, bo, cy } = Team()
    _ = save_page(ann, "A", `{{Box}}`)
    request = propose(ann, "Box", "box")
    accept_all(bo, request)
    bo_id = ann.get(request).text_at("groups.0.acceptances.0.reviewer")
    expect ann.get("/members/{bo_id}").text_at("role") == "reviewer"
    expect set_role(cy, bo_id, "editor").status() == 403

    expect set_role(admin, bo_id, "editor").status() == 204
    expect ann.get(request).text_at("blocked_by") == "needs_review"
    expect accept(bo, bo.get(request), 0).status() == 403
  })
}

test "nobody can make an administrator an editor" {
  with_server(() => {
    admin = log_in("admin")
    (eve, eve_id) = new_member("eve", "administrator")
    for caller in [eve, admin] {
      expect refusal(set_role(caller, eve_id, "editor")) == (403, "outranked")
    }
  })
}

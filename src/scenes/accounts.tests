// Joining, logging in and roles.
import json
import server/scenarios { anonymous, as_user }
import ../helpers/orders { set_up, three_pages }
import ../helpers/people { admin, enter, give_role, hire }
import ../helpers/runs { begin }
import ../main { with_server }

with scenarios

test "a lead gives roles up to their own, to people below them" {
  with_server(() => {
    (lia, ann) = (hire("lia", "lead"), hire("ann", "developer"))
    expect give_role(ann, "ann", "lead") == 403
    expect give_role(lia, "ann", "admin") == 403
    expect give_role(lia, "admin", "visitor") == 403
    expect give_role(lia, "nobody", "developer") == 404
    expect ann.post("/endpoints", `{"name":"orders"}`).status() == 403

    expect give_role(lia, "ann", "lead") == 204
    expect ann.post("/endpoints", `{"name":"orders"}`).status() == 201
  })
}

test "whoever can join can be given a role" {
  with_server(() => {
    for name in ["José Peña", "a%b", "a+b", "who?", "@ana", "ana@taller.example"] {
      body = json.object().put("name", name).put("password", "a long password").finish()
      person = as_user(name).with_login(anonymous().post("/join", body))
      expect give_role(admin(), name.percent_encode(), "developer") == 204
      expect person.get("/endpoints").status() == 200
    }
  })
}

test "a new password replaces the old one" {
  with_server(() => {
    change = `{"old_password":"ann password","new_password":"a better one"}`
    expect enter("/join", "ann").put("/password", change).status() == 200
    expect anonymous().post("/login", "name=ann&password=ann+password", :form).status() == 401
    expect anonymous().post("/login", "name=ann&password=a+better+one", :form).status() == 200
  })
}

test "someone who's shut out keeps their sessions, which nobody can delete until they're back" {
  with_server(() => {
    (ann, lia) = (set_up(three_pages), hire("lia", "lead"))
    run = begin(ann)
    report = run.finish()
    expect give_role(lia, "ann", "visitor") == 204
    expect ann.get("{run.path}/report").status() == 403 and ann.delete(run.path).status() == 403
    expect admin().delete(run.path).status() == 404
    expect lia.get("/endpoints/orders/results").text_at("results.0.developer") == "ann"

    expect give_role(lia, "ann", "developer") == 204
    expect ann.get("{run.path}/report").body == report.body
    expect ann.delete(run.path).status() == 204
  })
}

test "logging out ends only the token that it was sent with" {
  with_server(() => {
    _ = hire("ann", "developer")
    (first, second) = (enter("/login", "ann"), enter("/login", "ann"))
    expect second.post("/logout", "").status() == 204
    expect second.get("/sessions").status() == 401 and first.get("/sessions").status() == 200
  })
}

test "the health check needs no token" {
  with_server(() => {
    reply = anonymous().get("/healthz")
    expect reply.status() == 200 and reply.body == "ok"
  })
}

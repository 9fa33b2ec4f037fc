import server/scenarios { anonymous, as_user, set_disk_fault }
import ./helpers {
  add_company, add_member, draft_body, log_in, member, set_access, try_log_in, with_server,
}

with scenarios

test "only an admin manages members" {
  with_server(() => {
    lea = member("lea", "lead")
    body = `{"name":"eve","password":"eve password","role":"admin"}`
    expect lea.post("/members", body).status() == 403
    expect lea.get("/members").status() == 403
    expect log_in("admin").get("/members").int_at("items.size") == 2
    expect try_log_in("lea", "lea password").text_at("role") == "lead"
  })
}

test "a change of role applies at once, and a disabled member is shut out" {
  with_server(() => {
    admin = log_in("admin")
    path = "/members/{add_member(admin, "ray", "researcher")}/access"
    (ray, draft) = (log_in("ray"), draft_body([add_company("acme")]))
    expect ray.post("/drafts", draft).status() == 403

    expect admin.put(path, `{"role":"steward","disabled":false}`).text_at("role") == "steward"
    expect ray.post("/drafts", draft).status() == 201

    expect admin.put(path, `{"role":"steward","disabled":true}`).status() == 200
    expect ray.post("/drafts", draft).status() == 401
    expect try_log_in("ray", "ray password").status() == 403

    expect admin.put(path, `{"role":"steward","disabled":false}`).status() == 200
    expect log_in("ray").post("/drafts", draft).status() == 201
    expect admin.put("/members/nobody/access", `{"role":"lead","disabled":false}`).status() == 404
  })
}

test "a member changes their password, and an admin resets it" {
  with_server(() => {
    admin = log_in("admin")
    id = add_member(admin, "ray", "researcher")
    changed =
      log_in("ray").post("/password", `{"password":"ray password","new_password":"second word"}`)
    ray = as_user("ray").with_login(changed)
    expect try_log_in("ray", "ray password").status() == 401
    expect try_log_in("ray", "second word").status() == 200

    expect admin.put("/members/{id}/password", `{"password":"third word"}`).status() == 204
    expect ray.post("/logout", "").status() == 401
    expect try_log_in("ray", "third word").status() == 200
  })
}

test "while the disk is full, a change of access is refused, and the server still says it's up" {
  with_server(() => {
    admin = log_in("admin")
    id = add_member(admin, "ray", "researcher")
    ray = log_in("ray")
    set_disk_fault(:full)
    expect set_access(admin, id, "researcher", disabled: true).status() == 507
    expect ray.get("/releases").status() == 200 and anonymous().get("/healthz").status() == 200
  })
}

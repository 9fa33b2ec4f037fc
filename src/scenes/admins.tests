// Admins set each other's access, and their own.
import tasks
import server/scenarios { Reply, TestClient, start }
import ./helpers {
  add_company, add_member, approval, draft, draft_body, first_admin_id, log_in, publish, set_access,
  try_log_in, with_server,
}

with scenarios

fn enabled_admins(admin: TestClient) -> List<Text> {
  listed = admin.get("/members")
  List
    .filled_by(listed.int_at("items.size"), i => "items.{i}")
    .filter(it => listed.text_at("{it}.role") == "admin")
    .filter(it => listed.json_at("{it}.disabled") == "false")
    .map(it => listed.text_at("{it}.name"))
}

fn is_last_admin(reply: Reply) -> Bool {
  reply.status() == 409 and reply.text_at("error") == "last_admin"
}

test "an admin who leaves releases nothing more, and their releases still name them" {
  with_server(() => {
    admin = log_in("admin")
    bob_id = add_member(admin, "bob", "admin")
    bob = log_in("bob")
    _ = publish(bob, [add_company("acme")])
    path = draft(bob, [add_company("bolt")])
    approved = approval(bob, path)

    disabled = set_access(admin, bob_id, "admin", disabled: true)
    expect disabled.status() == 200
    expect disabled.text_at("role") == "admin" and disabled.json_at("disabled") == "true"
    expect bob.post("{path}/release", approved).status() == 401
    expect try_log_in("bob", "bob password").status() == 403
    expect admin.get("/releases/1").text_at("released_by") == "bob"

    expect set_access(admin, bob_id, "researcher").status() == 200
    expect bob.get("/releases").status() == 401
    expect log_in("bob").post("/drafts", draft_body([add_company("cask")])).status() == 403
  })
}

test "an admin steps down only while another is enabled" {
  with_server(() => {
    admin = log_in("admin")
    admin_id = first_admin_id(admin)
    expect is_last_admin(set_access(admin, admin_id, "admin", disabled: true))
    expect is_last_admin(set_access(admin, admin_id, "lead"))
    expect enabled_admins(admin) == ["admin"]

    bob_id = add_member(admin, "bob", "admin")
    expect set_access(admin, bob_id, "admin", disabled: true).status() == 200
    expect is_last_admin(set_access(admin, admin_id, "lead"))

    expect set_access(admin, bob_id, "admin").status() == 200
    expect set_access(admin, admin_id, "lead").status() == 200
    expect admin.get("/members").status() == 403
  })
}

test "no admin resets an admin's password" {
  with_server(() => {
    admin = log_in("admin")
    admin_id = first_admin_id(admin)
    bob_id = add_member(admin, "bob", "admin")
    expect set_access(admin, bob_id, "admin", disabled: each(false, true)).status() == 200
    for id in [admin_id, bob_id] {
      expect admin.put("/members/{id}/password", `{"password":"another password"}`).status() == 403
    }
  })
}

test "a restart gives no access back to the member in ADMIN_NAME, but a new name gets in" {
  with_server(() => {
    admin = log_in("admin")
    admin_id = first_admin_id(admin)
    bob_id = add_member(admin, "bob", "admin")
    expect set_access(log_in("bob"), admin_id, "admin", disabled: true).status() == 200
    start(["ADMIN_NAME=admin", "ADMIN_PASSWORD=admin password"])
    expect try_log_in("admin", "admin password").status() == 403
    expect try_log_in("bob", "bob password").status() == 200

    // This is how README.md says to get back in.
    start(["ADMIN_NAME=rescue", "ADMIN_PASSWORD=rescue password"])
    rescue = log_in("rescue")
    expect set_access(rescue, bob_id, "researcher").status() == 200
    expect set_access(rescue, admin_id, "lead").status() == 200
    for name in ["admin", "bob"] {
      start(["ADMIN_NAME={name}", "ADMIN_PASSWORD={name} password"])
      expect enabled_admins(rescue) == ["rescue"]
    }
  })
}

test "when the only two admins remove each other or themselves at once, one is left" {
  (role, disabled) = each(("admin", true), ("lead", false))
  is_mutual = each(true, false)
  with_server(() => {
    admin = log_in("admin")
    admin_id = first_admin_id(admin)
    ids = [admin_id, add_member(admin, "bob", "admin")]
    admins = [admin, log_in("bob")]
    statuses = simulate(only: [], () => tasks.map_index(2, i => {
      set_access(admins[i], ids[if is_mutual { 1 - i } else { i }], role, disabled).status()
    }))

    first = statuses.find(200) else panic("neither was removed")
    expect statuses[1 - first] == if not is_mutual { 409 } else if disabled { 401 } else { 403 }
    left = if is_mutual { first } else { 1 - first }
    expect enabled_admins(admins[left]) == [["admin", "bob"][left]]
  })
}

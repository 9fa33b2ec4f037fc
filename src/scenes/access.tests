// Each member has just the access that an admin last gave them, and an admin is always left.
import random
import tasks
import server/scenarios { Reply, TestClient, power_loss, start, wait }
import ./helpers {
  add_company, add_member, approval, draft, draft_body, first_admin_id, log_in, member, publish,
  set_access, try_log_in, with_server,
}

with scenarios

test "only an admin manages members" {
  with_server(() => {
    lea = member("lea", "lead")
    body = `{"name":"eve","password":"eve password","role":"admin"}`
    expect lea.post("/members", body).status() == 403
    expect lea.get("/members").status() == 403
    expect log_in("admin").get("/members").int_at("items.size") == 2
    expect try_log_in("lea", "lea password").text_at("role") == "lead"
  })
}

test "a change of role applies at once, and a disabled member is shut out" {
  with_server(() => {
    admin = log_in("admin")
    path = "/members/{add_member(admin, "ray", "researcher")}/access"
    (ray, draft) = (log_in("ray"), draft_body([add_company("acme")]))
    expect ray.post("/drafts", draft).status() == 403

    expect admin.put(path, `{"role":"steward","disabled":false}`).text_at("role") == "steward"
    expect ray.post("/drafts", draft).status() == 201

    expect admin.put(path, `{"role":"steward","disabled":true}`).status() == 200
    expect ray.post("/drafts", draft).status() == 401
    expect try_log_in("ray", "ray password").status() == 403

    expect admin.put(path, `{"role":"steward","disabled":false}`).status() == 200
    expect log_in("ray").post("/drafts", draft).status() == 201
    expect admin.put("/members/nobody/access", `{"role":"lead","disabled":false}`).status() == 404
  })
}

fn enabled_admins(admin: TestClient) -> List<Text> {
  listed = admin.get("/members")
  List
    .filled_by(listed.int_at("items.size"), i => "items.{i}")
    .filter(it => listed.text_at("{it}.role") == "admin")
    .filter(it => listed.json_at("{it}.disabled") == "false")
    .map(it => listed.text_at("{it}.name"))
}

fn is_last_admin(reply: Reply) -> Bool {
  reply.status() == 409 and reply.text_at("error") == "last_admin"
}

test "an admin who leaves releases nothing more, and their releases still name them" {
  with_server(() => {
    admin = log_in("admin")
    bob_id = add_member(admin, "bob", "admin")
    bob = log_in("bob")
    _ = publish(bob, [add_company("acme")])
    path = draft(bob, [add_company("bolt")])
    approved = approval(bob, path)

    disabled = set_access(admin, bob_id, "admin", disabled: true)
    expect disabled.status() == 200
    expect disabled.text_at("role") == "admin" and disabled.json_at("disabled") == "true"
    expect bob.post("{path}/release", approved).status() == 401
    expect try_log_in("bob", "bob password").status() == 403
    expect admin.get("/releases/1").text_at("released_by") == "bob"

    expect set_access(admin, bob_id, "researcher").status() == 200
    expect bob.get("/releases").status() == 401
    expect log_in("bob").post("/drafts", draft_body([add_company("cask")])).status() == 403
  })
}

test "an admin steps down only while another is enabled" {
  with_server(() => {
    admin = log_in("admin")
    admin_id = first_admin_id(admin)
    expect is_last_admin(set_access(admin, admin_id, "admin", disabled: true))
    expect is_last_admin(set_access(admin, admin_id, "lead"))
    expect enabled_admins(admin) == ["admin"]

    bob_id = add_member(admin, "bob", "admin")
    expect set_access(admin, bob_id, "admin", disabled: true).status() == 200
    expect is_last_admin(set_access(admin, admin_id, "lead"))

    expect set_access(admin, bob_id, "admin").status() == 200
    expect set_access(admin, admin_id, "lead").status() == 200
    expect admin.get("/members").status() == 403
  })
}

test "a restart gives no access back to the member in ADMIN_NAME, but a new name gets in" {
  with_server(() => {
    admin = log_in("admin")
    admin_id = first_admin_id(admin)
    bob_id = add_member(admin, "bob", "admin")
    expect set_access(log_in("bob"), admin_id, "admin", disabled: true).status() == 200
    start(["ADMIN_NAME=admin", "ADMIN_PASSWORD=admin password"])
    expect try_log_in("admin", "admin password").status() == 403
    expect try_log_in("bob", "bob password").status() == 200

    // This is how README.md says to get back in.
    start(["ADMIN_NAME=rescue", "ADMIN_PASSWORD=rescue password"])
    rescue = log_in("rescue")
    expect set_access(rescue, bob_id, "researcher").status() == 200
    expect set_access(rescue, admin_id, "lead").status() == 200
    for name in ["admin", "bob"] {
      start(["ADMIN_NAME={name}", "ADMIN_PASSWORD={name} password"])
      expect enabled_admins(rescue) == ["rescue"]
    }
  })
}

test "when the only two admins remove each other or themselves at once, one is left" {
  (role, disabled) = each(("admin", true), ("lead", false))
  is_mutual = each(true, false)
  with_server(() => {
    admin = log_in("admin")
    admin_id = first_admin_id(admin)
    ids = [admin_id, add_member(admin, "bob", "admin")]
    admins = [admin, log_in("bob")]
    statuses = simulate(only: [], () => tasks.map_index(2, i => {
      set_access(admins[i], ids[if is_mutual { 1 - i } else { i }], role, disabled).status()
    }))

    first = statuses.find(200) else panic("neither was removed")
    expect statuses[1 - first] == if not is_mutual { 409 } else if disabled { 401 } else { 403 }
    left = if is_mutual { first } else { 1 - first }
    expect enabled_admins(admins[left]) == [["admin", "bob"][left]]
  })
}

// From lowest to highest.
type Role = researcher | steward | lead | admin

// A member, and what the server should think of them.
data Person {
  name: Text,
  id: Text,
  client: TestClient,
  role: Role = :admin,
  disabled: Bool = false,
  has_session: Bool = true,
}

fn Person.status_for(self, needed: Role, if_allowed: Int) -> Int {
  if not @has_session { 401 } else if Int(@role) < Int(needed) { 403 } else { if_allowed }
}

// Tries a route of each role, without changing anything.
fn Person.check_access(self) {
  approved = `{"revision":1,"based_on":0}`
  expect @client.get("/releases").status() == @status_for(:researcher, 200)
  expect @client.delete("/drafts/none").status() == @status_for(:steward, 404)
  expect @client.post("/drafts/none/release", approved).status() == @status_for(:lead, 404)
  expect @client.get("/members").status() == @status_for(:admin, 200)
}

// Has anyone try to set anyone's access.
fn set_access_at_random(edit people: List<Person>, edit rng: random.Rng) {
  (by, whose) = (people[rng.below(people.size)], rng.below(people.size))
  role = if rng.below(3) == 0 { Role.admin } else { Role.all[rng.below(4)] }
  disabled = rng.below(3) == 0

  var next = copy people
  has_session = people[whose].has_session and not disabled
  next[whose] = Person { ..people[whose], role, disabled, has_session }
  keeps_admin = next.any(it => it.role is :admin and not it.disabled)

  status = set_access(by.client, people[whose].id, role.name, disabled).status()
  expect status == by.status_for(:admin, if keeps_admin { 200 } else { 409 })
  if status == 200 { people = next }
}

test "everyone has just the access that an admin last gave them, and an admin is left" (seed: u64) {
  set_time_limit(5m)
  var rng = random.new(seed)
  with_server(() => {
    admin = log_in("admin")
    var people: List<Person> = [Person { name: "admin", id: first_admin_id(admin), client: admin }]
    for name in ["bob", "cat"] {
      id = add_member(admin, name, "admin")
      people.push(Person { name, id, client: log_in(name) })
    }

    for _ in 0..100 {
      set_access_at_random(edit people, edit rng)
      if rng.below(20) == 0 {
        power_loss()
        start([])
      }

      for edit person in people {
        person.check_access()
        if person.has_session { continue }
        login = try_log_in(person.name, "{person.name} password")
        expect login.status() == if person.disabled { 403 } else { 200 }
        if not person.disabled {
          person.client = scenarios.as_user(person.name).with_login(login)
          person.has_session = true
        }
      }
    }
  })
}

test "a write that's under way when its sender loses access changes nothing" {
  disabled = each(true, false)
  with_server(() => {
    admin = log_in("admin")
    (bob_id, ray_id) = (add_member(admin, "bob", "admin"), add_member(admin, "ray", "researcher"))
    bob = log_in("bob")
    path = draft(bob, [add_company("acme")])
    writes: List<(Text, Text, Text)> = [
      ("POST", "/drafts", draft_body([add_company("bolt")])),
      ("PUT", path, draft_body([add_company("bolt")])),
      ("POST", "{path}/release", approval(bob, path)),
      ("POST", "/members", `{"name":"eve","password":"eve password","role":"admin"}`),
      ("PUT", "/members/{bob_id}/access", `{"role":"admin","disabled":false}`),
      ("PUT", "/members/{ray_id}/access", `{"role":"admin","disabled":false}`),
      ("PUT", "/members/{ray_id}/password", `{"password":"another password"}`),
    ]
    drafts = admin.get("/drafts").body

    // Bob is still an admin when his headers arrive, and no longer one when his bodies have.
    statuses = tasks.map_index(writes.size + 1, i => if writes.get(i) is some((method, to, body)) {
      bob.with_slow_body(2s).call(method, to, body).status()
    } else {
      wait(1s)
      set_access(admin, bob_id, if disabled { "admin" } else { "researcher" }, disabled).status()
    })

    expect statuses == writes.map(_ => if disabled { 401 } else { 403 }) + [200]
    expect admin.get("/drafts").body == drafts and admin.get("/releases").int_at("items.size") == 0
    expect admin.get("/members").int_at("items.size") == 3
    expect try_log_in("ray", "ray password").text_at("role") == "researcher"
  })
}

test "no release is saved after its lead has lost access, however the two are ordered" {
  disabled = each(true, false)
  with_server(() => {
    admin = log_in("admin")
    bob_id = add_member(admin, "bob", "admin")
    bob = log_in("bob")
    path = draft(bob, [add_company("acme")])
    approved = approval(bob, path)
    replies = simulate(only: [], () => tasks.map_index(2, i => if i == 0 {
      bob.post("{path}/release", approved)
    } else {
      expect set_access(admin, bob_id, "steward", disabled).status() == 200
      admin.get("/releases")
    }))

    expect admin.get("/releases").body == replies[1].body
    is_released = replies[1].int_at("items.size") == 1
    expect replies[0].status() == if is_released { 201 } else if disabled { 401 } else { 403 }
  })
}

// Whoever loses access, in whatever role, has lost it.
import random
import tasks
import server/scenarios { TestClient, power_loss, start, wait }
import ./helpers {
  add_company, add_member, approval, draft, draft_body, first_admin_id, log_in, set_access,
  try_log_in, with_server,
}

with scenarios

// From lowest to highest.
type Role = researcher | steward | lead | admin

// A member, and what the server should think of them.
data Person {
  name: Text,
  id: Text,
  client: TestClient,
  role: Role = :admin,
  disabled: Bool = false,
  has_session: Bool = true,
}

fn Person.status_for(self, needed: Role, if_allowed: Int) -> Int {
  if not @has_session { 401 } else if Int(@role) < Int(needed) { 403 } else { if_allowed }
}

// Tries a route of each role, without changing anything.
fn Person.check_access(self) {
  approved = `{"revision":1,"based_on":0}`
  expect @client.get("/releases").status() == @status_for(:researcher, 200)
  expect @client.delete("/drafts/none").status() == @status_for(:steward, 404)
  expect @client.post("/drafts/none/release", approved).status() == @status_for(:lead, 404)
  expect @client.get("/members").status() == @status_for(:admin, 200)
}

// Has anyone try to set anyone's access.
fn set_access_at_random(edit people: List<Person>, edit rng: random.Rng) {
  (by, whose) = (people[rng.below(people.size)], rng.below(people.size))
  role = if rng.below(3) == 0 { Role.admin } else { Role.all[rng.below(4)] }
  disabled = rng.below(3) == 0

  var next = copy people
  has_session = people[whose].has_session and not disabled
  next[whose] = Person { ..people[whose], role, disabled, has_session }
  keeps_admin = next.any(it => it.role is :admin and not it.disabled)

  status = set_access(by.client, people[whose].id, role.name, disabled).status()
  expect status == by.status_for(:admin, if keeps_admin { 200 } else { 409 })
  if status == 200 { people = next }
}

test "everyone has just the access that an admin last gave them, and an admin is left" (seed: u64) {
  set_time_limit(5m)
  var rng = random.new(seed)
  with_server(() => {
    admin = log_in("admin")
    var people: List<Person> = [Person { name: "admin", id: first_admin_id(admin), client: admin }]
    for name in ["bob", "cat"] {
      id = add_member(admin, name, "admin")
      people.push(Person { name, id, client: log_in(name) })
    }

    for _ in 0..100 {
      set_access_at_random(edit people, edit rng)
      if rng.below(20) == 0 {
        power_loss()
        start([])
      }

      for edit person in people {
        person.check_access()
        if person.has_session { continue }
        login = try_log_in(person.name, "{person.name} password")
        expect login.status() == if person.disabled { 403 } else { 200 }
        if not person.disabled {
          person.client = scenarios.as_user(person.name).with_login(login)
          person.has_session = true
        }
      }
    }
  })
}

test "a write that's under way when its sender loses access changes nothing" {
  disabled = each(true, false)
  with_server(() => {
    admin = log_in("admin")
    (bob_id, ray_id) = (add_member(admin, "bob", "admin"), add_member(admin, "ray", "researcher"))
    bob = log_in("bob")
    path = draft(bob, [add_company("acme")])
    writes: List<(Text, Text, Text)> = [
      ("POST", "/drafts", draft_body([add_company("bolt")])),
      ("PUT", path, draft_body([add_company("bolt")])),
      ("POST", "{path}/release", approval(bob, path)),
      ("POST", "/members", `{"name":"eve","password":"eve password","role":"admin"}`),
      ("PUT", "/members/{bob_id}/access", `{"role":"admin","disabled":false}`),
      ("PUT", "/members/{ray_id}/access", `{"role":"admin","disabled":false}`),
      ("PUT", "/members/{ray_id}/password", `{"password":"another password"}`),
    ]
    drafts = admin.get("/drafts").body

    // Bob is still an admin when his headers arrive, and no longer one when his bodies have.
    statuses = tasks.map_index(writes.size + 1, i => if writes.get(i) is some((method, to, body)) {
      bob.with_slow_body(2s).call(method, to, body).status()
    } else {
      wait(1s)
      set_access(admin, bob_id, if disabled { "admin" } else { "researcher" }, disabled).status()
    })

    expect statuses == writes.map(_ => if disabled { 401 } else { 403 }) + [200]
    expect admin.get("/drafts").body == drafts and admin.get("/releases").int_at("items.size") == 0
    expect admin.get("/members").int_at("items.size") == 3
    expect try_log_in("ray", "ray password").text_at("role") == "researcher"
  })
}

test "no release is saved after its lead has lost access, however the two are ordered" {
  disabled = each(true, false)
  with_server(() => {
    admin = log_in("admin")
    bob_id = add_member(admin, "bob", "admin")
    bob = log_in("bob")
    path = draft(bob, [add_company("acme")])
    approved = approval(bob, path)
    replies = simulate(only: [], () => tasks.map_index(2, i => if i == 0 {
      bob.post("{path}/release", approved)
    } else {
      expect set_access(admin, bob_id, "steward", disabled).status() == 200
      admin.get("/releases")
    }))

    expect admin.get("/releases").body == replies[1].body
    is_released = replies[1].int_at("items.size") == 1
    expect replies[0].status() == if is_released { 201 } else if disabled { 401 } else { 403 }
  })
}

test "a session that begins while its member is being disabled ends too" {
  logs_in = each(true, false)
  with_server(() => {
    admin = log_in("admin")
    bob_id = add_member(admin, "bob", "admin")
    bob = log_in("bob")
    replies = simulate(only: [], () => tasks.map_index(2, i => if i == 0 {
      set_access(admin, bob_id, "admin", disabled: true)
    } else if logs_in {
      try_log_in("bob", "bob password")
    } else {
      bob.post("/password", `{"password":"bob password","new_password":"another password"}`)
    }))

    // It doesn't come back when he's enabled again.
    expect replies[0].status() == 200 and set_access(admin, bob_id, "admin").status() == 200
    if replies[1].status() == 200 {
      expect scenarios.as_user("bob").with_login(replies[1]).get("/releases").status() == 401
    } else {
      expect replies[1].status() == if logs_in { 403 } else { 401 }
    }
  })
}

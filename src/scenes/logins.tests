// Passwords and sessions. What a member may do once they've logged in is in access.tests.
import tasks
import server/scenarios { TestClient, as_user, kill, start, wait }
import ./helpers { add_member, first_admin_id, log_in, set_access, try_log_in, with_server }

with scenarios

test "a member changes their password, and an admin resets it" {
  with_server(() => {
    admin = log_in("admin")
    id = add_member(admin, "ray", "researcher")
    changed =
      log_in("ray").post("/password", `{"password":"ray password","new_password":"second word"}`)
    ray = as_user("ray").with_login(changed)
    expect try_log_in("ray", "ray password").status() == 401
    expect try_log_in("ray", "second word").status() == 200

    expect admin.put("/members/{id}/password", `{"password":"third word"}`).status() == 204
    expect ray.post("/logout", "").status() == 401
    expect try_log_in("ray", "third word").status() == 200
  })
}

test "no admin resets an admin's password" {
  with_server(() => {
    admin = log_in("admin")
    admin_id = first_admin_id(admin)
    bob_id = add_member(admin, "bob", "admin")
    expect set_access(admin, bob_id, "admin", disabled: each(false, true)).status() == 200
    for id in [admin_id, bob_id] {
      expect admin.put("/members/{id}/password", `{"password":"another password"}`).status() == 403
    }
  })
}

test "an admin's password can be reset once they've been demoted" {
  with_server(() => {
    admin = log_in("admin")
    id = add_member(admin, "bob", "admin")
    (path, body) = ("/members/{id}/password", `{"password":"another password"}`)
    expect admin.put(path, body).status() == 403

    expect set_access(admin, id, "lead").status() == 200
    expect admin.put(path, body).status() == 204
    expect try_log_in("bob", "bob password").status() == 401
    expect try_log_in("bob", "another password").status() == 200
  })
}

fn statuses(workers: [TestClient]) -> List<Int> {
  workers.map(worker => worker.get("/releases").status())
}

// Each of a backtest's workers logs in as the same researcher.
test "a researcher's 100 sessions all work, until each logs out or they're disabled" {
  with_server(() => {
    admin = log_in("admin")
    id = add_member(admin, "ray", "researcher")
    workers = tasks.map_index(25, _ => log_in("ray")) + List.filled_by(75, _ => log_in("ray"))
    expect statuses(workers) == List.filled(100, 200)
    kill()
    start([])
    expect statuses(workers) == List.filled(100, 200)

    expect workers[0].post("/logout", "").status() == 204
    expect statuses(workers) == [401] + List.filled(99, 200)

    expect set_access(admin, id, "researcher", disabled: true).status() == 200
    expect statuses(workers) == List.filled(100, 401)
  })
}

test "a member has 1,000 sessions, and a login beyond that ends an old one" {
  set_time_limit(5m)
  with_server(() => {
    admin = log_in("admin")
    id = add_member(admin, "ray", "researcher")
    var workers = List.filled_by(1_000, _ => log_in("ray"))
    expect statuses(workers) == List.filled(1_000, 200)

    wait(1s)
    workers.push(log_in("ray"))
    expect statuses(workers) == [401] + List.filled(1_000, 200)

    // Enabling them again brings none of the sessions back.
    for disabled in [true, false] {
      expect set_access(admin, id, "researcher", disabled).status() == 200
    }

    expect statuses(workers) == List.filled(1_001, 401)
  })
}

test "a session that begins while its member is being disabled ends too" {
  logs_in = each(true, false)
  with_server(() => {
    admin = log_in("admin")
    bob_id = add_member(admin, "bob", "admin")
    bob = log_in("bob")
    replies = simulate(only: [], () => tasks.map_index(2, i => if i == 0 {
      set_access(admin, bob_id, "admin", disabled: true)
    } else if logs_in {
      try_log_in("bob", "bob password")
    } else {
      bob.post("/password", `{"password":"bob password","new_password":"another password"}`)
    }))

    // It doesn't come back when he's enabled again.
    expect replies[0].status() == 200 and set_access(admin, bob_id, "admin").status() == 200
    if replies[1].status() == 200 {
      expect as_user("bob").with_login(replies[1]).get("/releases").status() == 401
    } else {
      expect replies[1].status() == if logs_in { 403 } else { 401 }
    }
  })
}

// A backtest's workers each log in as the same researcher.
import tasks
import server/scenarios { TestClient, kill, start, wait }
import ./helpers { add_member, log_in, set_access, with_server }

with scenarios

fn statuses(workers: [TestClient]) -> List<Int> {
  workers.map(worker => worker.get("/releases").status())
}

test "a researcher's 100 sessions all work, until each logs out or they're disabled" {
  with_server(() => {
    admin = log_in("admin")
    id = add_member(admin, "ray", "researcher")
    workers = tasks.map_index(25, _ => log_in("ray")) + List.filled_by(75, _ => log_in("ray"))
    expect statuses(workers) == List.filled(100, 200)
    kill()
    start([])
    expect statuses(workers) == List.filled(100, 200)

    expect workers[0].post("/logout", "").status() == 204
    expect statuses(workers) == [401] + List.filled(99, 200)

    expect set_access(admin, id, "researcher", disabled: true).status() == 200
    expect statuses(workers) == List.filled(100, 401)
  })
}

test "a member has 1,000 sessions, and a login beyond that ends an old one" {
  set_time_limit(5m)
  with_server(() => {
    admin = log_in("admin")
    id = add_member(admin, "ray", "researcher")
    var workers = List.filled_by(1_000, _ => log_in("ray"))
    expect statuses(workers) == List.filled(1_000, 200)

    wait(1s)
    workers.push(log_in("ray"))
    expect statuses(workers) == [401] + List.filled(1_000, 200)

    // Enabling them again brings none of the sessions back.
    for disabled in [true, false] {
      expect set_access(admin, id, "researcher", disabled).status() == 200
    }

    expect statuses(workers) == List.filled(1_001, 401)
  })
}

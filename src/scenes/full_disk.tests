// What the server still does, and what it refuses, while nothing can be saved.
import server/scenarios { anonymous, set_disk_fault, wait }
import ./helpers {
  add_member, closes, history, log_in, member, publish, publish_three, set_access, two_closes,
  with_server,
}

with scenarios

test "while the disk is full, only a moment that's already settled is answered" {
  with_server(() => {
    lea = member("lea", "lead")
    first = publish(lea, two_closes())
    wait(16h)
    set_disk_fault(:full)
    expect closes(history(lea, first)) == "100.000000 101.000000"
    for known_at in ["2027-03-01", "latest"] { expect history(lea, known_at).status() == 507 }

    set_disk_fault(:ok)
    wait(1m)
    for known_at in ["2027-03-01", "latest"] { expect history(lea, known_at).status() == 200 }
  })
}

test "while the disk is full, the releases are read at a settled moment, or without one" {
  with_server(() => {
    lea = member("lea", "lead")
    first = publish_three(lea)[0]
    wait(16h)
    set_disk_fault(:full)
    for path in ["/releases", "/releases/1"] {
      expect lea.get("{path}?known_at=latest").status() == 507
      expect lea.get("{path}?known_at={first}").status() == 200 and lea.get(path).status() == 200
    }
  })
}

test "while the disk is full, a change of access is refused, and the server still says it's up" {
  with_server(() => {
    admin = log_in("admin")
    id = add_member(admin, "ray", "researcher")
    ray = log_in("ray")
    set_disk_fault(:full)
    expect set_access(admin, id, "researcher", disabled: true).status() == 507
    expect ray.get("/releases").status() == 200 and anonymous().get("/healthz").status() == 200
  })
}

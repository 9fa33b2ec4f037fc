// The releases, as they were known at a moment.
import tasks
import time
import server/scenarios { TestClient, kill, start, wait }
import ./helpers {
  add_company, approval, column, draft, history, member, moment_at, publish, publish_three,
  with_server,
}

with scenarios

fn numbers(client: TestClient, query: Str) -> Text {
  column(client.get("/releases?{query}"), "items", "number")
}

test "the list has just the releases that were made by my moment, and stays the same" {
  with_server(() => {
    (lea, ray) = (member("lea", "lead"), member("ray", "researcher"))
    second = publish_three(lea)[1]
    first_path = "/releases?known_at={second}&limit=1"
    first_page = ray.get(first_path)
    expect column(first_page, "items", "number") == "2" and first_page.text_at("known_at") == second

    last_path = "{first_path}&cursor={first_page.text_at("next")}"
    last_page = ray.get(last_path)
    expect column(last_page, "items", "number") == "1" and last_page.json_at("next") == "null"

    _ = publish(lea, [add_company("dart")])
    kill()
    start([])
    expect ray.get(first_path).body == first_page.body and ray.get(last_path).body == last_page.body

    (today, latest) = (ray.get("/releases"), ray.get("/releases?known_at=latest"))
    expect column(today, "items", "number") == "4 3 2 1"
    expect today.body == `{"items":` + latest.json_at("items") + `,"next":null}`
    expect ray.get("/releases?known_at={latest.text_at("known_at")}").body == latest.body

    // These cursors start at a later release, or nowhere.
    for cursor in [ray.get("/releases?limit=1").text_at("next"), "junk", ""] {
      expect numbers(ray, "known_at={second}&cursor={cursor}") == "2 1"
    }
  })
}

test "a later release is like one that was never made" {
  with_server(() => {
    (lea, ray) = (member("lea", "lead"), member("ray", "researcher"))
    moments = publish_three(lea)
    shown = ray.get("/releases/2?known_at={moments[1]}")
    expect shown.json_at("changes") == "[{add_company("bolt")}]"
    expect shown.body.replace(`"known_at":"` + moments[1] + `",`, "") == ray.get("/releases/2").body
    expect shown.text_at("known_at") == moments[1]
    for path in ["/releases", "/releases/2"] { expect ray.call("HEAD", path, "").status() == 200 }

    (later, unused) =
      (ray.get("/releases/3?known_at={moments[1]}"), ray.get("/releases/99?known_at={moments[1]}"))
    expect later.status() == 404 and unused.status() == 404 and later.body == unused.body

    first = time.parse(moments[0]) else panic("that's a time")
    expect numbers(ray, "known_at={first - 1ms}") == ""
  })
}

test "the releases take a moment in the same forms as a history, and refuse the same ones" {
  with_server(() => {
    lea = member("lea", "lead")
    _ = publish_three(lea)
    wait(24h)
    for path in ["/releases", "/releases/1"] {
      for known_at in ["latest", "2027-03-01", "2027-03-01T11:00:00%2B01:00"] {
        expect moment_at(lea.get("{path}?known_at={known_at}"), "known_at")
          == moment_at(history(lea, known_at), "known_at")
      }

      expect lea.get("{path}?known_at=2199-01-01").text_at("error") == "future_moment"

      // An empty moment is refused too, or a variable that wasn't set would ask about today.
      for known_at in ["2199-01-01", "2027-03-02", "junk", "", "latest&known_at=latest"] {
        refused = lea.get("{path}?known_at={known_at}")
        expect refused.status() == 400
        expect refused.body == history(lea, known_at).body
      }
    }
  })
}

test "a list that's given during a release can be had again" {
  with_server(() => {
    (lea, ray) = (member("lea", "lead"), member("ray", "researcher"))
    path = draft(lea, [add_company("acme")])
    approved = approval(lea, path)
    wait(1s)

    replies = simulate(only: [], () => tasks.map_index(4, i => match i {
      0 => lea.post("{path}/release", approved)
      1 => ray.get("/releases?known_at=latest")
      else => {
        wait(i * 1ms)
        ray.get("/releases?known_at={Clock.now()}")
      }
    }))

    expect replies[0].status() == 201
    for answer in replies[1..] {
      expect ray.get("/releases?known_at={answer.text_at("known_at")}").body == answer.body
    }
  })
}

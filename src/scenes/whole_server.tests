// Tests that cover every route, or every kind of failure.
import tasks
import server/access_test { Customer }
import server/request_search
import server/scenarios { TestClient, anonymous, power_loss, start, wait }
import server/two_worlds
import ./helpers {
  add_company, add_member, approval, column, draft, draft_body, history, log_in, member, price,
  publish, release, split, ticker, with_server,
}

with scenarios

fn first_release(company: Str, symbol: Str) -> List<Text> {
  [add_company(company), ticker(company, "2027-01-04", symbol), price(company, "2027-01-04", "100")]
}

fn correction(company: Str) -> List<Text> {
  [
    price(company, "2027-01-04", "90"),
    price(company, "2027-01-05", "45"),
    split(company, "2027-01-05", 2, 1),
  ]
}

fn adjusted(client: TestClient, known_at: Str) -> Text {
  column(history(client, known_at), "prices", "adjusted_close")
}

test "whatever fails, a release happens wholly and once, and an answer can be had again" {
  set_time_limit(5m)
  with_server(() => {
    lea = member("lea", "lead")
    first = publish(lea, first_release("acme", "ACM"))
    path = draft(lea, correction("acme"))
    approved = approval(lea, path)
    retrying = lea.with_header("idempotency-key", "k")
    wait(1s)

    question = "/companies/acme/history?known_at={Clock.now() + 1ms}"
    replies = simulate(() => {
      wait(1ms)
      tasks.map_index(2, i => if i == 0 {
        retrying.post("{path}/release", approved)
      } else {
        lea.get(question)
      })
    })

    is_released = lea.get("/releases").int_at("items.size") == 2
    expect is_released or replies[0].end is not :status(201)
    expect adjusted(lea, "latest") == if is_released { "45.000000 45.000000" } else { "100.000000" }

    expect retrying.post("{path}/release", approved).int_at("number") == 2
    power_loss()
    start([])
    expect adjusted(lea, "latest") == "45.000000 45.000000" and adjusted(lea, first) == "100.000000"
    if replies[1].end is :status(200) { expect lea.get(question).body == replies[1].body }
  })
}

test "researchers can't tell that there's a draft" {
  two_worlds.run(with_server, worlds => {
    (lea, ray) = (member("lea", "lead"), member("ray", "researcher"))
    _ = publish(lea, first_release("acme", "ACM"))
    _ = worlds.secretly(
      owner: lea,
      outsiders: [ray, anonymous()],
      () => lea.post("/drafts", draft_body(correction("acme") + first_release("bolt", "BLT"))),
    )
    path = draft(lea, correction("acme"))
    for outsider in [ray, anonymous()] { _ = outsider.put(path, draft_body(correction("acme"))) }
    worlds.also_get([
      "/companies?known_at=latest",
      "/companies/acme/history?known_at=latest",
      "/companies/bolt/history?known_at=latest",
      "/tickers/BLT?known_at=latest",
    ])
  })
}

test "researchers can't tell that a draft was previewed and refused, even from the next release" {
  two_worlds.run(with_server, worlds => {
    (lea, ray) = (member("lea", "lead"), member("ray", "researcher"))
    _ = publish(lea, first_release("acme", "ACM"))
    _ = worlds.secretly(owner: lea, outsiders: [ray], () => {
      path = draft(lea, [price("acme", "2027-01-05", "1")] + first_release("bolt", "BLT"))
      _ = lea.get("{path}/preview/bolt")
      expect release(lea, path).text_at("error") == "unexplained_jumps"
      lea.get(path)
    })

    _ = publish(lea, correction("acme"))
    _ = ray.put(draft(lea, correction("acme")), draft_body(correction("acme")))
    worlds.also_get([
      "/releases/2",
      "/releases/3",
      "/companies?known_at=latest",
      "/companies/acme/comparison?before=2027-02-28&after=latest",
      "/companies/bolt/history?known_at=latest",
      "/tickers/BLT/history?known_at=latest",
    ])
  })
}

// Adds one person in each role, and sends the requests that are hard to make up.
fn set_up_team(name: Str) -> Customer {
  admin = log_in("admin")
  people = ["lead", "steward", "researcher"].map(role => member("{name}-{role}", role))
  [lead, steward, researcher] = people else panic("there are three roles")
  spare_id = add_member(admin, "{name}-spare", "researcher")
  _ = admin.put("/members/{spare_id}/password", `{"password":"another password"}`)

  symbol = name.upper_ascii()
  first = publish(lead, first_release(name, symbol))
  drafted = draft(steward, correction(name))
  _ = steward.put(drafted, draft_body(correction(name)))
  _ = steward.get("{drafted}/preview/{name}")
  for path in [
    "/companies",
    "/companies/{name}/history",
    "/tickers/{symbol}",
    "/tickers/{symbol}/history",
  ] {
    _ = researcher.get("{path}?known_at=latest")
  }

  for path in ["/companies/{name}", "/tickers/{symbol}"] {
    _ = researcher.get("{path}/comparison?before={first}&after=latest")
  }

  Customer {
    people: [admin] + people,
    refused: [
      (lead, "GET POST PUT /members/*"),
      (steward, "POST /drafts/:id/release"),
      (researcher, "GET POST PUT DELETE /drafts/*"),
    ],
  }
}

// Everyone works for the one firm, so this tests the roles, and that a stranger sees nothing.
test "each route keeps to its roles" {
  set_time_limit(5m)
  access_test.run(with_server, set_up_team, [:shared("/*")])
}

// This sends thousands of generated requests, and fails if one breaks a rule in rules.stet, causes
// a panic or gets a 500.
test "no sequence of requests breaks a rule" (seed: request_search.Seed) {
  set_time_limit(5m)
  request_search.run(with_server, seed, set_up_team)
}

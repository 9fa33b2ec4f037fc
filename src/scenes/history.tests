// A history, or a page of companies, as it was known at the moment that a researcher chose.
import tasks
import time
import server/scenarios { anonymous, wait }
import ./helpers {
  add_company, approval, closes, column, draft, history, member, name_company, price, publish,
  remove_price, two_closes, with_server,
}

with scenarios

test "a correction shows from the moment of its release, and no earlier" {
  with_server(() => {
    (lea, ray) = (member("lea", "lead"), member("ray", "researcher"))
    _ = publish(lea, two_closes())
    wait(24h)
    corrected =
      publish(lea, [price("acme", "2027-01-04", "99.5"), remove_price("acme", "2027-01-05")])
    just_before = (time.parse(corrected) else panic("that's a time")) - 1us

    expect closes(history(ray, "2027-03-01")) == "100.000000 101.000000"
    expect closes(history(ray, "{just_before}")) == "100.000000 101.000000"
    expect closes(history(ray, corrected)) == "99.500000"
    expect closes(history(ray, "latest")) == "99.500000"
    expect closes(history(ray, "2027-03-01", "&from=2027-01-05&to=2027-01-05")) == "101.000000"

    unknown = ray.get("/companies/bolt/history?known_at=2027-02-28")
    expect unknown.status() == 404 and history(ray, "2027-02-28").body == unknown.body
  })
}

test "a question needs a caller, a period and a moment that has passed" {
  with_server(() => {
    lea = member("lea", "lead")
    _ = publish(lea, two_closes())
    expect history(anonymous(), "latest").status() == 401
    expect lea.get("/companies/acme/history?knownat=2027-02-28").status() == 400
    for known_at in ["", "yesterday", "2027-03-01T08:00:00", "9999-12-31"] {
      expect history(lea, known_at).status() == 400
    }

    expect history(lea, "2027-03-01").text_at("error") == "future_moment"
    expect history(lea, "2027-03-01T10:00:00Z").text_at("error") == "future_moment"
    expect history(lea, "latest", "&from=2027-01-05&to=2027-01-04").text_at("error") == "bad_period"
  })
}

test "an answer that's given during a release can be had again" {
  with_server(() => {
    (lea, ray) = (member("lea", "lead"), member("ray", "researcher"))
    _ = publish(lea, two_closes())
    path = draft(lea, [price("acme", "2027-01-04", "99")])
    approved = approval(lea, path)
    wait(1s)

    replies = simulate(only: [], () => tasks.map_index(4, i => match i {
      0 => lea.post("{path}/release", approved)
      1 => history(ray, "latest")
      else => {
        wait(i * 1ms)
        history(ray, "{Clock.now()}")
      }
    }))

    expect replies[0].status() == 201
    for answer in replies[1..] {
      expect history(ray, answer.text_at("known_at")).body == answer.body
    }
  })
}

test "the companies are listed in pages, with the names that they had" {
  with_server(() => {
    lea = member("lea", "lead")
    first = publish(lea, ["a", "ab", "c"].map(id => add_company(id)))
    rename = name_company("rename_company", "a", "Apex")
    _ = publish(lea, [rename, add_company("b"), add_company("d")])
    expect column(lea.get("/companies?known_at=latest"), "items", "name")
      == "Apex ab plc b plc c plc d plc"

    page = lea.get("/companies?known_at={first}&limit=1")
    expect column(page, "items", "name") == "a plc"
    rest = lea.get("/companies?known_at={first}&limit=2&cursor={page.text_at("next")}")
    expect column(rest, "items", "company") == "ab c" and rest.json_at("next") == "null"
  })
}

test "a moment may have any offset, and be as early or as late as can be written" {
  with_server(() => {
    lea = member("lea", "lead")
    _ = publish(lea, two_closes())
    wait(1h)
    expect history(lea, "2027-03-01T10:30:00%2B01:00").text_at("known_at")
      == "2027-03-01T09:30:00.000Z"
    expect history(lea, "2027-03-01T09:30:00%2B01:00").status() == 404
    expect history(lea, "0000-01-01T00:00:00Z").status() == 404
    expect history(lea, "9999-12-31T23:59:59Z").text_at("error") == "future_moment"
  })
}

test "a reply names its moment exactly, and a finer one isn't rounded up into a release" {
  with_server(() => {
    lea = member("lea", "lead")
    _ = publish(lea, two_closes())
    wait(24h)
    expect history(lea, "2027-03-01").text_at("known_at") == "2027-03-01T23:59:59.999999Z"

    corrected =
      time.parse(publish(lea, [price("acme", "2027-01-04", "99")])) else panic("that's a time")
    nanosecond_before = "{corrected - 1us}".replace("Z", "999Z")
    expect closes(history(lea, nanosecond_before)) == "100.000000 101.000000"
  })
}

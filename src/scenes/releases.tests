import json
import tasks
import server/scenarios
import ./helpers {
  add_company, approval, closes, conflicts, draft, draft_body, history, member, name_company, price,
  publish, release, remove_price, with_server,
}

with scenarios

test "a lead releases a draft once, and then anyone can read it" {
  with_server(() => {
    (sam, lea, ray) = (member("sam", "steward"), member("lea", "lead"), member("ray", "researcher"))
    path = draft(sam, [add_company("acme"), price("acme", "2027-01-04", "100")])
    approved = approval(sam, path)
    expect sam.post("{path}/release", approved).status() == 403
    expect ray.get("{path}/preview").status() == 403
    expect ray.get("/releases").int_at("items.size") == 0

    expect lea.post("{path}/release", approved).int_at("number") == 1
    expect lea.post("{path}/release", approved).text_at("error") == "already_released"
    expect sam.get(path).status() == 404

    released = ray.get("/releases/1")
    expect released.text_at("drafted_by") == "sam" and released.text_at("released_by") == "lea"
    expect released.int_at("changes.size") == 2 and released.is_time_near("released_at", 0s)
    expect ray.get("/releases/2").status() == 404
  })
}

test "an approval lapses when the draft is revised or another is released" {
  with_server(() => {
    (sam, lea) = (member("sam", "steward"), member("lea", "lead"))
    path = draft(sam, [add_company("acme")])

    first = approval(lea, path)
    expect sam.put(path, draft_body([add_company("bolt")])).status() == 200
    expect lea.post("{path}/release", first).text_at("error") == "stale_preview"

    second = approval(lea, path)
    _ = publish(lea, [add_company("cask")])
    expect lea.post("{path}/release", second).text_at("error") == "stale_preview"

    expect release(lea, path).status() == 201
    expect lea.get("/releases").int_at("items.0.number") == 2
  })
}

test "a draft that conflicts with the history isn't released" {
  with_server(() => {
    lea = member("lea", "lead")
    _ = publish(lea, [add_company("acme"), price("acme", "2027-01-04", "100")])
    cases = [
      (add_company("acme"), "company_exists"),
      (price("bolt", "2027-01-04", "100"), "unknown_company"),
      (name_company("rename_company", "bolt", "Bolt"), "unknown_company"),
      (remove_price("acme", "2027-01-05"), "nothing_to_remove"),
    ]
    for (change, conflict) in cases {
      path = draft(lea, [price("acme", "2027-01-06", "100"), change])
      expected = json.object().put("type", conflict).put("change", 1).finish()
      expect conflicts(lea, path) == "[{expected}]"
      expect release(lea, path).text_at("error") == "conflicts"
    }
  })
}

test "when two leads add the same company at once, only one succeeds" {
  with_server(() => {
    leads = [member("lea", "lead"), member("lou", "lead")]
    paths = [draft(leads[0], [add_company("acme")]), draft(leads[1], [add_company("acme")])]

    // The second lead may also guess the number that the first one's release will get.
    bodies = [
      `{"revision":1,"based_on":0}`,
      each(`{"revision":1,"based_on":0}`, `{"revision":1,"based_on":1}`),
    ]
    statuses = simulate(only: [], () => {
      tasks.map_index(2, i => leads[i].post("{paths[i]}/release", bodies[i]).status())
    })

    expect statuses.has(201) and statuses.has(409)
  })
}

test "a draft that's revised during its release is released as approved, or not at all" {
  with_server(() => {
    (sam, lea) = (member("sam", "steward"), member("lea", "lead"))
    _ = publish(lea, [add_company("acme"), price("acme", "2027-01-04", "100")])
    path = draft(sam, [price("acme", "2027-01-05", "101")])

    // The revision has a jump. The lead may guess its number, but hasn't accepted that.
    revision = each(1, 2)
    approved = json.object().put("revision", revision).put("based_on", 1).finish()
    revised = draft_body([price("acme", "2027-01-05", "1010")])
    statuses = simulate(only: [], () => tasks.map_index(2, i => if i == 0 {
      lea.post("{path}/release", approved).status()
    } else {
      sam.put(path, revised).status()
    }))

    released = closes(history(lea, "latest"))
    if statuses == [201, 404] {
      expect revision == 1 and released == "100.000000 101.000000"
    } else {
      expect statuses == [409, 200] and released == "100.000000"
    }
  })
}

test "a release's changes read back in order, however many rows they take" {
  long = "x".repeat(500)
  changes =
    List.filled_by(each(1, 15, 16, 17, 32, 100), i => name_company("add_company", "c{i}", long))
  with_server(() => {
    lea = member("lea", "lead")
    _ = publish(lea, changes)
    _ = publish(lea, [add_company("bolt")])
    expect lea.get("/releases/1").json_at("changes") == "[{changes.join(",")}]"
    expect lea.get("/releases/2").json_at("changes") == "[{add_company("bolt")}]"
  })
}

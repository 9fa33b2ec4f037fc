import server/scenarios { anonymous }
import ./helpers {
  add_company, add_member, delist, dividend, draft, draft_body, draft_conflicts, explain_jump,
  log_in, member, name_company, price, release, remove_price, remove_split, remove_ticker,
  set_access, split, ticker, with_server,
}

with scenarios

test "a draft is saved for someone who has logged in" {
  with_server(() => {
    body = draft_body([add_company("acme"), price("acme", "2027-01-04", "101.5")])
    expect anonymous().post("/drafts", body).status() == 401

    reply = log_in("admin").post("/drafts", body)
    expect reply.status() == 201 and reply.int_at("change_count") == 2
  })
}

test "a draft with a bad value or a repeated change is refused" {
  with_server(() => {
    admin = log_in("admin")
    bad_changes = [
      price("acme", "2027-01-04", "0"),
      price("acme", "2027-01-04", "-1"),
      price("acme", "2027-01-04", "1.0000001"),
      price("acme", "2027-01-04", "1000000000"),
      price("acme", "2027-02-30", "1"),
      price("acme", "0227-01-04", "1"),
      price("acme", "2027-03-02", "1"),
      add_company("ACME"),
    ]
    for change in bad_changes {
      expect admin.post("/drafts", draft_body([change])).status() == 400
    }

    expect admin.post("/drafts", draft_body([])).status() == 400

    twice = draft_body([price("acme", "2027-01-04", "1"), remove_price("acme", "2027-01-04")])
    expect admin.post("/drafts", twice).text_at("error") == "repeated_change"
  })
}

test "two changes repeat each other just if they're about the same thing" {
  with_server(() => {
    (sam, date) = (member("sam", "steward"), "2024-06-03")
    close = price("acme", date, "100")
    for (first, second) in [
      (add_company("acme"), name_company("rename_company", "acme", "Apex")),
      (ticker("acme", date, "ACM"), delist("acme", date)),
      (delist("acme", date), remove_ticker("acme", date)),
      (split("acme", date, 2, 1), remove_split("acme", date)),
      (explain_jump("acme", date, "One"), explain_jump("acme", date, "Another")),
    ] {
      reply = sam.post("/drafts", draft_body([first, close, second]))
      expect reply.status() == 400 and reply.text_at("error") == "repeated_change"
      expect reply.text_at("message") == "changes[2] repeats changes[0]"
    }

    one_of_each = [
      add_company("acme"),
      close,
      split("acme", date, 2, 1),
      dividend("acme", date, "1"),
      ticker("acme", date, "ACM"),
      explain_jump("acme", date, "One"),
    ]
    expect sam.post("/drafts", draft_body(one_of_each)).status() == 201
  })
}

test "a price for a future day is refused, but its removal is only a conflict" {
  with_server(() => {
    sam = member("sam", "steward")
    reply = sam.post("/drafts", draft_body([price("acme", "2199-01-04", "100")]))
    expect reply.status() == 400 and reply.text_at("error") == "future_price"
    expect draft_conflicts(sam, [add_company("acme"), remove_price("acme", "2199-01-04")])
      == `[{"type":"nothing_to_remove","change":1}]`
  })
}

test "a draft is saved with a value at its limit, and refused with one just past it" {
  with_server(() => {
    (sam, date, name) = (member("sam", "steward"), "2024-06-03", "é".repeat(250))
    for (allowed, refused) in [
      (add_company("a".repeat(40)), add_company("a".repeat(41))),
      (name_company("add_company", "acme", name), name_company("add_company", "acme", "{name}x")),
      (ticker("acme", date, "A".repeat(20)), ticker("acme", date, "A".repeat(21))),
      (split("acme", date, 1_000_000, 1), split("acme", date, 1_000_001, 1)),
      (price("acme", "1900-01-01", "1"), price("acme", "1899-12-31", "1")),
      (dividend("acme", "2199-12-31", "1"), dividend("acme", "2200-01-01", "1")),
    ] {
      expect sam.post("/drafts", draft_body([allowed])).status() == 201
      expect sam.post("/drafts", draft_body([refused])).status() == 400
    }

    many = List.filled_by(10_001, i => add_company("c{i}"))
    expect sam.post("/drafts", draft_body(many[1..])).status() == 201
    expect sam.post("/drafts", draft_body(many)).status() == 400
  })
}

test "stewards read each other's drafts, but only the author revises one" {
  with_server(() => {
    (sam, sue, ray) =
      (member("sam", "steward"), member("sue", "steward"), member("ray", "researcher"))
    path = "/drafts/{sam.post("/drafts", draft_body([add_company("acme")])).text_at("id")}"
    revised = draft_body([price("acme", "2027-03-01", "2.5")])
    expect sue.put(path, revised).status() == 403
    expect sam.put(path, revised).int_at("revision") == 2

    expect sue.get(path).json_at("changes") == "[{price("acme", "2027-03-01", "2.500000")}]"
    expect sue.get("/drafts").int_at("items.0.change_count") == 1
    expect ray.get(path).status() == 403 and ray.get("/drafts").status() == 403
  })
}

test "a draft is discarded by its author or a lead" {
  with_server(() => {
    (sam, sue, lea) = (member("sam", "steward"), member("sue", "steward"), member("lea", "lead"))
    for discarder in [sam, lea] {
      path = "/drafts/{sam.post("/drafts", draft_body([add_company("acme")])).text_at("id")}"
      expect sue.delete(path).status() == 403
      expect discarder.delete(path).status() == 204
      expect sam.get(path).status() == 404
    }
  })
}

test "a steward has at most 100 drafts" {
  with_server(() => {
    (sam, body) = (member("sam", "steward"), draft_body([add_company("acme")]))
    for _ in 0..100 { expect sam.post("/drafts", body).status() == 201 }
    expect sam.post("/drafts", body).status() == 409

    next = sam.get("/drafts?limit=70").text_at("next")
    expect sam.get("/drafts?cursor={next}").int_at("items.size") == 30
  })
}

test "a disabled steward's drafts stay open, for a lead to release or discard" {
  with_server(() => {
    (admin, lea) = (log_in("admin"), member("lea", "lead"))
    sam_id = add_member(admin, "sam", "steward")
    sam = log_in("sam")
    (first, second) = (draft(sam, [add_company("acme")]), draft(sam, [add_company("bolt")]))
    expect set_access(admin, sam_id, "steward", disabled: true).status() == 200

    expect release(lea, first).text_at("drafted_by") == "sam"
    edited = lea.put(second, draft_body([add_company("cask")]))
    expect edited.status() == 403 and edited.text_at("error") == "not_author"
    expect lea.delete(second).status() == 204
  })
}

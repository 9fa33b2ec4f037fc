import server/scenarios { anonymous }
import ./helpers { add_company, draft_body, log_in, member, price, remove_price, with_server }

test "a draft is saved for someone who has logged in" with scenarios {
  with_server(() => {
    body = draft_body([add_company("acme"), price("acme", "2027-01-04", "101.5")])
    expect anonymous().post("/drafts", body).status() == 401

    reply = log_in("admin").post("/drafts", body)
    expect reply.status() == 201 and reply.int_at("change_count") == 2
  })
}

test "a draft with a bad value or a repeated change is refused" with scenarios {
  with_server(() => {
    admin = log_in("admin")
    bad_changes = [
      price("acme", "2027-01-04", "0"),
      price("acme", "2027-01-04", "-1"),
      price("acme", "2027-01-04", "1.0000001"),
      price("acme", "2027-01-04", "1000000000"),
      price("acme", "2027-02-30", "1"),
      price("acme", "0227-01-04", "1"),
      price("acme", "2027-03-02", "1"),
      add_company("ACME"),
    ]
    for change in bad_changes {
      expect admin.post("/drafts", draft_body([change])).status() == 400
    }

    expect admin.post("/drafts", draft_body([])).status() == 400

    twice = draft_body([price("acme", "2027-01-04", "1"), remove_price("acme", "2027-01-04")])
    expect admin.post("/drafts", twice).text_at("error") == "repeated_change"
  })
}

test "stewards read each other's drafts, but only the author revises one" with scenarios {
  with_server(() => {
    (sam, sue, ray) =
      (member("sam", "steward"), member("sue", "steward"), member("ray", "researcher"))
    path = "/drafts/{sam.post("/drafts", draft_body([add_company("acme")])).text_at("id")}"
    revised = draft_body([price("acme", "2027-03-01", "2.5")])
    expect sue.put(path, revised).status() == 403
    expect sam.put(path, revised).int_at("revision") == 2

    expect sue.get(path).json_at("changes") == "[{price("acme", "2027-03-01", "2.500000")}]"
    expect sue.get("/drafts").int_at("items.0.change_count") == 1
    expect ray.get(path).status() == 403 and ray.get("/drafts").status() == 403
  })
}

test "a draft is discarded by its author or a lead" with scenarios {
  with_server(() => {
    (sam, sue, lea) = (member("sam", "steward"), member("sue", "steward"), member("lea", "lead"))
    for discarder in [sam, lea] {
      path = "/drafts/{sam.post("/drafts", draft_body([add_company("acme")])).text_at("id")}"
      expect sue.delete(path).status() == 403
      expect discarder.delete(path).status() == 204
      expect sam.get(path).status() == 404
    }
  })
}

test "a steward has at most 100 drafts" with scenarios {
  with_server(() => {
    (sam, body) = (member("sam", "steward"), draft_body([add_company("acme")]))
    for _ in 0..100 { expect sam.post("/drafts", body).status() == 201 }
    expect sam.post("/drafts", body).status() == 409

    next = sam.get("/drafts?limit=70").text_at("next")
    expect sam.get("/drafts?cursor={next}").int_at("items.size") == 30
  })
}

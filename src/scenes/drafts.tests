import server/scenarios { anonymous }
import ./helpers { add_company, draft_body, log_in, price, remove_price, with_server }

test "a draft is saved for someone who has logged in" with scenarios {
  with_server(() => {
    body = draft_body([add_company("acme"), price("acme", "2027-01-04", "101.5")])
    expect anonymous().post("/drafts", body).status() == 401

    reply = log_in("admin").post("/drafts", body)
    expect reply.status() == 201 and reply.int_at("change_count") == 2
  })
}

test "a draft with a bad value or a repeated change is refused" with scenarios {
  with_server(() => {
    admin = log_in("admin")
    bad_changes = [
      price("acme", "2027-01-04", "0"),
      price("acme", "2027-01-04", "-1"),
      price("acme", "2027-01-04", "1.0000001"),
      price("acme", "2027-01-04", "1000000000"),
      price("acme", "2027-02-30", "1"),
      price("acme", "0227-01-04", "1"),
      add_company("ACME"),
    ]
    for change in bad_changes {
      expect admin.post("/drafts", draft_body([change])).status() == 400
    }

    expect admin.post("/drafts", draft_body([])).status() == 400

    twice = draft_body([price("acme", "2027-01-04", "1"), remove_price("acme", "2027-01-04")])
    expect admin.post("/drafts", twice).text_at("error") == "repeated_change"
  })
}

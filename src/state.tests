// These tests break each rule in `State.rules` on purpose. The routes never do, so nothing else
// would notice if a rule were weakened or removed.
import ./changes { Change, CompanyName }

fn add_company(company: Str) -> Change { :add_company(CompanyName { company, name: "Plc" }) }

fn draft_by(author: Str, revision: Int) -> Draft {
  Draft { title: "Fixes", author, revision, changes: [add_company("bolt")] }
}

// Returns whether the rules allow this edit to a State that has one release, and one draft by Sam.
fn is_allowed(user_id: Str, role: Role, make_edit: fn(edit State)) -> Bool {
  var before = State {}
  before.drafts.insert("open", draft_by("sam", 1))
  released_at = before.ledger.publish([add_company("acme")], Moment.epoch())
  before.releases.insert(1, Release {
    released_at,
    title: "First",
    draft: "done",
    drafted_by: "sam",
    released_by: "lea",
    unexplained_jumps: 0,
  })

  before.released_changes.insert(1, [add_company("acme")])

  var after = copy before, tx = saved_state.fake_tx(user_id, Moment.epoch(), role: role.rank)
  make_edit(edit after)
  saved_state.run_rules(before, after, edit tx)
  tx.broken_rule is none
}

test "only a lead publishes" {
  role = each(Role.all)
  is_published = is_allowed("lea", role, state => {
    _ = state.ledger.publish([add_company("bolt")], Moment.epoch())
  })

  expect is_published == (role is :lead | :admin)
  expect is_allowed("ray", role, state => state.ledger.settle(Moment.from_seconds(5)))
}

test "nobody changes what was released" {
  expect not is_allowed("ada", :admin, state => { state.ledger = Ledger.new() })
  expect not is_allowed("ada", :admin, state => state.releases.remove(1))
  expect not is_allowed("ada", :admin, state => state.released_changes.put(1, [
    add_company("bolt"),
  ]))
}

test "only its author edits a draft, and each edit has a new revision" {
  expect is_allowed("sam", :steward, state => state.drafts.put("open", draft_by("sam", 2)))
  expect not is_allowed("sam", :steward, state => state.drafts.put("open", Draft {
    ..draft_by("sam", 1),
    title: "New",
  }))

  expect not is_allowed("lea", :lead, state => state.drafts.put("open", draft_by("lea", 2)))
  expect not is_allowed("sue", :steward, state => state.drafts.put("new", draft_by("sam", 1)))
  expect not is_allowed("sue", :steward, state => state.drafts.remove("open"))
  expect is_allowed("lea", :lead, state => state.drafts.remove("open"))
}

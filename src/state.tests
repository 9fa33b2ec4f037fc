// These tests break each rule in `State.rules` on purpose. The routes never do, so nothing else
// would notice if a rule were weakened or removed.
import server/members
import ./changes { Change, CompanyName }

const clock = Moment.from_seconds(5)

// The moment of the one release that each test starts with.
const first_released_at = Moment.epoch() + 1ms

fn add_company(company: Str) -> Change { :add_company(CompanyName { company, name: "Plc" }) }

fn draft_by(author: Str, revision: Int) -> Draft {
  Draft {
    title: "Fixes",
    author,
    revision,
    changes: [add_company("bolt")],
    saved_after: first_released_at,
  }
}

fn record(draft: Str, released_at: Moment) -> Release {
  Release {
    released_at,
    title: "Fixes",
    draft,
    drafted_by: "sam",
    released_by: "lea",
    unexplained_jumps: 0,
  }
}

fn add_member(edit tx: Tx, name: Str, role: Role, disabled: Bool = false) {
  id = members.add_account(edit tx, name, members.no_password(), database).id
  members.set_role(edit tx, id, role.rank, members.allowed_by_app(), database)
  if disabled {
    members.disable(edit tx, id, members.allowed_by_app(), database)
  }
}

// Returns the first rule that this edit breaks, in a State that has one release and a draft by Sam.
fn broken_rule(user_id: Str, role: Role, make_edit: fn(edit State)) -> Text? {
  var before = State {}
  before.drafts.insert("open", draft_by("sam", 1))
  released_at = before.ledger.publish([add_company("acme")], Moment.epoch())
  before.releases.insert(1, record("done", released_at))
  before.released_changes.insert((1, 0), [add_company("acme")])

  var after = copy before, tx = saved_state.fake_tx(user_id, clock, role: role.rank)
  add_member(edit tx, "ada", :admin)
  make_edit(edit after)
  saved_state.run_rules(before, after, edit tx)
  tx.broken_rule.map(rule => Text(rule.text()))
}

fn is_allowed(user_id: Str, role: Role, make_edit: fn(edit State)) -> Bool {
  broken_rule(user_id, role, make_edit) is none
}

fn record_draft(edit state: State, number: Int, released_at: Moment) {
  state.releases.insert(number, record("open", released_at))
  state.released_changes.insert((number, 0), [add_company("bolt")])
  state.drafts.remove("open")
}

fn publish_draft(edit state: State) -> Moment { state.ledger.publish([add_company("bolt")], clock) }

fn release_draft(edit state: State) { record_draft(edit state, 2, publish_draft(edit state)) }

test "only a lead publishes" {
  role = each(Role.all)
  expect is_allowed("sam", role, release_draft) == (role is :lead | :admin)
  expect is_allowed("ray", role, state => state.ledger.settle(clock))

  // Researchers can read a release's record, so that's published too.
  by_lead = "only a lead publishes anything"
  expect broken_rule("sam", :steward, state => { _ = publish_draft(edit state) }) == by_lead
  expect broken_rule("sam", :steward, state => record_draft(edit state, 2, Moment.epoch()))
    == by_lead
}

test "facts and changes aren't published without a release" {
  rule = "nothing is published without a release"
  expect broken_rule("lea", :lead, state => { _ = publish_draft(edit state) }) == rule
  expect broken_rule("lea", :lead, state => {
    release_draft(edit state)
    state.released_changes.insert((3, 0), [add_company("cask")])
  }) == rule
}

test "a release has the next number, and the moment of all its facts" {
  broken = broken_rule("lea", :lead, state => {
    at = publish_draft(edit state)
    match each(0..4) {
      0 => record_draft(edit state, 3, at)
      1 => record_draft(edit state, 2, at - 1us)
      2 => record_draft(edit state, 2, at + 1us)
      else => record_draft(edit state, 2, state.ledger.publish([add_company("cask")], at))
    }
  })

  expect broken == "a release has the next number, and its facts' moment"
}

test "a release isn't backdated, or held over until later" {
  broken = broken_rule("lea", :lead, state => {
    at = state.ledger.publish([add_company("bolt")], each(Moment.epoch(), clock - 1us, clock + 1us))
    record_draft(edit state, 2, at)
  })

  expect broken == "a release is dated when it's made"
}

test "a release's record is its draft, which can't be released again" {
  broken = broken_rule("lea", :lead, state => {
    release_draft(edit state)
    match each(0..4) {
      0 => state.released_changes.put((2, 0), [add_company("cask")])
      1 => state.released_changes.remove((2, 0))
      2 => state.drafts.insert("open", draft_by("sam", 1))
      else => state.releases.put(2, record("other", state.ledger.settled))
    }
  })

  expect broken == "a release uses up a draft, and has its changes"
}

test "nobody changes what was released" {
  expect broken_rule("ada", :admin, state => { state.ledger = Ledger.new() })
    == "what was known at a settled moment never changes"

  rule = "a release is never edited or removed"
  expect broken_rule("ada", :admin, state => state.releases.remove(1)) == rule
  expect broken_rule("ada", :admin, state => state.released_changes.put((1, 0), [
    add_company("bolt"),
  ])) == rule
}

test "only its author edits a draft, and each edit has a new revision" {
  expect is_allowed("sam", :steward, state => state.drafts.put("open", draft_by("sam", 2)))
  expect not is_allowed("sam", :steward, state => state.drafts.put("open", Draft {
    ..draft_by("sam", 1),
    title: "New",
  }))

  expect not is_allowed("lea", :lead, state => state.drafts.put("open", draft_by("lea", 2)))
  expect not is_allowed("sue", :steward, state => state.drafts.put("new", draft_by("sam", 1)))
  expect not is_allowed("sue", :steward, state => state.drafts.remove("open"))
  expect is_allowed("lea", :lead, state => state.drafts.remove("open"))
}

test "a saved draft notes just what had been released" {
  marks: List<Moment?> = [none, first_released_at - 1us, first_released_at + 1us, clock]
  saved = Draft { ..draft_by("sam", 2), saved_after: marks[each(0..marks.size)] }
  expect broken_rule("sam", :steward, state => state.drafts.put(each("open", "new"), saved))
    == "a saved draft notes what had been released"
}

test "an admin's change leaves an enabled admin, however many members come first" {
  (role, disabled) = (each(Role.all), each(false, true))
  var tx = saved_state.fake_tx("ada", clock, role: Role.admin.rank)
  for i in 0..each(0, 100, 250) { add_member(edit tx, "lead{i}", :lead) }
  add_member(edit tx, "zed", role, disabled)
  saved_state.run_rules(State {}, State {}, edit tx)
  expect (tx.broken_rule is none) == (role is :admin and not disabled)
}

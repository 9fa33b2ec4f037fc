import ./changes { CompanyName }
import ./checks/conflict { BadChange }

test "a draft from a build that didn't record its save is never overtaken" {
  var ledger = Ledger.new()
  rename = Change.rename_company(CompanyName { company: "acme", name: "Apex" })
  added =
    ledger.publish([:add_company(CompanyName { company: "acme", name: "Acme" })], Moment.epoch())
  _ = ledger.publish([rename], Moment.epoch())
  expect of(ledger, [rename], saved_after: added).conflicts == [:overtaken(BadChange { change: 0 })]
  expect of(ledger, [rename], saved_after: none).conflicts.is_empty()
}

import ./changes { CompanyName }

test "a release that was saved as one row still reads back" {
  changes: Changes =
    List.filled_by(40, i => Change.add_company(CompanyName { company: "c{i}", name: "Name" }))
  var archive: Archive = store.Table()
  archive.insert(key_of_whole(1) else panic("every release has a key"), changes)
  add(edit archive, 2, changes)
  expect changes_of(archive, 1) == changes and changes_of(archive, 2) == changes
}

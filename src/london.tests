test "a day ends at London's midnight, in winter and in summer" {
  (date, end) = each(
    ("2027-01-15", "2027-01-15T23:59:59.999999Z"),
    ("2027-03-28", "2027-03-28T22:59:59.999999Z"),
    ("2027-10-31", "2027-10-31T23:59:59.999999Z"),
    ("2199-07-01", "2199-07-01T22:59:59.999999Z"),
  )
  day = Day(Date.parse(date) else panic("that's a date"))
  expect "{end_of(day)}" == end
  expect date_at(end_of(day)) == day and date_at(end_of(day) + 1us) > day
}

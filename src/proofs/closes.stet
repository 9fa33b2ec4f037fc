// Proves that the closes of a period begin those of any that starts with it and runs on longer.
part of history

proof fn begins_with(long: [Dated<Price>], short: [Dated<Price>], end: Date) {
  require market.is_by_date(long) and market.is_by_date(short)
  require every close in short { close.date <= end and long.has(close) }
  require every close in long {
    if close.date <= end { short.has(close) }
  }

  claim short.size <= long.size and identical(long[..short.size], short)

  size = long.find_where(close => close.date > end) else long.size
  same_members_sorted(long[..size], short, (a, b) => a.date < b.date)
}

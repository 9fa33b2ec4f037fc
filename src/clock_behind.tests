test "a clock that's exactly 24 hours behind is let through" {
  (now, policy) = (Moment.epoch(), Policy { is_allowed: false })
  check(now + 24h, now, policy)
  expect check(now + 24h + 1us, now, policy) fails error.Error { status: 503, .. }
}

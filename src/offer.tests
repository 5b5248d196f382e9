test "the window includes the moment that it opens, and not the moment that it closes" {
  opens_at = Moment.epoch() + 24h
  window = Window { opens_at, closes_at: opens_at + 1h }
  window.check_open(each(opens_at, opens_at + 1h - 1us))
  expect window.check_open(each(opens_at - 1us, opens_at + 1h)) fails error.Error {
    status: 409,
    ..,
  }
}

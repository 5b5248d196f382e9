test "the window includes the moment that it opens, and not the moment that it closes" {
  opens_at = Moment.epoch() + 24h
  window = Window { opens_at, closes_at: opens_at + 1h }
  expect window.is_open(each(opens_at, opens_at + 1h - 1us))
  expect not window.is_open(each(opens_at - 1us, opens_at + 1h))
  expect window_closed().status == 409
}

fn year_from(starts_on: Date) -> Year {
  Year {
    year: 2027,
    starts_on,
    window: Window { opens_at: Moment.epoch(), closes_at: Moment.epoch() },
  }
}

fn last_day(starts_on: Str) -> Text {
  "{days.date_of(year_from(person.date(starts_on)).period().last)}"
}

expect last_day("2026-07-01") == "2027-06-30"
expect last_day("2027-03-01") == "2028-02-29"
expect last_day("2026-07-15") == "2027-07-14"
expect last_day("2028-02-29") == "2029-02-28"
expect last_day("9999-07-01") == "9999-12-31"

test "a year is charged on each first of a month that it has, and has twelve" {
  for starts_on in person.date("2027-01-01").through(person.date("2028-12-31")) {
    terms = year_from(starts_on)
    dates = starts_on.through(days.date_of(terms.period().last))
    expect terms.firsts_of_months() == dates.filter(date => date.day == 1)
    expect terms.firsts_of_months().size == 12
  }
}

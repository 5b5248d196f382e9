// Stretches of days. They're worked with as numbers, and are stored and shown as dates.
import time { Date }

// As `Date.day_number` counts them.
pub type Day = Int

pub fn date_of(day: Day) -> Date { Date.from_day_number(day) }

// Includes both of its ends.
pub data Period { first: Day, last: Day }

pub fn Period.has(self, day: Day) -> Bool { @first <= day <= @last }

// Includes both of its ends. One that's missing is the plan year's own.
pub data Days { from: Day? = none, until: Day? = none }

pub fn Days.of(from: Date?, until: Date?) -> Days {
  Days { from: from?.day_number(), until: until?.day_number() }
}

pub fn Days.from_date(self) -> Date? { @from.map(day => date_of(day)) }
pub fn Days.until_date(self) -> Date? { @until.map(day => date_of(day)) }

pub fn Days.has(self, day: Day) -> Bool { (@from else day) <= day <= (@until else day) }

pub fn Days.is_empty(self) -> Bool {
  @from is some(from) and @until is some(until) and until < from
}

pub fn Days.shared_with(self, other: Days) -> Days {
  Days {
    from: if @from is some(from) { max(from, other.from else from) } else { other.from },
    until: if @until is some(until) { min(until, other.until else until) } else { other.until },
  }
}

pub fn Period.as_days_of(self, year: Period) -> Days {
  Days {
    from: if @first == year.first { none } else { @first },
    until: if @last == year.last { none } else { @last },
  }
}

// Cuts a year wherever one of these spans starts or ends, so that each piece's days are alike.
pub fn Period.cut_by(self, spans: [Days]) -> List<Period> {
  claim are_cut(result, self, spans) and end_of(result, self) >= @last

  var pieces = List<Period>(), first = @first
  while first <= @last {
    last = last_alike(spans, first, @last)
    pieces.push(Period { first, last })
    first = last + 1
  }

  pieces
}

pub spec fn end_of(pieces: [Period], year: Period) -> Day {
  if pieces.is_empty() { year.first - 1 } else { pieces[pieces.size - 1].last }
}

// The pieces follow one another from the year's first day.
spec fn are_cut(pieces: [Period], year: Period, spans: [Days]) -> Bool {
  every at, piece in pieces {
    piece.first == (if at == 0 { year.first } else { pieces[at - 1].last + 1 })
      and year.first <= piece.first <= piece.last <= year.last
      and every span in spans { is_uncut(span, piece.first, piece.last) }
  }
}

// The span has all of these days, or none of them.
pub spec fn is_uncut(span: Days, first: Day, last: Day) -> Bool {
  not (span.from is some(from) and first < from <= last)
    and not (span.until is some(until) and first <= until < last)
}

fn last_alike(spans: [Days], first: Day, limit: Day) -> Day {
  proved require first <= limit
  claim first <= result <= limit and every span in spans { is_uncut(span, first, result) }

  var last = limit
  for span in spans {
    if span.from is some(from) and from > first { last = min(last, from - 1) }
    if span.until is some(until) and until >= first { last = min(last, until) }
  }

  last
}

import ./offer { Window }
import ./person { date }

// Adds a member who is on no plan, so the year's terms make no difference.
pub fn list_on(edit form: Form, person: Person, relationship: Relationship) {
  starts_on = date("2027-07-01")
  window = Window { opens_at: Moment.from_ms(0), closes_at: starts_on.start_of_day() }
  form.add_member(person, relationship, [], Year { year: 2027, starts_on, window })
}

// The plan year of the tests that need no server, whose days are 0 to 364.
pub const year = days.Period { first: 0, last: 364 }

pub fn dated(from: Day? = none, until: Day? = none) -> Dates {
  Dates {
    start: from.map(day => life_events.Event { id: 1, kind: :new_child, day }),
    end: until.map(day => life_events.Event { id: 2, kind: :death, day }),
  }
}

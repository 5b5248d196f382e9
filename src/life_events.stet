// The events that start and end the days on which an entry or a form counts.
import error
import json { Json }
import sql { Row }
import ./days { Day, Days }

// The two ways to lose a family member, which reach later years too.
pub type Parting = divorce | death

pub table Kind | label: Str              | is_start: Bool | adds_member: Bool | parting: Parting? {
  new_child    | "a new child"           | true           | true              | none
  marriage     | "a marriage"            | true           | true              | none
  divorce      | "a divorce"             | false          | false             | :divorce
  death        | "a death"               | false          | false             | :death
  hire         | "a hire"                | true           | false             | none
  leave        | "the end of employment" | false          | false             | none
}

pub Kind is Json
pub Kind is Row

// Ids rise in the order that events are reported.
pub data Event { id: Int, kind: Kind, day: Day }

// An entry's or a form's own events, which go when it does.
pub data Dates { start: Event? = none, end: Event? = none }

pub fn Dates.days(self) -> Days { Days { from: @start?.day, until: @end?.day } }

pub fn Dates.events(self) -> List<Event> { [@start, @end].filter_map(event => event) }

pub fn Dates.add(edit self, event: Event) {
  edit side = if event.kind.is_start { @start } else { @end }
  if side is not none { fail bad_event("There can be only one start and one end.") }
  side = event
  if @days().is_empty() { fail bad_event("That would put the end before the start.") }
}

pub fn bad_event(why: error.Sentence) -> error.Error { error.conflict(why, code: "bad_event") }

const grace_days = 30

// These are a form's dates, so their start is a hire.
pub fn Dates.is_new_hire(self, today: Day) -> Bool {
  @start is some(hire) and today <= hire.day + grace_days
}

// An employee has from an event's date through 30 days after it.
pub fn check_on_time(day: Day, today: Day) {
  if today < day or today > day + grace_days {
    fail error.conflict(
      "An event can be reported from its date through 30 days after it. Ask the benefits staff.",
      code: "window_closed",
    )
  }
}

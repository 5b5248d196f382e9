// Stretches of days. They're worked with as numbers, and are stored and shown as dates.
import time { Date }

// As `Date.day_number` counts them.
pub type Day = Int

pub fn date_of(day: Day) -> Date { Date.from_day_number(day) }

// Includes both of its ends.
pub data Period { first: Day, last: Day }

pub fn Period.has(self, day: Day) -> Bool { @first <= day <= @last }

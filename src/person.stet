// Who somebody is, and when two entries are the same person.
part identity

import error
import json { Json }
import sql { Row }
import text_search
import time { Date }
import unicode

pub type Name = Text where is_name(it), "must be a name of at most 100 characters"
pub type Ssn = Text where is_ssn(it), "must be a Social Security number, such as 219-09-9999"

// A person as someone types them in. A newborn has no number yet.
pub data Details { name: Name, birth_date: Date, ssn: Ssn? = none }
pub Details is Json

// `name_key` is stored, so that the database compares names just as this module does. `ssn` is nine
// digits, and is private so that it can't be printed or put in a reply.
pub type Person { pub name: Text, pub name_key: Text, pub birth_date: Date, ssn: Text? }
pub Person is Row

pub fn Person.new(details: Details, today: Date) -> Person {
  if details.birth_date > today {
    fail error.with_field(error.bad_request("That birth date is in the future."), "birth_date")
  }

  // The database would refuse it too, but only after the number had been compared (guesses.stet).
  if details.birth_date.year < 1 {
    fail error.with_field(error.bad_request("There was no year 0."), "birth_date")
  }

  Person {
    name: unicode.trim(details.name),
    name_key: name_key(details.name),
    birth_date: details.birth_date,
    ssn: details.ssn.map(ssn => digits_of(ssn)),
  }
}

fn digits_of(ssn: Ssn) -> Text { ssn.replace("-", "") }

// The answer rules out or confirms a guess, so a claim in main.stet lists who may ask.
pub fn Person.has_this_ssn(self, ssn: Ssn) -> Bool { @ssn == digits_of(ssn) }

// For when the window is closed, so a number that they have stays.
pub fn Person.with_late_ssn(self, ssn: Ssn) -> Person {
  Person { ..self, ssn: @ssn else digits_of(ssn) }
}

// Nothing is different, unless it's that they had no number.
pub spec fn keeps_details(before: Person, after: Person) -> Bool {
  after.name == before.name
    and after.name_key == before.name_key
    and after.birth_date == before.birth_date
    and (before.ssn is none or after.ssn == before.ssn)
}

pub fn Person.has_ssn(self) -> Bool { @ssn is not none }

// No reply has more of a number than this.
pub fn Person.ssn_last_four(self) -> Text? {
  claim (result is none) == (@ssn is none)
  claim if result is some(shown) and @ssn is some(whole) {
    shown.size <= 4 and whole.ends_with(shown)
  }

  @ssn.map(ssn => copy ssn.last_bytes(4))
}

// A claim in main.stet lists all that may call this.
pub fn Person.whole_ssn(self) -> Text? { @ssn }

pub data Employee { id: Int, person: Person }
pub Employee is Row

pub data EmployeeView { id: Int, name: Text, birth_date: Date, ssn_last_four: Text? }
pub EmployeeView is Json

pub fn Employee.view(self) -> EmployeeView {
  EmployeeView {
    id: @id,
    name: @person.name,
    birth_date: @person.birth_date,
    ssn_last_four: @person.ssn_last_four(),
  }
}

// This isn't transitive: an entry with no number matches two namesakes whose numbers differ.
pub fn is_same(a: Person, b: Person) -> Bool {
  claim result == is_same_person(a, b)

  if a.ssn is some(first) and b.ssn is some(second) { return first == second }
  are_namesakes(a, b)
}

pub spec fn is_same_person(a: Person, b: Person) -> Bool {
  (a.ssn is not none and a.ssn == b.ssn)
    or ((a.ssn is none or b.ssn is none)
      and a.name_key == b.name_key
      and a.birth_date == b.birth_date)
}

pub fn are_namesakes(a: Person, b: Person) -> Bool {
  a.birth_date == b.birth_date and a.name_key == b.name_key
}

// Leaves out what two parents are likely to type differently: case, accents, spaces and
// punctuation. If this changes, as `fold` may with a new Stet, the stored keys need a migration.
fn name_key(name: Str) -> Text {
  var key = ""
  for c in text_search.fold(name).chars {
    if c.is_space() or unicode.is_punctuation_or_symbol(c) { continue }
    if not unicode.is_default_ignorable(c) { key.push_char(c) }
  }

  unicode.nfc(key)
}

fn is_name(text: Str) -> Bool {
  text.char_count() <= 100
    and not text.char_list().any(c => unicode.category(c) is :control)
    and not name_key(text).is_empty()
}

// Placeholders are refused, since everyone who was given the same one would count as one person.
fn is_ssn(text: Str) -> Bool {
  digits = text.replace("-", "").into_bytes()
  text.size <= 11
    and digits.size == 9
    and digits.all(digit => digit.is_digit())
    and not digits.all(digit => digit == digits[0])
    and not digits.starts_with("000")
    and digits != "123456789".bytes
}

// Finds what benefits staff should look at, among forms whose coverage has been settled.
import json { Json }
import time { Date }
import ./days { Period }
import ./form { Form, Relationship }
import ./form_day { FormDay, MemberDay }
import ./person { Identity, Person, are_namesakes }

pub type Kind =
  | child_of_married_coworkers  // At least one of the two names the other as a spouse or a partner.
  | listed_twice  // Any other dependent who has two entries.
  | employee_as_dependent  // They're enrolled in a plan that they're also attached to.
  | possible_duplicate  // They count as two people, and so both can be covered, but may be one.

// An entry on a form. It has no `member_id` or `relationship` if it's the employee themselves.
pub data Side {
  employee_id: Int,
  employee_name: Text,
  member_id: Int?,
  relationship: Relationship?,
  name: Text,
  birth_date: Date,
  ssn_last_four: Text?,
  from: Date? = none,  // These are the days on which both the entry and its form count.
  until: Date? = none,
}

// A plan that both sides want. `covered_by` has the employees, of these two, who cover their side.
pub data Contested { plan_id: Int, covered_by: List<Int> }

// `first` has the lower employee id, or comes earlier on the same form.
pub data Conflict { kind: Kind, first: Side, second: Side, plans: List<Contested> }
pub Conflict is Json { is_saved = true }

// Says which two entries a conflict is about.
pub fn Conflict.key(self) -> (Int, Int?, Int, Int?) {
  (@first.employee_id, @first.member_id, @second.employee_id, @second.member_id)
}

// Someone whom a form covers or might cover.
data Entry {
  member: MemberDay?,
  person: Person,
  identity: Identity,
  wanted: Set<Int>,
  covered: Set<Int>,
}

fn Entry.is_employee(self) -> Bool { @member is none }
fn Entry.is_partner(self) -> Bool { @member is some(member) and member.relationship.is_partner() }
fn Entry.is_child(self) -> Bool { @member?.relationship == :child }

// Two employees may well name the same parent or friend as a beneficiary, so `other` is left out.
fn entries(form: FormDay, everyone: [Person]) -> List<Entry> {
  employee = Entry {
    member: none,
    person: form.employee.person,
    identity: Identity(form.employee.person, everyone),
    wanted: form.health_plans,
    covered: form.health_plans,
  }

  [employee] + form.dependents().map(member => Entry {
    member,
    person: member.person,
    identity: Identity(member.person, everyone),
    wanted: member.attached,
    covered: member.covered,
  })
}

// Returns each conflict that holds on any day, as it stands on the last such day.
pub fn find(forms: [Form], year: Period) -> List<Conflict> {
  var latest = Map<(Int, Int?, Int, Int?), Conflict>()
  for period in year.cut_by(form_day.spans(forms)) {
    that_day = forms.map(form => form_day.of(form, period.first)).filter(form => form.counts)
    for conflict in take on_one_day(that_day) { latest.put(conflict.key(), conflict) }
  }

  latest.values()
}

fn on_one_day(forms: [FormDay]) -> List<Conflict> {
  everyone = forms.flat_map(form => form.household())
  listed = forms.map(form => entries(form, everyone))
  var found = List<Conflict>()
  for f, first in forms {
    found.append(on_one_form(first, listed[f]))
    for s, second in forms {
      if first.employee.id < second.employee.id {
        found.append(between(first, listed[f], second, listed[s]))
      }
    }
  }

  found
}

// A form can't have two entries that match, but another form's entry can tie them together.
fn on_one_form(form: FormDay, listed: [Entry]) -> List<Conflict> {
  var found = List<Conflict>()
  for at, a in listed {
    for b in listed[at + 1..] {
      if a.identity.includes(b.person) and kind_of_match(a, b, are_married: false) is some(kind) {
        found.push(Conflict.of(kind, form, a, form, b))
      }
    }
  }

  found
}

fn between(first: FormDay, firsts: [Entry], second: FormDay, seconds: [Entry]) -> List<Conflict> {
  (first_says_married, second_says_married) =
    (first.names_as_partner(second), second.names_as_partner(first))
  are_married = first_says_married or second_says_married
  var found = List<Conflict>()
  for a in firsts {
    for b in seconds {
      if a.is_employee() and b.is_employee() { continue }

      kind: Kind = if a.identity.includes(b.person) {
        kind_of_match(a, b, are_married) else continue
      } else if are_namesakes(a.person, b.person)
          or (are_married and may_be_one_child(a, firsts, b, seconds))
          // One says that they're married, and the other lists a spouse who doesn't match them.
          or (first_says_married and a.is_employee() and b.is_partner())
          or (second_says_married and b.is_employee() and a.is_partner()) {
        :possible_duplicate
      } else {
        continue
      }

      found.push(Conflict.of(kind, first, a, second, b))
    }
  }

  found
}

// Listing a coworker is no conflict until both forms want them on one plan.
fn kind_of_match(a: Entry, b: Entry, are_married: Bool) -> Kind? {
  if a.is_employee() or b.is_employee() {
    return if a.wanted.has_any(b.wanted) { :employee_as_dependent } else { none }
  }

  if are_married and a.is_child() and b.is_child() {
    :child_of_married_coworkers
  } else {
    :listed_twice
  }
}

// As with "Tim" on one parent's form and "Timothy" on the other's. Twins who are on both forms each
// have their own match, so they aren't taken for each other.
fn may_be_one_child(a: Entry, firsts: [Entry], b: Entry, seconds: [Entry]) -> Bool {
  a.person.birth_date == b.person.birth_date
    and a.is_child()
    and b.is_child()
    and not (a.person.has_ssn() and b.person.has_ssn())
    and not is_among(a, seconds)
    and not is_among(b, firsts)
}

fn is_among(entry: Entry, others: [Entry]) -> Bool {
  others.any(other => entry.identity.includes(other.person))
}

fn Conflict.of(kind: Kind, first: FormDay, a: Entry, second: FormDay, b: Entry) -> Conflict {
  Conflict {
    kind,
    first: side(first, a),
    second: side(second, b),
    plans: contested(first, a, second, b),
  }
}

fn side(form: FormDay, entry: Entry) -> Side {
  days = entry.member?.days else form.days
  Side {
    employee_id: form.employee.id,
    employee_name: form.employee.person.name,
    member_id: entry.member?.id,
    relationship: entry.member?.relationship,
    name: entry.person.name,
    birth_date: entry.person.birth_date,
    ssn_last_four: entry.person.ssn_last_four(),
    from: days.from_date(),
    until: days.until_date(),
  }
}

fn contested(first: FormDay, a: Entry, second: FormDay, b: Entry) -> List<Contested> {
  a.wanted.intersection(b.wanted).keys().sorted().map(plan_id => {
    var covered_by = List<Int>()
    if a.covered.has(plan_id) { covered_by.push(first.employee.id) }
    if b.covered.has(plan_id) { covered_by.push(second.employee.id) }
    Contested { plan_id, covered_by }
  })
}

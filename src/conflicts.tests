import random
import ./days { Days }
import ./form { dated, list_on, year }
import ./form_day
import ./offer { SharedChild }
import ./person { Employee, Ssn, someone }
import ./settle_year

const plan = 1

// There are so few names and numbers that entries often match, and two numbers are employees' own.
fn tangled_form(edit rng: random.Rng, id: Int) -> Form {
  numbers: List<Ssn?> = [none, none, "219-09-0001", "219-09-0002", "219-09-9998", "219-09-9999"]
  employee = Employee { id, person: someone("Person {id}", "2005-04-02", "219-09-000{id}") }
  var form = Form { employee, health_plans: Set.of([plan]) }
  for _ in 0..rng.below(4) {
    entry = someone("Person {2 + rng.below(4)}", "2005-04-02", numbers[rng.below(numbers.size)])
    listed = [employee.person] + form.family.map(member => member.person)
    if listed.any(each => person.is_same(each, entry)) { continue }

    is_attached = rng.below(3) > 0
    list_on(edit form, entry, if is_attached or rng.below(3) == 0 { :child } else { :other })
    if is_attached { form.member(form.last_member_id).attached.add(plan) }
  }

  form
}

test "whoever is attached and not covered is in a conflict with someone who is" (seed: u64) {
  var rng = random.new(seed), tangled = List<Form>()
  for id in 1..=3 { tangled.push(tangled_form(edit rng, id)) }

  forms = settle_year.settle(tangled, SharedChild.first_attached, year)
  contests =
    find(forms, year).filter(conflict => conflict.plans.any(each => not each.covered_by.is_empty()))
  shown = contests.flat_map(
    conflict => [conflict.first, conflict.second].map(each => (each.employee_id, each.member_id))
  )
  for form in forms {
    for member in form_day.of(form, 0).family {
      expect member.covered == member.attached or shown.has((form.employee.id, some(member.id)))
    }
  }
}

fn without_others(form: Form) -> Form {
  Form { ..form, family: form.family.filter(member => member.relationship is not :other) }
}

// The second round starts with some people covered, and has the forms in another order.
test "cover and conflicts are as they'd be if nobody had listed an `other`" (seed: u64) {
  rule = each(SharedChild.all)
  var rng = random.new(seed), forms = List<Form>()
  for id in 1..=4 { forms.push(tangled_form(edit rng, id)) }

  for _ in 0..2 {
    expected = settle_year.settle(forms.map(form => without_others(form)), rule, year)
    forms = settle_year.settle(forms, rule, year)
    expect forms.map(form => without_others(form)) == expected
    expect find(forms, year) == find(expected, year)
    rng.shuffle(edit forms)
  }
}

fn parent_of_tim(id: Int) -> Form {
  employee = Employee { id, person: someone("Person {id}", "1985-04-02", "219-09-000{id}") }
  var form = Form { employee }
  list_on(edit form, someone("Tim", "2015-04-02"), :child)
  form
}

test "a conflict is listed if it holds on any day, as it stands on the last of them" {
  var ann = parent_of_tim(1), bo = parent_of_tim(2)
  list_on(edit ann, bo.employee.person, :spouse)
  ann.family[0].dates = dated(from: 10, until: 300)
  ann.family[1].dates = dated(until: 99)
  ann.dates = dated(until: 100)
  [conflict] = find([ann, bo], year) else panic("there's one conflict")
  expect conflict.kind is :listed_twice
  expect Days.of(conflict.first.from, conflict.first.until) == Days { from: 10, until: 100 }
  expect conflict.second.from is none and conflict.second.until is none

  ann.dates = dated(until: 99)
  expect find([ann, bo], year).map(each => each.kind) == [:child_of_married_coworkers]
  bo.dates = dated(from: 100)
  expect find([ann, bo], year).is_empty()
}

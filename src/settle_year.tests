import random
import ./form { Cover, Relationship, dated, list_on, year }
import ./person { Employee, Person, Ssn, is_same, someone }

const plan = 1

fn enrolled(id: Int, born: Str) -> Form {
  employee = Employee { id, person: someone("Employee {id}", born, "219-09-000{id}") }
  Form { employee, health_plans: Set.of([plan]) }
}

fn attach(edit form: Form, person: Person, relationship: Relationship, is_covered: Bool = false) {
  list_on(edit form, person, relationship)
  edit member = form.member(form.last_member_id)
  member.attached.add(plan)
  if is_covered { member.add_cover(plan, Days {}) }
}

// The ids of the employees who cover their first family member.
fn winners(forms: [Form], rule: SharedChild, day: Day = 0) -> List<Int> {
  settle(forms, rule, year)
    .filter(form => form.family[0].is_covered(plan, day))
    .map(form => form.employee.id)
}

fn tim() -> Person { someone("Tim", "2015-04-02") }

test "whoever covers a child keeps them, and otherwise the earlier form wins" {
  is_covered = each(true, false)
  var ann = enrolled(1, "1985-01-01"), bo = enrolled(2, "1985-12-01")
  attach(edit ann, tim(), :child)
  attach(edit bo, tim(), :child, is_covered)
  expect winners([ann, bo], each(SharedChild.all)) == [if is_covered { 2 } else { 1 }]
}

test "an employee's own enrollment comes before being a dependent" {
  var ann = enrolled(1, "1985-01-01"), bo = enrolled(2, "1985-12-01")
  attach(edit ann, bo.employee.person, :spouse, is_covered: true)
  expect settle([ann, bo], :first_attached, year)[0].family[0].covered.is_empty()
  bo.drop_health(plan)
  expect settle([ann, bo], :first_attached, year)[0].family[0].is_covered(plan, 0)
}

test "the birthday rule goes by the day and not the age, and needs both to name the other" {
  var ann = enrolled(1, "1990-02-28"), bo = enrolled(2, "1970-03-01")
  attach(edit ann, tim(), :child)
  attach(edit bo, tim(), :child, is_covered: true)
  list_on(edit ann, bo.employee.person, :spouse)
  expect winners([ann, bo], :earlier_birthday) == [2]
  list_on(edit bo, ann.employee.person, :spouse)
  expect winners([ann, bo], :earlier_birthday) == [1]
    and winners([bo, ann], :earlier_birthday) == [1]
  expect winners([ann, bo], :first_attached) == [2]

  ann.employee.person.birth_date = person.date("1990-03-01")
  expect winners([ann, bo], :earlier_birthday) == [2]
}

test "the birthday rule neither takes a child from a third employee nor loses one to them" {
  third_has_child = each(true, false)
  var ann = enrolled(1, "1985-01-01")
  var bo = enrolled(2, "1985-12-01")
  var cy = enrolled(3, "1985-06-01")
  attach(edit ann, tim(), :child)
  attach(edit bo, tim(), :child, not third_has_child)
  attach(edit cy, tim(), :child, third_has_child)
  list_on(edit ann, bo.employee.person, :spouse)
  list_on(edit bo, ann.employee.person, :spouse)
  expect winners([cy, bo, ann], :earlier_birthday) == [if third_has_child { 3 } else { 1 }]
}

test "namesakes with different numbers are both covered, and an entry with none isn't" {
  var ann = enrolled(1, "1985-01-01")
  var bo = enrolled(2, "1985-12-01")
  var cy = enrolled(3, "1985-06-01")
  attach(edit ann, someone("Tim", "2015-04-02", "219-09-9998"), :child)
  attach(edit bo, tim(), :child)
  attach(edit cy, someone("Tim", "2015-04-02", "219-09-9999"), :child)
  expect winners([ann, bo, cy], :first_attached) == [1, 3]
}

test "the birthday rule holds for a child whom only a third form shows to be one" {
  var ann = enrolled(1, "1985-01-01")
  var bo = enrolled(2, "1985-12-01")
  var cy = enrolled(3, "1985-06-01")
  attach(edit ann, tim(), :child)
  attach(edit bo, someone("Timothy", "2015-04-02", "219-09-9999"), :child, is_covered: true)
  list_on(edit ann, bo.employee.person, :spouse)
  list_on(edit bo, ann.employee.person, :spouse)
  list_on(edit cy, someone("Tim", "2015-04-02", "219-09-9999"), :child)
  expect winners([ann, bo], :earlier_birthday) == [1, 2]
  expect winners([ann, bo, cy], :earlier_birthday) == [1]
  expect winners([ann, bo, cy], :first_attached) == [2]
}

test "two spellings with no number are one child, if each is listed elsewhere with one number" {
  var forms = List.filled_by(4, at => enrolled(at + 1, "1985-01-01"))
  attach(edit forms[0], tim(), :child)
  attach(edit forms[1], someone("Timothy", "2015-04-02"), :child)
  attach(edit forms[2], someone("Tim", "2015-04-02", "219-09-9999"), :child)
  attach(edit forms[3], someone("Timothy", "2015-04-02", "219-09-9999"), :child)
  expect winners(forms, :first_attached) == [1]

  forms[3].family[0].person = someone("Timothy", "2015-04-02", "219-09-9998")
  expect winners(forms, :first_attached) == [1, 2]
}

// The children share a few names and numbers, and the first two employees are married.
fn tangled_forms(edit rng: random.Rng) -> List<Form> {
  numbers: List<Ssn?> = [none, "219-09-9997", "219-09-9998", "219-09-9999"]
  var forms = List<Form>()
  for id in 1..=3 {
    var form = enrolled(id, "1985-0{1 + rng.below(9)}-01")
    for _ in 0..rng.below(5) {
      child = someone("Child {rng.below(2)}", "2015-04-02", numbers[rng.below(numbers.size)])
      if form.family.any(member => is_same(member.person, child)) { continue }

      attach(edit form, child, :child, is_covered: rng.below(3) == 0)
      if rng.below(12) == 0 {
        form.member(form.last_member_id).chosen_at = Moment.from_ms(id * 10 + form.last_member_id)
      }
    }

    forms.push(form)
  }

  for at in 0..2 {
    list_on(edit forms[at], copy forms[1 - at].employee.person, :spouse)
  }

  forms
}

test "listing an `other` changes no form's cover, whichever order the forms are in" (seed: u64) {
  rule = each(SharedChild.all)
  var rng = random.new(seed)
  for _ in 0..20 {
    var forms = settle(tangled_forms(edit rng), rule, year)
    rng.shuffle(edit forms)
    original = copy forms[0]
    list_on(edit forms[0], someone("Ma", "1950-01-01"), :other)
    expect settle(forms, rule_after(original, forms[0], rule), year) == forms
  }
}

// Bo's second Tim has just been listed, so Ann's Tim could now be either of his.
test "settling again can move a child under the birthday rule, and not otherwise" {
  var ann = enrolled(1, "1985-01-01"), bo = enrolled(2, "1985-12-01")
  attach(edit ann, tim(), :child, is_covered: true)
  attach(edit ann, someone("Rosa", "2015-04-02", "219-09-9998"), :child)
  attach(edit bo, someone("Tim", "2015-04-02", "219-09-9998"), :child)
  list_on(edit bo, someone("Tim", "2015-04-02", "219-09-9999"), :child)
  list_on(edit ann, bo.employee.person, :spouse)
  list_on(edit bo, ann.employee.person, :spouse)

  once = settle([ann, bo], :earlier_birthday, year)
  expect once[1].family[0].is_covered(plan, 0)
  expect settle(once, :earlier_birthday, year)[0].family[1].is_covered(plan, 0)
  expect settle(once, :first_attached, year) == once
}

fn runs(form: Form) -> List<Days> { form.family[0].covered.map(cover => cover.days) }

test "each day goes to whoever covers the child on it, among the entries and forms that count" {
  var ann = enrolled(1, "1985-01-01"), bo = enrolled(2, "1985-12-01")
  attach(edit ann, tim(), :child)
  attach(edit bo, tim(), :child, is_covered: true)
  bo.family[0].dates = dated(from: 100)
  bo.dates = dated(until: 200)
  settled = settle([ann, bo], each(SharedChild.all), year)
  expect runs(settled[0]) == [Days { until: 99 }, Days { from: 201 }]
  expect runs(settled[1]) == [Days { from: 100, until: 200 }]

  bo.drop_health(plan)
  expect runs(settle([copy settled[0], bo], :first_attached, year)[0]) == [Days {}]
}

test "an entry ties others together, and a marriage holds, only on the days that it counts" {
  var ann = enrolled(1, "1985-01-01")
  var bo = enrolled(2, "1985-12-01")
  var cy = enrolled(3, "1985-06-01")
  attach(edit ann, tim(), :child)
  attach(edit bo, someone("Timothy", "2015-04-02", "219-09-9999"), :child, is_covered: true)
  list_on(edit ann, bo.employee.person, :spouse)
  list_on(edit bo, ann.employee.person, :spouse)
  list_on(edit cy, someone("Tim", "2015-04-02", "219-09-9999"), :child)
  cy.dates = dated(from: 100)
  bo.family[1].dates = dated(from: 200)
  expect [99, 100, 199, 200].map(day => winners([ann, bo, cy], :earlier_birthday, day))
    == [[1, 2], [2], [2], [1]]
}

// Staff keep the list of employees. An employee's id is also their account's.
import error
import json { Json }
import time { Date }
import server/db { Page, Tx }
import server/http { Created, Staff }
import server/owned
import server/verbs { Verbs }
import ./access
import ./accounts
import ./forms
import ./person { Details, Employee, EmployeeView, Name, Person, Ssn }

pub fn add_routes(edit router: http.Router<Text>) {
  router.read("GET /employees", list_employees)
  router.change("POST /employees", add_employee)
  router.change("PATCH /employees/:id", correct_employee)
}

// The number is required and unique, so no two employees are ever the same person.
data EmployeeDetails is Json { name: Name, birth_date: Date, ssn: Ssn }

fn EmployeeDetails.of(person: Person) -> EmployeeDetails {
  ssn = person.whole_ssn() else panic("an employee has a number")
  EmployeeDetails { name: person.name, birth_date: person.birth_date, ssn }
}

fn EmployeeDetails.person(self, today: Date) -> Person {
  Person(Details { name: @name, birth_date: @birth_date, ssn: @ssn }, today)
}

fn list_employees(staff: Staff<Text>, paging: owned.Wanted<100>) -> Page<EmployeeView> {
  page = db.page<Employee>(access.employees_for_staff(staff), "id", paging.page())
  Page { items: page.items.map(employee => employee.view()), next: page.next }
}

fn add_employee(staff: Staff<Text>, edit tx: Tx, new: EmployeeDetails) -> Created<EmployeeView> {
  access.take_turn(edit tx)
  person = new.person(time.date(Clock.now()))
  check_ssn_is_free(staff, edit tx, person)
  employee = Employee { id: accounts.add(staff, edit tx, person.name, :employee).id, person }
  tx.insert(access.employees_for_staff(staff), employee)

  // Their name and number may show that two entries on coworkers' forms are one person.
  repair_every_year(staff, edit tx, employee)
  Created(employee.view())
}

// The correction may change whom they match on coworkers' forms, so every year is repaired.
fn correct_employee(
  staff: Staff<Text>,
  edit tx: Tx,
  id: Int,
  patch: http.Patch<EmployeeDetails>,
) -> EmployeeView {
  access.take_turn(edit tx)
  employees = access.employees_for_staff(staff)
  before = error.found(tx.find<Employee>(employees, id))
  details = patch.applied_to(EmployeeDetails.of(before.person))
  after = Employee { id, person: details.person(time.date(Clock.now())) }
  if not person.is_same(before.person, after.person) {
    check_ssn_is_free(staff, edit tx, after.person)
  }

  forms.check_keeps_matches(edit tx, before.person, after.person)

  // A form is read with the employee's row, so that's saved last.
  repair_every_year(staff, edit tx, after)
  tx.save(employees, before, after)
  tx.execute(
    "update {access.accounts_for_staff(staff)} set name = {after.person.name} where id = {id}"
  )
  after.view()
}

fn repair_every_year(staff: Staff<Text>, edit tx: Tx, employee: Employee) {
  for year in tx.all<Int>("select year from {access.years()} order by year") {
    to = access.form_for_staff(staff, edit tx, year, employee.id)
    _ = forms.change(edit tx, to, (form, _) => form.correct_employee(employee.person))
  }
}

fn check_ssn_is_free(staff: Staff<Text>, edit tx: Tx, person: Person) {
  if tx.one<Int>(
    "select id from {access.employees_for_staff(staff)} where ssn = {person.whole_ssn()}"
  ) is not none {
    fail error.conflict("Another employee has that number.", code: "ssn_taken")
  }
}

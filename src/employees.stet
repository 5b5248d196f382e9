// Staff keep the list of employees. An employee's id is also their account's.
import error
import json { Json }
import time { Date }
import server/db { Page, Tx }
import server/http { Created, Staff }
import server/owned
import server/verbs { Verbs }
import ./access
import ./accounts
import ./person { Details, Employee, EmployeeView, Name, Person, Ssn }

pub fn add_routes(edit router: http.Router<Text>) {
  router.read("GET /employees", list_employees)
  router.change("POST /employees", add_employee)
}

// The number is required and unique, so no two employees are ever the same person.
data EmployeeDetails is Json { name: Name, birth_date: Date, ssn: Ssn }

fn EmployeeDetails.person(self, today: Date) -> Person {
  Person(Details { name: @name, birth_date: @birth_date, ssn: @ssn }, today)
}

fn list_employees(staff: Staff<Text>, paging: owned.Wanted<100>) -> Page<EmployeeView> {
  page = db.page<Employee>(access.employees_for_staff(staff), "id", paging.page())
  Page { items: page.items.map(employee => employee.view()), next: page.next }
}

fn add_employee(staff: Staff<Text>, edit tx: Tx, new: EmployeeDetails) -> Created<EmployeeView> {
  person = new.person(time.date(Clock.now()))
  employees = access.employees_for_staff(staff)
  if tx.one<Int>("select id from {employees} where ssn = {person.ssn}") is not none {
    fail error.conflict("Another employee has that number.", code: "ssn_taken")
  }

  employee = Employee { id: accounts.add(staff, edit tx, person.name, :employee).id, person }
  tx.insert(employees, employee)
  Created(employee.view())
}

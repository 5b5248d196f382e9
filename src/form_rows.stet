// How forms are kept in tables. Nothing here checks who is asking, so package.stet lets only
// forms.stet call it.
import sql { Row }
import server/db { Tx }
import server/tables
import ./access
import ./form { Form, Member, Relationship }
import ./person { Employee, Person }

data FormRow is Row { year: Int, employee_id: Int, revision: Int, last_member_id: Int }
FormRow is tables.Shared { name = "form" }

data MemberRow is Row {
  year: Int,
  employee_id: Int,
  id: Int,
  person: Person,
  relationship: Relationship,
}

MemberRow is tables.Shared { name = "member" }

// Returns the forms in order of id. An employee who hasn't begun one gets a blank one.
pub fn load(edit tx: Tx, year: Int, employee_ids: [Int]) -> List<Form> {
  employees = tx.all<Employee>(
    "select * from {access.employees_for_forms()} where id = any({employee_ids}) order by id"
  )
  var forms = Map.of(employees, employee => (employee.id, Form { employee }))

  for row in tx.all<FormRow>(
    "select * from {FormRow.rows()} where year = {year} and employee_id = any({employee_ids})"
  ) {
    edit form = forms[row.employee_id]
    form.revision = row.revision
    form.last_member_id = row.last_member_id
  }

  for row in tx.all<MemberRow>("""
    select * from {MemberRow.rows()} where year = {year} and employee_id = any({employee_ids})
    order by id
    """) {
    forms[row.employee_id].family.push(Member {
      id: row.id,
      person: row.person,
      relationship: row.relationship,
    })
  }

  forms.values()
}

// Each form is small, so its rows are replaced whole. Deleting the form deletes the others.
pub fn save(edit tx: Tx, year: Int, forms: [Form]) {
  employee_ids = forms.map(form => form.employee.id)
  tx.execute(
    "delete from {FormRow.rows()} where year = {year} and employee_id = any({employee_ids})"
  )
  _ = tx.insert_all(FormRow.rows(), forms.map(form => form_row(year, form)))
  _ = tx.insert_all(MemberRow.rows(), forms.flat_map(form => member_rows(year, form)))
}

fn form_row(year: Int, form: Form) -> FormRow {
  FormRow {
    year,
    employee_id: form.employee.id,
    revision: form.revision,
    last_member_id: form.last_member_id,
  }
}

fn member_rows(year: Int, form: Form) -> List<MemberRow> {
  form.family.map(member => MemberRow {
    year,
    employee_id: form.employee.id,
    id: member.id,
    person: member.person,
    relationship: member.relationship,
  })
}

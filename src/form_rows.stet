// How forms are kept in tables. Nothing here checks who is asking, so package.stet lets only
// forms.stet call it.
import sql { Row }
import server/db { Tx }
import server/tables
import ./access
import ./form { Form, Member, Relationship }
import ./person { Employee, Person }

data FormRow is Row { year: Int, employee_id: Int, revision: Int, last_member_id: Int }
FormRow is tables.Shared { name = "form" }

data MemberRow is Row {
  year: Int,
  employee_id: Int,
  id: Int,
  person: Person,
  relationship: Relationship,
}

MemberRow is tables.Shared { name = "member" }

data HealthRow is Row { year: Int, employee_id: Int, plan_id: Int }
HealthRow is tables.Shared { name = "health_choice" }

data AttachmentRow is Row { year: Int, employee_id: Int, member_id: Int, plan_id: Int }
AttachmentRow is tables.Shared { name = "attachment" }

// Picks out some forms' rows from any of these tables.
type OfForms {}

fn of_forms(year: Int, employee_ids: [Int]) -> sql.Fragment<OfForms> {
  "year = {year} and employee_id = any({employee_ids})"
}

// Returns the forms in order of id. An employee who hasn't begun one gets a blank one.
pub fn load(edit tx: Tx, year: Int, employee_ids: [Int]) -> List<Form> {
  employees = tx.all<Employee>(
    "select * from {access.employees_for_forms()} where id = any({employee_ids}) order by id"
  )
  var forms = Map.of(employees, employee => (employee.id, Form { employee }))
  wanted = of_forms(year, employee_ids)

  for row in tx.all<FormRow>("select * from {FormRow.rows()} where {wanted}") {
    edit form = forms[row.employee_id]
    form.revision = row.revision
    form.last_member_id = row.last_member_id
  }

  for row in tx.all<MemberRow>("select * from {MemberRow.rows()} where {wanted} order by id") {
    forms[row.employee_id].family.push(Member {
      id: row.id,
      person: row.person,
      relationship: row.relationship,
    })
  }

  for row in tx.all<HealthRow>("select * from {HealthRow.rows()} where {wanted}") {
    forms[row.employee_id].health_plans.add(row.plan_id)
  }

  for row in tx.all<AttachmentRow>("select * from {AttachmentRow.rows()} where {wanted}") {
    edit member = forms[row.employee_id].member(row.member_id)
    member.attached.add(row.plan_id)
  }

  forms.values()
}

// A form is small, so its rows are replaced whole. Deleting its own row deletes the others.
pub fn save(edit tx: Tx, year: Int, forms: [Form]) {
  var rows = Rows {}
  for form in forms { rows.add(year, form) }

  replaced = of_forms(year, forms.map(form => form.employee.id))
  tx.execute("delete from {FormRow.rows()} where {replaced}")
  _ = tx.insert_all(FormRow.rows(), rows.forms)
  _ = tx.insert_all(MemberRow.rows(), rows.members)
  _ = tx.insert_all(HealthRow.rows(), rows.health)
  _ = tx.insert_all(AttachmentRow.rows(), rows.attachments)
}

data Rows {
  forms: List<FormRow> = [],
  members: List<MemberRow> = [],
  health: List<HealthRow> = [],
  attachments: List<AttachmentRow> = [],
}

fn Rows.add(edit self, year: Int, form: Form) {
  employee_id = form.employee.id
  @forms.push(FormRow {
    year,
    employee_id,
    revision: form.revision,
    last_member_id: form.last_member_id,
  })

  for plan_id in form.health_plans { @health.push(HealthRow { year, employee_id, plan_id }) }
  for member in form.family {
    @members.push(MemberRow {
      year,
      employee_id,
      id: member.id,
      person: member.person,
      relationship: member.relationship,
    })

    for plan_id in member.attached {
      @attachments.push(AttachmentRow { year, employee_id, member_id: member.id, plan_id })
    }
  }
}

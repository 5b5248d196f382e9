// How forms are kept in tables. Only `unconfirmed` and `events` check who is asking, so
// package.stet lets only forms.stet call the rest.
import json { Json }
import sql { Row }
import time { Date }
import server/db { Tx }
import server/http { Staff }
import server/row
import server/tables
import ./access { FormAccess }
import ./days { Day, Days, date_of }
import ./form { Cover, Form, Member, Relationship }
import ./form_rules { covers_only_the_attached, is_fair_change }
import ./life_events { Dates, Event }
import ./person { Employee, Person }
import ./settle_year
import ./shares { Portion, Share, Shares }
import ./staff_choice

data FormRow is Row { year: Int, employee_id: Int, revision: Int, last_member_id: Int }
FormRow is tables.Shared { name = "form" }

data MemberRow {
  year: Int,
  employee_id: Int,
  id: Int,
  person: Person,
  relationship: Relationship,
  chosen_at: Moment?,
}

MemberRow is Row { chosen_at as "assigned_at" }
MemberRow is tables.Shared { name = "member" }

data HealthRow is Row { year: Int, employee_id: Int, plan_id: Int }
HealthRow is tables.Shared { name = "health_choice" }

data AttachmentRow is Row { year: Int, employee_id: Int, member_id: Int, plan_id: Int }
AttachmentRow is tables.Shared { name = "attachment" }

data CoverageRow is Row {
  year: Int,
  employee_id: Int,
  plan_id: Int,
  member_id: Int,
  name_key: Text,
  birth_date: Date,
  ssn: Text?,
  from_date: Date?,
  until_date: Date?,
}

CoverageRow is tables.Shared { name = "coverage" }

// An employee's `member_id` in their own coverage.
const the_employee = 0

data LifeRow is Row { year: Int, employee_id: Int, plan_id: Int, needs_confirmation: Bool }
LifeRow is tables.Shared { name = "life_choice" }

data ShareRow is Row {
  year: Int,
  employee_id: Int,
  plan_id: Int,
  position: Int,
  member_id: Int?,
  percent: Portion,
}

ShareRow is tables.Shared { name = "share" }

fn ShareRow.share(self) -> Share {
  Share { payee: if @member_id is some(id) { :member(id) } else { :estate }, percent: @percent }
}

// It has no `member_id` if it dates the form itself.
data EventRow is Row {
  year: Int,
  employee_id: Int,
  id: Int,
  kind: life_events.Kind,
  date: Date,
  member_id: Int?,
}

EventRow is tables.Shared { name = "event" }

// Picks out some forms' rows from any of these tables.
type OfForms {}

fn of_forms(year: Int, employee_ids: [Int]) -> sql.Fragment<OfForms> {
  "year = {year} and employee_id = any({employee_ids})"
}

// Returns the forms in order of id. An employee who hasn't begun one gets a blank one.
pub fn load(edit tx: Tx, year: Int, employee_ids: [Int]) -> List<Form> {
  employees = tx.all<Employee>(
    "select * from {access.employees_for_forms()} where id = any({employee_ids}) order by id"
  )
  wanted = of_forms(year, employee_ids)
  rows = Rows {
    forms: tx.all<FormRow>("select * from {FormRow.rows()} where {wanted}"),
    members: tx.all<MemberRow>("select * from {MemberRow.rows()} where {wanted} order by id"),
    health: tx.all<HealthRow>("select * from {HealthRow.rows()} where {wanted}"),
    attachments: tx.all<AttachmentRow>("select * from {AttachmentRow.rows()} where {wanted}"),
    coverage: tx.all<CoverageRow>("select * from {CoverageRow.rows()} where {wanted}"),
    life: tx.all<LifeRow>("select * from {LifeRow.rows()} where {wanted}"),
    shares: tx.all<ShareRow>("select * from {ShareRow.rows()} where {wanted} order by position"),
    events: tx.all<EventRow>("select * from {EventRow.rows()} where {wanted}"),
  }

  rows.to_forms(employees)
}

fn Rows.to_forms(self, employees: [Employee]) -> List<Form> {
  var forms = Map.of(employees, employee => (employee.id, Form { employee }))
  for row in @forms {
    edit form = forms[row.employee_id]
    form.revision = row.revision
    form.last_member_id = row.last_member_id
  }

  for row in @members {
    forms[row.employee_id].family.push(Member {
      id: row.id,
      person: row.person,
      relationship: row.relationship,
      chosen_at: row.chosen_at,
    })
  }

  for row in @events {
    edit form = forms[row.employee_id]
    edit dates = if row.member_id is some(id) { form.member(id).dates } else { form.dates }
    dates.add(Event { id: row.id, kind: row.kind, day: row.date.day_number() })
  }

  for row in @health { forms[row.employee_id].health_plans.add(row.plan_id) }

  for row in @attachments {
    edit member = forms[row.employee_id].member(row.member_id)
    member.attached.add(row.plan_id)
  }

  for row in @coverage {
    if row.member_id == the_employee { continue }
    cover = Cover { plan_id: row.plan_id, days: Days.of(row.from_date, row.until_date) }
    forms[row.employee_id].member(row.member_id).covered.add(cover)
  }

  for row in @life {
    own = @shares.filter(
      share => share.employee_id == row.employee_id and share.plan_id == row.plan_id
    )
    forms[row.employee_id].life_plans[row.plan_id] = Shares(
      own.map(share => share.share()),
      row.needs_confirmation,
    ) catch _ {
      panic("the database keeps shares at 100 percent")
    }
  }

  forms.values()
}

// Returns the employees who have, or who list someone who has, the number of one of these people or
// their name and birth date. An `other` affects no other form, and may be a charity that thousands
// name, so it isn't found.
pub fn find_forms_naming(edit tx: Tx, year: Int, people: [Person]) -> List<Int> {
  ssns = people.filter_map(person => person.whole_ssn())
  name_keys = people.map(person => person.name_key)
  birth_dates = people.map(person => person.birth_date)
  employees = access.employees_for_forms()
  members = MemberRow.rows().where("year = {year} and relationship <> 'other'")
  tx.all<Int>("""
    with wanted (name_key, birth_date) as (
      select * from unnest({name_keys}::text[], {birth_dates}::date[]))
    select id from {employees} where ssn = any({ssns})
    union select id from {employees} join wanted using (name_key, birth_date)
    union select employee_id from {members} where ssn = any({ssns})
    union select employee_id from {members} join wanted using (name_key, birth_date)
    """)
}

pub data MemberKey { year: Int, employee_id: Int, id: Int }
pub MemberKey is Row

// Returns a dependent, in any year, who has this person's name and birth date and no number.
pub fn find_unnumbered(edit tx: Tx, person: Person) -> MemberKey? {
  tx.one<MemberKey>("""
    select year, employee_id, id from {MemberRow.rows()}
    where name_key = {person.name_key} and birth_date = {person.birth_date}
      and ssn is null and relationship <> 'other'
    order by year, employee_id, id limit 1
    """)
}

pub fn last_chosen_at(edit tx: Tx, year: Int) -> Moment? {
  tx.one<Moment>("""
    select assigned_at from {MemberRow.rows()}
    where year = {year} and assigned_at is not null order by assigned_at desc limit 1
    """)
}

// Changes take turns, so these are in the order that events are saved.
pub fn next_event_id(edit tx: Tx) -> Int {
  row.required(tx.execute_one<Int>("select nextval('event_ids')"))
}

pub data Reported { id: Int, employee_id: Int, kind: life_events.Kind, date: Date, member_id: Int? }
pub Reported is Json
pub Reported is Row

pub fn events(edit tx: Tx, _: Staff<Text>, year: Int, wanted: db.PageRequest) -> db.Page<Reported> {
  tx.page<Reported>(EventRow.rows().where("year = {year}"), "id", wanted)
}

pub data Unconfirmed { employee_id: Int, name: Text, plan_id: Int }
pub Unconfirmed is Json
pub Unconfirmed is Row

pub fn unconfirmed(
  edit tx: Tx,
  _: Staff<Text>,
  year: Int,
  wanted: db.PageRequest,
) -> db.Page<Unconfirmed> {
  rows: sql.Rows<Unconfirmed> = """
    select employee_id, name, plan_id from {LifeRow.rows()}
    join {access.employees_for_forms()} on id = employee_id
    where year = {year} and needs_confirmation
    """
  tx.page<Unconfirmed>(rows, "employee_id, plan_id", wanted)
}

// Saves the forms that differ from `before`. A form is small, so its rows are replaced whole, and
// deleting its own row deletes the others.
pub fn save(
  edit tx: Tx,
  to: FormAccess,
  before: [Form],
  after: [Form],
  decided: ProofOnly<Int?>,
  since: ProofOnly<Day?>,
) {
  proved require settle_year.are_settled(before, after, to.offered.terms.period(), since)
  proved require after.size == before.size and every at, form in after {
    covers_only_the_attached(form)
      and is_fair_change(before[at], form, to.offered, to.is_by(before[at].employee.id), decided)
  }

  year = to.year()
  var changed = List<Form>()
  for at, form in after {
    if form == before[at] { continue }

    // A coworker's form may only have lost staff's choice, and a full one is slow to replace.
    if staff_choice.ended_alone(before[at], form) is some(member_ids) {
      tx.must_change("""
        update {MemberRow.rows()} set assigned_at = null
        where year = {year} and employee_id = {form.employee.id} and id = any({member_ids})
        """)
    } else {
      changed.push(form)
    }
  }

  rows = Rows.of(year, changed)
  replaced = of_forms(year, rows.forms.map(row => row.employee_id))
  tx.execute("delete from {FormRow.rows()} where {replaced}")
  _ = tx.insert_all(FormRow.rows(), rows.forms)
  _ = tx.insert_all(MemberRow.rows(), rows.members)
  _ = tx.insert_all(HealthRow.rows(), rows.health)
  _ = tx.insert_all(AttachmentRow.rows(), rows.attachments)
  _ = tx.insert_all(CoverageRow.rows(), rows.coverage)
  _ = tx.insert_all(LifeRow.rows(), rows.life)
  _ = tx.insert_all(ShareRow.rows(), rows.shares)
  _ = tx.insert_all(EventRow.rows(), rows.events)
}

data Rows {
  forms: List<FormRow> = [],
  members: List<MemberRow> = [],
  health: List<HealthRow> = [],
  attachments: List<AttachmentRow> = [],
  coverage: List<CoverageRow> = [],
  life: List<LifeRow> = [],
  shares: List<ShareRow> = [],
  events: List<EventRow> = [],
}

// The rules are proved of forms, so rows that would load as anything else mustn't be saved. That
// could happen if a form got a field with no column.
fn Rows.of(year: Int, forms: [Form]) -> Rows {
  var rows = Rows {}
  for form in forms { rows.add(year, form) }
  if rows.to_forms(forms.map(form => form.employee)) != forms {
    panic("a form's rows hold all of it")
  }

  rows
}

fn Rows.add(edit self, year: Int, form: Form) {
  employee_id = form.employee.id
  @forms.push(FormRow {
    year,
    employee_id,
    revision: form.revision,
    last_member_id: form.last_member_id,
  })

  @add_events(year, employee_id, none, form.dates)
  for plan_id in form.health_plans {
    @health.push(HealthRow { year, employee_id, plan_id })
    cover = Cover { plan_id, days: form.dates.days() }
    @add_coverage(year, employee_id, cover, the_employee, form.employee.person)
  }

  for member in form.family {
    @members.push(MemberRow {
      year,
      employee_id,
      id: member.id,
      person: member.person,
      relationship: member.relationship,
      chosen_at: member.chosen_at,
    })

    @add_events(year, employee_id, member.id, member.dates)
    for plan_id in member.attached {
      @attachments.push(AttachmentRow { year, employee_id, member_id: member.id, plan_id })
    }

    for cover in member.covered {
      @add_coverage(year, employee_id, cover, member.id, member.person)
    }
  }

  for plan_id, designation in form.life_plans {
    @life.push(LifeRow {
      year,
      employee_id,
      plan_id,
      needs_confirmation: designation.needs_confirmation,
    })

    for position, share in designation.list {
      member_id: Int? = if share.payee is :member(id) { id } else { none }
      @shares.push(ShareRow {
        year,
        employee_id,
        plan_id,
        position,
        member_id,
        percent: share.percent,
      })
    }
  }
}

fn Rows.add_events(edit self, year: Int, employee_id: Int, member_id: Int?, dates: Dates) {
  for Event { id, kind, day } in dates.events() {
    @events.push(EventRow { year, employee_id, id, kind, date: date_of(day), member_id })
  }
}

fn Rows.add_coverage(
  edit self,
  year: Int,
  employee_id: Int,
  cover: Cover,
  member_id: Int,
  person: Person,
) {
  @coverage.push(CoverageRow {
    year,
    employee_id,
    plan_id: cover.plan_id,
    member_id,
    name_key: person.name_key,
    birth_date: person.birth_date,
    ssn: person.whole_ssn(),
    from_date: cover.days.from_date(),
    until_date: cover.days.until_date(),
  })
}

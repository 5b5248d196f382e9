// The routes with which benefits staff review a plan year.
import error
import json { Json }
import server/db { Page, Tx }
import server/http { Staff }
import server/owned
import server/row
import server/verbs { Verbs }
import ./access
import ./conflict_rows { Status, Stored }
import ./conflicts { Conflict }
import ./form_rows { Reported, Unconfirmed }
import ./forms
import ./offer { Year }

pub fn add_routes(edit router: http.Router<Text>) {
  router.query("GET /years/:year/conflicts", list_conflicts)
  router.change("POST /years/:year/conflicts/:id/resolve", resolve)
  router.query("GET /years/:year/unconfirmed", list_unconfirmed)
  router.query("GET /years/:year/events", list_events)
}

data Filter is http.Query { status: Status? = none }

fn list_conflicts(
  staff: Staff<Text>,
  edit tx: Tx,
  year: Int,
  filter: Filter,
  paging: owned.Wanted<100>,
) -> Page<Stored> {
  _ = error.found(tx.find<Year>(access.years(), year))
  var rows = conflict_rows.for_staff(staff, year)
  if filter.status is some(status) { rows = rows.where("status = {status}") }
  tx.page<Stored>(rows, "id", paging.page())
}

// `cover_with` is the employee whose form should cover the dependent. Without it, things stay as
// they are.
data Resolution is Json { cover_with: Int? = none }

fn resolve(staff: Staff<Text>, edit tx: Tx, year: Int, id: Int, resolution: Resolution) -> Stored {
  access.take_turn(edit tx)
  rows = conflict_rows.for_staff(staff, year)
  conflict = error.found(tx.find<Stored>(rows, id)).conflict.value
  if resolution.cover_with is some(employee_id) {
    member_id = dependent_on(conflict, employee_id)
    forms.choose_cover(edit tx, access.form_for_staff(staff, edit tx, year, employee_id), member_id)
  }

  resolved = row.required(
    tx.execute_one<Stored>("update {rows} set status = 'resolved' where id = {id} returning *")
  )
  if resolution.cover_with is some(employee_id) {
    check_has_won(resolved.conflict.value, employee_id)
  }

  resolved
}

// Not even staff can put an entry first if it could be either of two people.
fn check_has_won(conflict: Conflict, employee_id: Int) {
  if conflict.plans.any(plan => plan.covered_by.any(id => id != employee_id)) {
    fail error.conflict(
      "That entry matches people with different numbers, so add its own first.",
      code: "not_assignable",
    )
  }
}

// Returns the id of the disputed dependent on this employee's form.
fn dependent_on(conflict: Conflict, employee_id: Int) -> Int {
  if conflict.first.employee_id == conflict.second.employee_id {
    fail error.conflict(
      "If these are two people, correct the entry that ties them together.",
      code: "not_assignable",
    )
  }

  match conflict.kind {
    :child_of_married_coworkers | :listed_twice => {}
    :employee_as_dependent => fail error.conflict(
      "An employee's own enrollment always comes first.",
      code: "not_assignable",
    )
    :possible_duplicate => fail error.conflict(
      "If these are one person, correct an entry first.",
      code: "not_assignable",
    )
  }

  side = [conflict.first, conflict.second].first_where(side => side.employee_id == employee_id)
    else fail error.bad_request("That employee isn't part of this conflict.", code: "not_a_party")
  side.member_id else panic("both sides of such a conflict are dependents")
}

// The employees whose shares are waiting for them to confirm.
fn list_unconfirmed(
  staff: Staff<Text>,
  edit tx: Tx,
  year: Int,
  paging: owned.Wanted<100>,
) -> Page<Unconfirmed> {
  _ = error.found(tx.find<Year>(access.years(), year))
  form_rows.unconfirmed(edit tx, staff, year, paging.page())
}

fn list_events(
  staff: Staff<Text>,
  edit tx: Tx,
  year: Int,
  paging: owned.Wanted<100>,
) -> Page<Reported> {
  _ = error.found(tx.find<Year>(access.years(), year))
  form_rows.events(edit tx, staff, year, paging.page())
}

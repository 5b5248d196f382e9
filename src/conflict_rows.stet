// The stored list of conflicts, which each change to a form brings up to date.
import json { AsText }
import sql { Row }
import server/db { Tx }
import server/http { Staff }
import server/tables
import ./conflicts { Conflict }
import ./form { Form }
import ./offer { Year }

pub type Status = open | resolved
pub Status is json.Json
pub Status is Row

pub data Stored { id: Int, status: Status, conflict: AsText<Conflict> }
pub Stored is json.Json
pub Stored is Row

pub type Conflicts {}
Conflicts is tables.Shared { name = "conflict" }

pub fn for_staff(_: Staff<Text>, year: Int) -> sql.Writable<Conflicts, sql.Everyone> {
  Conflicts.rows().where("year = {year}")
}

data NewRow is Row { year: Int, employee_id: Int, status: Status, conflict: AsText<Conflict> }

// A conflict keeps its id for as long as it lasts. If anything in it changes, it's open again.
pub fn refresh(edit tx: Tx, terms: Year, linked: [Form]) {
  year = terms.year
  employee_ids = linked.map(form => form.employee.id)
  stored = tx.all<Stored>(
    "select * from {Conflicts.rows()} where year = {year} and employee_id = any({employee_ids})"
  )

  var leftover = Map.of(stored, row => (row.conflict.value.key(), row)), new = List<NewRow>()
  for conflict in conflicts.find(linked, terms.period()) {
    match leftover.swap_remove(conflict.key()) {
      none => new.push(NewRow {
        year,
        employee_id: conflict.first.employee_id,
        status: :open,
        conflict: AsText(conflict),
      })
      some(row) => if row.conflict.value != conflict {
        tx.execute(
          "update {Conflicts.rows()} set status = 'open', conflict = {AsText(conflict)} where id = {row.id}"
        )
      }
    }
  }

  ended = leftover.map((_, row) => row.id)
  if not ended.is_empty() {
    tx.execute("delete from {Conflicts.rows()} where id = any({ended})")
  }

  _ = tx.insert_all(Conflicts.rows(), new)
}

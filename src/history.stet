// The record of what has happened to each form, which is where an employee learns of a repair.
import error
import json { Json }
import sql { Row }
import server/db { Page, Tx }
import server/row
import server/tables
import ./access { FormAccess }
import ./consequences { Consequence }
import ./form { Form }
import ./offer { Offer }
import ./settle_year

// A `repair` follows from a change to a coworker's form.
pub type Cause = employee | staff | repair
pub Cause is Json
pub Cause is Row

pub data Entry { id: Int, at: Moment, cause: Cause, consequences: json.AsText<List<Consequence>> }
pub Entry is Json
pub Entry is Row

type Entries {}
Entries is tables.Shared { name = "history" }

// An entry is worked out from its employee's own form, so it can't name a coworker.
pub fn record(edit tx: Tx, offered: Offer, cause: Cause, before: Form, after: Form) {
  proved require before.employee.id == after.employee.id
  proved require if cause is :repair { settle_year.is_repair(before, after) }

  found = consequences.between(before, after, offered)
  if found.is_empty() { return }
  tx.execute("""
    insert into {Entries.rows()} (year, employee_id, at, cause, consequences)
    values ({offered.terms.year}, {after.employee.id}, now(), {cause}, {json.AsText(found)})
    """)
}

fn entries_of(form: FormAccess) -> sql.Rows<Entries> {
  Entries.rows().where("year = {form.year()} and employee_id = {form.employee_id}").read_only()
}

pub fn newest_first(edit tx: Tx, form: FormAccess, wanted: db.PageRequest) -> Page<Entry> {
  tx.page<Entry>(entries_of(form), "id desc", wanted)
}

const max_daily_edits = 500

// Limits how fast one employee can fill the table. Only their own edits count, so nobody else can
// use it up.
pub fn check_quota(edit tx: Tx, form: FormAccess) {
  edits = row.required(
    tx.one<Int>(
      "select count(*) from {entries_of(form)} where cause = 'employee' and at > now() - {24h}"
    )
  )
  if edits >= max_daily_edits {
    fail error.new(429, "This form has been edited too often today.", code: "too_many_edits")
  }
}

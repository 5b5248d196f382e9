// The routes with which benefits staff review a plan year.
import error
import server/db { Page, Tx }
import server/http { Staff }
import server/owned
import server/verbs { Verbs }
import ./access
import ./conflict_rows { Status, Stored }
import ./offer { Year }

pub fn add_routes(edit router: http.Router<Text>) {
  router.query("GET /years/:year/conflicts", list_conflicts)
}

data Filter is http.Query { status: Status? = none }

fn list_conflicts(
  staff: Staff<Text>,
  edit tx: Tx,
  year: Int,
  filter: Filter,
  paging: owned.Wanted<100>,
) -> Page<Stored> {
  _ = error.found(tx.find<Year>(access.years(), year))
  var rows = conflict_rows.for_staff(staff, year)
  if filter.status is some(status) { rows = rows.where("status = {status}") }
  tx.page<Stored>(rows, "id", paging.page())
}

// An enrollment service for dependents and benefit choices. Any number of copies can share the
// database. NOTES.md lists the rules that must always hold, and README.md says what checks each.

import cores
import keys
import settings
import system
import server/config
import server/db { Db }
import server/http
import ./access { Role }
import ./accounts
import ./database
import ./employees
import ./enrollment
import ./form
import ./form_rows
import ./forms
import ./guesses
import ./person
import ./review
import ./years

// No route changes a form, or reads one that it may change, without having taken its turn.
claim before forms.change(_, _, _) inside db.change { access.take_turn returned _ }
claim before forms.decide(_, _, _, _) inside db.change { access.take_turn returned _ }
claim before forms.report(_, _, _, _, _) inside db.change { access.take_turn returned _ }
claim before forms.choose_cover(_, _, _) inside db.change { access.take_turn returned _ }
claim before form_rows.save(_, _, _, _, _, _) inside db.change { access.take_turn returned _ }

// Rule 5. `form_rows.save` lets a decided plan's flag fall, and only these three routes decide one.
claim never uses forms.decide except [
  enrollment.choose_life,
  enrollment.drop_life,
  enrollment.confirm_shares,
]

claim never uses form_rows.save except [
  forms.change,
  forms.decide,
  forms.report,
  forms.choose_cover,
]

// Rule 12 is proved of this route, and no other corrects an entry.
claim never uses form.Form.correct_member except [enrollment.correct_member]

// A whole number is only read to store it, to search by it, or as the starting point of a
// correction.
claim never uses person.Person.whole_ssn except [
  form_rows.Rows.add_coverage,
  form_rows.find_forms_naming,
  employees.check_ssn_is_free,
  employees.EmployeeDetails.of,
  enrollment.Listing.of,
]

// Any number that's typed in may be a guess at a hidden one. A route that's added here has to be
// listed in guesses.stet too.
claim never uses person.Person.new except [
  employees.add_employee,
  employees.correct_employee,
  enrollment.add_member,
  enrollment.correct_member,
  enrollment.report_event,
]

claim never uses person.Person.has_this_ssn except [enrollment.correct_member]
claim never uses person.Person.with_late_ssn except [enrollment.correct_member]

fn add_routes(edit router: http.Router<Text>) {
  // A repeated edit to a form changes nothing or is refused, so retries need no keys.
  router.ignore_idempotency_keys()

  accounts.add_routes(edit router)
  years.add_routes(edit router)

  // These settle the linked forms once for each stretch of days, and a year can have 366.
  router.with(http.Options { cpu: 5s }, group => {
    employees.add_routes(edit group)
    enrollment.add_routes(edit group)
    review.add_routes(edit group)
  })

  router.health("/healthz", () => true)
}

// HOSTS lists the names that the server answers to, and DATABASE_URL names the database.
fn main() {
  system.private_file_modes()  // so that this machine's other users can't read what it saves
  host = settings.host("HOST") else "127.0.0.1"
  port = settings.port("PORT") else 8080
  admin_token = Keys.get("ADMIN_TOKEN") else fail config.invalid("ADMIN_TOKEN", "it isn't set")
  if not keys.has_min_size(admin_token, 16) {
    fail config.invalid("ADMIN_TOKEN", "it's under 16 bytes, so it could be guessed")
  }

  http_config = http.Config { max_body: 65_536, staff_role: Int(Role.staff) }

  // Check the settings first, since a migration can't be undone.
  http_config.validate(host)

  // Changes take turns by `access.take_turn`. Serializable transactions would need no lock, but
  // when many employees enroll at once they keep rolling each other back.
  var opened = db.open_from_settings(db.all_read_committed())
  opened.migrate<database.Migrations>()

  // Up to four cores serve requests. They share what's created above, and the database's
  // connections. Each has its own copy of anything that's created inside this call
  // (`stet doc SERVICE.cores`).
  cores.each(config.core_count(port), _ => {
    with Db = opened {
      http.serve(
        host,
        port,
        http_config,
        request => access.sign_in(request, admin_token),
        http.json_errors,
        add_routes,
        order: guesses.Limited { max_body: http_config.max_body },
      )
    }
  })
}

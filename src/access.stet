// Who is calling, and which rows they may reach.
import error
import json { Json }
import keys
import sql { Row }
import server/auth
import server/db { Tx }
import server/http { MaybeStaff, SignedIn, Staff }
import server/row
import server/tables
import server/verbs
import ./days { Day }
import ./forms
import ./offer { Offer }
import ./years as stored_years

// In order of rank, since the library knows a role by its number.
pub type Role = employee | staff
pub Role is Json
pub Role is Row

// The first migration adds this account, which is staff.
const admin_id = 1

data TokenOwner is Row { id: Int, role: Role }

// The admin's token is a setting. Every other is stored, as its hash.
pub fn sign_in(request: http.SignInRequest, admin_token: keys.Key) -> auth.SignIn<Text> {
  proof = auth.verify_key("ADMIN_TOKEN", request.bearer(), admin_token) catch e {
    return auth.key_unavailable(e)
  }

  if proof is not none {
    return auth.by_proof_lookup(proof, _ => :found("{admin_id}", Int(Role.staff)))
  }

  auth.by_hash(request.bearer(), hash => {
    owner = Accounts.whole().find_by_token<TokenOwner>("token_hash", hash) else return :unknown
    if owner.id == admin_id { return :unknown }
    :found("{owner.id}", Int(owner.role))
  })
}

// Names the allowance of tries that a caller uses (guesses.stet). Staff share one, since they can
// add accounts. They can add employees too, but an employee can only guess on their own form.
pub fn allowance_of(caller_id: Str) -> Text {
  id = caller_id.to_int() else panic("`sign_in` gives an account's id")
  has_own =
    id == admin_id or db.one<Int>("select id from {Employees.rows()} where id = {id}") is not none
  if has_own { caller_id } else { "staff" }
}

pub type Accounts {}

Accounts is tables.OfMember {
  name = "account"
  member_column = "id"
}

pub fn own_account(caller: SignedIn<Text>) -> sql.Rows<Accounts> {
  Accounts.readable(caller.owner())
}

pub fn accounts_for_staff(staff: Staff<Text>) -> sql.Writable<Accounts, sql.Everyone> {
  Accounts.whole().for_staff(staff)
}

pub fn accounts_with_stored_tokens(staff: Staff<Text>) -> sql.Writable<Accounts, sql.Everyone> {
  accounts_for_staff(staff).where("id <> {admin_id}")
}

pub type Employees {}
Employees is tables.Shared { name = "employee" }

pub fn employees_for_staff(_: Staff<Text>) -> sql.Writable<Employees, sql.Everyone> {
  Employees.rows()
}

// A change to one form has to read the employees of others. package.stet limits who calls this.
pub fn employees_for_forms() -> sql.Rows<Employees> { Employees.rows().read_only() }

// Everyone may read what's offered, and only staff may change it.
pub type Years {}
Years is tables.Shared { name = "plan_year" }

pub type HealthPlans {}
HealthPlans is tables.Shared { name = "health_plan" }

pub type LifePlans {}
LifePlans is tables.Shared { name = "life_plan" }

pub fn years() -> sql.Rows<Years> { Years.rows().read_only() }
pub fn health_plans() -> sql.Rows<HealthPlans> { HealthPlans.rows().read_only() }
pub fn life_plans() -> sql.Rows<LifePlans> { LifePlans.rows().read_only() }

pub fn years_for_staff(_: Staff<Text>) -> sql.Writable<Years, sql.Everyone> { Years.rows() }

pub fn health_plans_for_staff(_: Staff<Text>) -> sql.Writable<HealthPlans, sql.Everyone> {
  HealthPlans.rows()
}

pub fn life_plans_for_staff(_: Staff<Text>) -> sql.Writable<LifePlans, sql.Everyone> {
  LifePlans.rows()
}

// ## Taking turns

type WriteTurn {}
WriteTurn is tables.Shared { name = "write_turn" }

// Waits for any other change to finish, and holds off the next until this one commits. A change
// calls this before it reads what it depends on. There's one lock, since any two forms may turn out
// to share a person.
pub fn take_turn(edit tx: Tx) {
  _ = row.required(tx.one<Int>("select id from {WriteTurn.rows()} for update"))
}

// ## Callers of a form's routes

// Shows that the caller is this form's employee, or is staff.
pub check FormAccess { pub offered: Offer, pub employee_id: Int, pub is_staff: Bool }

pub fn FormAccess.year(self) -> Int { @offered.terms.year }

pub spec fn FormAccess.is_by(self, employee_id: Int) -> Bool {
  not @is_staff and @employee_id == employee_id
}

// The same employee's forms for the plan years that start after `day`, whatever their windows.
pub fn later_forms(edit tx: Tx, to: FormAccess, day: Day) -> List<FormAccess> {
  stored_years.load_offers_after(edit tx, day)
    .map(offered => FormAccess { offered, employee_id: to.employee_id, is_staff: to.is_staff })
}

data FormPath { year: Int, employee_id: Int }

// A new hire's own window counts as `in_window`.
type When = any_time | in_window | not_at_all

// Who may do what to a form, and when. Each row has a caller's type below. Three of them leave part
// of the rule to the route, since it depends on what's sent:
// - A `Corrector` who is late may only give a missing number.
// - A `Reporter` who is the employee has 30 days to report, and can't report a hire or a leave.
// - An `Owner` can only take or drop a life plan while the window is open.
table Action      | by_employee: When | by_staff: When | takes_turn: Bool {
  read            | :any_time         | :any_time      | false
  enroll          | :in_window        | :any_time      | true
  correct         | :any_time         | :any_time      | true
  report_event    | :any_time         | :any_time      | true
  take_back_event | :not_at_all       | :any_time      | true
  decide_shares   | :any_time         | :not_at_all    | true
}

// Someone else's form gets 404, as if it didn't exist.
fn admit_to(action: Action, edit tx: Tx, by: MaybeStaff<Text>, path: FormPath) -> FormAccess {
  if action.takes_turn { take_turn(edit tx) }
  is_staff = by.staff is not none
  if not is_staff and by.caller.id != "{path.employee_id}" { fail error.not_found() }

  offered = stored_years.load_offer(edit tx, path.year)
  form = FormAccess { offered, employee_id: path.employee_id, is_staff }
  allowed = if is_staff { action.by_staff } else { action.by_employee }
  match allowed {
    :any_time => {}
    :in_window => if not forms.is_window_open(edit tx, form) { fail offer.window_closed() }
    :not_at_all if is_staff => fail error.forbidden("Only the employee can do that.")
    :not_at_all => fail error.forbidden("Only the benefits staff can do that.")
  }

  form
}

pub check Reader { pub form: FormAccess }

pub Reader is verbs.Caller<Text> {
  checks = ["the form's employee or staff"]
  fn admit(take by: MaybeStaff<Text>, given: FormPath, edit tx: Tx) -> Reader {
    Reader { form: admit_to(:read, edit tx, by, given) }
  }
}

// Adds and removes family, and chooses health plans.
pub check Editor { pub form: FormAccess }

pub Editor is verbs.Caller<Text> {
  checks = ["the form's employee or staff", "open window or staff"]
  fn admit(take by: MaybeStaff<Text>, given: FormPath, edit tx: Tx) -> Editor {
    Editor { form: admit_to(:enroll, edit tx, by, given) }
  }
}

// They're late if they're the employee, and the window is closed to them.
pub check Corrector { pub form: FormAccess, pub is_late: Bool }

pub Corrector is verbs.Caller<Text> {
  checks = ["the form's employee or staff"]
  fn admit(take by: MaybeStaff<Text>, given: FormPath, edit tx: Tx) -> Corrector {
    claim if succeeds and not result.is_late {
      result.form.is_staff or forms.is_window_open returned true
    }

    form = admit_to(:correct, edit tx, by, given)
    is_late = not form.is_staff and not forms.is_window_open(edit tx, form)
    Corrector { form, is_late }
  }
}

pub check Reporter { pub form: FormAccess }

pub Reporter is verbs.Caller<Text> {
  checks = ["the form's employee or staff"]
  fn admit(take by: MaybeStaff<Text>, given: FormPath, edit tx: Tx) -> Reporter {
    Reporter { form: admit_to(:report_event, edit tx, by, given) }
  }
}

// It's a form's caller, and not a plain `Staff`, so that someone else's form still gets 404.
pub check Overseer { pub form: FormAccess }

pub Overseer is verbs.Caller<Text> {
  checks = ["staff"]
  fn admit(take by: MaybeStaff<Text>, given: FormPath, edit tx: Tx) -> Overseer {
    Overseer { form: admit_to(:take_back_event, edit tx, by, given) }
  }
}

// Only the employee decides who would receive their payout.
pub type Owner { pub readonly form: FormAccess }
  claim not @form.is_staff

pub Owner is verbs.Caller<Text> {
  checks = ["the form's employee"]
  fn admit(take by: MaybeStaff<Text>, given: FormPath, edit tx: Tx) -> Owner {
    Owner { form: admit_to(:decide_shares, edit tx, by, given) }
  }
}

pub fn form_for_staff(_: Staff<Text>, edit tx: Tx, year: Int, employee_id: Int) -> FormAccess {
  FormAccess { offered: stored_years.load_offer(edit tx, year), employee_id, is_staff: true }
}

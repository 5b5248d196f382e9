// Who is calling, and which rows they may reach.
import json { Json }
import keys
import sql { Row }
import server/auth
import server/http { SignedIn, Staff }
import server/tables

// In order of rank, since the library knows a role by its number.
pub type Role = employee | staff
pub Role is Json
pub Role is Row

// The first migration adds this account, which is staff.
const admin_id: Str = "1"

data TokenOwner is Row { id: Int, role: Role }

// The admin's token is a setting. Every other is stored, as its hash.
pub fn sign_in(request: http.SignInRequest, admin_token: keys.Key) -> auth.SignIn<Text> {
  proof = auth.verify_key("ADMIN_TOKEN", request.bearer(), admin_token) catch e {
    return auth.key_unavailable(e)
  }

  if proof is not none {
    return auth.by_proof_lookup(proof, _ => :found(copy admin_id, Int(Role.staff)))
  }

  auth.by_hash(request.bearer(), hash => {
    owner = Accounts.whole().find_by_token<TokenOwner>("token_hash", hash) else return :unknown
    :found("{owner.id}", Int(owner.role))
  })
}

pub type Accounts {}

Accounts is tables.OfMember {
  name = "account"
  member_column = "id"
}

pub fn own_account(caller: SignedIn<Text>) -> sql.Rows<Accounts> {
  Accounts.readable(caller.owner())
}

pub fn accounts_for_staff(staff: Staff<Text>) -> sql.Writable<Accounts, sql.Everyone> {
  Accounts.whole().for_staff(staff)
}

pub type Employees {}
Employees is tables.Shared { name = "employee" }

pub fn employees_for_staff(_: Staff<Text>) -> sql.Writable<Employees, sql.Everyone> {
  Employees.rows()
}

// Everyone may read what's offered, and only staff may change it.
pub type Years {}
Years is tables.Shared { name = "plan_year" }

pub type HealthPlans {}
HealthPlans is tables.Shared { name = "health_plan" }

pub type LifePlans {}
LifePlans is tables.Shared { name = "life_plan" }

pub fn years() -> sql.Rows<Years> { Years.rows().read_only() }
pub fn health_plans() -> sql.Rows<HealthPlans> { HealthPlans.rows().read_only() }
pub fn life_plans() -> sql.Rows<LifePlans> { LifePlans.rows().read_only() }

pub fn years_for_staff(_: Staff<Text>) -> sql.Writable<Years, sql.Everyone> { Years.rows() }

pub fn health_plans_for_staff(_: Staff<Text>) -> sql.Writable<HealthPlans, sql.Everyone> {
  HealthPlans.rows()
}

pub fn life_plans_for_staff(_: Staff<Text>) -> sql.Writable<LifePlans, sql.Everyone> {
  LifePlans.rows()
}

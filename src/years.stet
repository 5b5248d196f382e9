// Staff set up each plan year, and everyone may read what it offers. Rules and prices can't be
// edited, since people choose by them.
import error
import json { Json }
import server/db { Page, Tx }
import server/http { Created, SignedIn, Staff }
import server/owned
import server/row
import server/verbs { Verbs }
import ./access
import ./days { Day }
import ./offer { Amount, HealthKind, HealthPlan, LifePlan, Offer, Prices, Window, Year }
import ./person { Name }

pub fn add_routes(edit router: http.Router<Text>) {
  router.read("GET /years", list_years)
  router.change("POST /years", add_year)
  router.query("GET /years/:year", show_offer)
  router.change("PUT /years/:year/window", move_window)
  router.change("POST /years/:year/health-plans", add_health_plan)
  router.change("POST /years/:year/life-plans", add_life_plan)
  router.change("DELETE /years/:year/health-plans/:plan_id", remove_health_plan)
  router.change("DELETE /years/:year/life-plans/:plan_id", remove_life_plan)
}

pub fn load_offer(edit tx: Tx, year: Int) -> Offer {
  with_plans(edit tx, error.found(tx.find<Year>(access.years(), year)))
}

pub fn load_offers_after(edit tx: Tx, day: Day) -> List<Offer> {
  claim if succeeds {
    every offered in result { offered.terms.period().first > day }
  }

  var later = List<Offer>()
  for terms in tx.all<Year>("select * from {access.years()} order by year") {
    if terms.period().first > day { later.push(with_plans(edit tx, terms)) }
  }

  later
}

fn with_plans(edit tx: Tx, terms: Year) -> Offer {
  year = terms.year
  Offer {
    terms,
    health_plans: tx.all<HealthPlan>(
      "select * from {access.health_plans()} where year = {year} order by id"
    ),
    life_plans: tx.all<LifePlan>(
      "select * from {access.life_plans()} where year = {year} order by id"
    ),
  }
}

fn list_years(_: SignedIn<Text>, paging: owned.Wanted<100>) -> Page<Year> {
  db.page<Year>(access.years(), "year", paging.page())
}

fn show_offer(_: SignedIn<Text>, edit tx: Tx, year: Int) -> Offer { load_offer(edit tx, year) }

fn check_window(window: Window) {
  if window.closes_at <= window.opens_at {
    fail error.bad_request("The window has to open before it closes.", code: "bad_window")
  }
}

fn add_year(staff: Staff<Text>, edit tx: Tx, new: Year) -> Created<Offer> {
  access.take_turn(edit tx)
  check_window(new.window)
  if tx.find<Year>(access.years(), new.year) is not none {
    fail error.conflict("That year is set up already.", code: "year_exists")
  }

  tx.insert(access.years_for_staff(staff), new)
  Created(load_offer(edit tx, new.year))
}

fn move_window(staff: Staff<Text>, edit tx: Tx, year: Int, window: Window) -> Offer {
  check_window(window)
  tx.must_change("""
    update {access.years_for_staff(staff)}
    set opens_at = {window.opens_at}, closes_at = {window.closes_at} where year = {year}
    """)
  load_offer(edit tx, year)
}

const max_plans = 50

fn check_room_for_plan(offered: Offer, name: Str) {
  if offered.health_plans.any(plan => plan.name == name)
      or offered.life_plans.any(plan => plan.name == name) {
    fail error.conflict("That year has a plan of that name.", code: "name_taken")
  }

  if offered.health_plans.size + offered.life_plans.size >= max_plans {
    fail error.conflict("That year has as many plans as it can.", code: "too_many_plans")
  }
}

data NewHealthPlan is Json { name: Name, kind: HealthKind, monthly_prices: Prices }

fn add_health_plan(
  staff: Staff<Text>,
  edit tx: Tx,
  year: Int,
  new: NewHealthPlan,
) -> Created<HealthPlan> {
  access.take_turn(edit tx)
  check_room_for_plan(load_offer(edit tx, year), new.name)
  prices = new.monthly_prices
  Created(row.required(tx.execute_one<HealthPlan>("""
    insert into {access.health_plans_for_staff(staff)}
      (year, name, kind, employee_only, employee_and_spouse, employee_and_children, family)
    values ({year}, {new.name}, {new.kind}, {prices.employee_only}, {prices.employee_and_spouse},
      {prices.employee_and_children}, {prices.family})
    returning *
    """)))
}

data NewLifePlan is Json { name: Name, payout: Amount, monthly_price: Amount }

fn add_life_plan(
  staff: Staff<Text>,
  edit tx: Tx,
  year: Int,
  new: NewLifePlan,
) -> Created<LifePlan> {
  access.take_turn(edit tx)
  check_room_for_plan(load_offer(edit tx, year), new.name)
  Created(row.required(tx.execute_one<LifePlan>("""
    insert into {access.life_plans_for_staff(staff)} (year, name, payout, monthly_price)
    values ({year}, {new.name}, {new.payout}, {new.monthly_price}) returning *
    """)))
}

// A foreign key refuses either of these with 409 if anyone has chosen the plan.
fn remove_health_plan(staff: Staff<Text>, edit tx: Tx, year: Int, plan_id: Int) {
  tx.must_change(
    "delete from {access.health_plans_for_staff(staff)} where year = {year} and id = {plan_id}"
  )
}

fn remove_life_plan(staff: Staff<Text>, edit tx: Tx, year: Int, plan_id: Int) {
  tx.must_change(
    "delete from {access.life_plans_for_staff(staff)} where year = {year} and id = {plan_id}"
  )
}

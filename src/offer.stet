// What the employer offers for a plan year: the window for choosing, the rules and the plans.
import error
import json { Json }
import sql { Row }
import time { Date }
import ./days { Day, Period }
import ./person { Name }

pub type YearNumber = Int where 2000 <= it <= 9000

// Open enrollment runs from `opens_at` until just before `closes_at`.
pub data Window { opens_at: Moment, closes_at: Moment }
pub Window is Json
pub Window is Row

pub fn Window.is_open(self, now: Moment) -> Bool { @opens_at <= now < @closes_at }

pub fn window_closed(why: error.Sentence = "Open enrollment isn't open.") -> error.Error {
  error.conflict(why, code: "window_closed")
}

pub type AgeLimit = Int where 1 <= it <= 150

// Which of two married coworkers covers a child whom both attach to a plan: whoever does already,
// or the one whose birthday comes earlier in the calendar year.
pub type SharedChild = first_attached | earlier_birthday
pub SharedChild is Json
pub SharedChild is Row

// How a removed beneficiary's share is divided among the others.
pub type Redistribution = proportional | equal
pub Redistribution is Json
pub Redistribution is Row

pub data Rules {
  child_age_limit: AgeLimit = 26,
  covers_domestic_partners: Bool = false,
  shared_child: SharedChild = :first_attached,
  redistribution: Redistribution = :proportional,
}

pub Rules is Json
pub Rules is Row

pub data Year { year: YearNumber, starts_on: Date, window: Window, rules: Rules = Rules {} }
pub Year is Json
pub Year is Row { keyed_by = ["year"] }

// Twelve months, unless the calendar ends first.
pub fn Year.period(self) -> Period {
  Date { year, month, day } = @starts_on
  next = Date.of(year + 1, month, day) else Date.of(year + 1, 3, 1)  // After February 29.
  last = next?.plus_days(-1) else Date { year: 9999, month: 12, day: 31 }
  Period { first: @starts_on.day_number(), last: last.day_number() }
}

pub fn Year.day_of(self, date: Date) -> Day {
  if not @period().has(date.day_number()) {
    fail error.bad_request("That date isn't in the plan year.")
  }

  date.day_number()
}

pub fn Year.firsts_of_months(self) -> List<Date> {
  skipped = if @starts_on.day == 1 { 0 } else { 1 }
  List
    .filled_by(12, month => @starts_on.with_day(1).plus_months(skipped + month))
    .filter_map(first => first)
}

pub type Usd = Decimal(2)
pub type Amount = Usd where 0 <= it <= 1_000_000_000

// An employee has at most one health plan of each kind.
pub type HealthKind = medical | dental | vision
pub HealthKind is Json
pub HealthKind is Row

// A domestic partner counts as a spouse.
pub table Level         | label: Str {
  employee_only         | "employee only"
  employee_and_spouse   | "employee and spouse"
  employee_and_children | "employee and children"
  family                | "family"
}

pub Level is Json

// What the employee pays each month, at each coverage level.
pub data Prices {
  employee_only: Amount,
  employee_and_spouse: Amount,
  employee_and_children: Amount,
  family: Amount,
}

pub Prices is Json
pub Prices is Row

pub fn Prices.at(self, level: Level) -> Amount {
  match level {
    :employee_only => @employee_only
    :employee_and_spouse => @employee_and_spouse
    :employee_and_children => @employee_and_children
    :family => @family
  }
}

pub data HealthPlan { id: Int, name: Name, kind: HealthKind, monthly_prices: Prices }
pub HealthPlan is Json
pub HealthPlan is Row

pub data LifePlan { id: Int, name: Name, payout: Amount, monthly_price: Amount }
pub LifePlan is Json
pub LifePlan is Row

pub data Offer { terms: Year, health_plans: List<HealthPlan>, life_plans: List<LifePlan> }
pub Offer is Json

pub fn Offer.health_plan(self, id: Int) -> read HealthPlan {
  @health_plans.first_where(plan => plan.id == id)
    else fail error.not_found("That year has no such health plan.")
}

pub fn Offer.life_plan(self, id: Int) -> read LifePlan {
  @life_plans.first_where(plan => plan.id == id)
    else fail error.not_found("That year has no such life plan.")
}

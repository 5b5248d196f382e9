// The confirmation statement, which shows an employee everything that their form comes to.
import json { Json }
import time { Date }
import ./days { Day }
import ./form { Form, Member, Relationship }
import ./form_day { FormDay, MemberDay }
import ./form_rules { is_eligible, is_valid, is_within }
import ./offer { HealthKind, HealthPlan, Level, LifePlan, Offer, Usd, Window, Year }
import ./person { EmployeeView }
import ./shares { Payee, Percent, Share }

pub data Statement {
  year: Int,
  starts_on: Date,
  window: Window,
  revision: Int,
  on: Date,  // The day whose plans and monthly total are shown.
  from: Date?,
  until: Date?,
  employee: EmployeeView,
  family: List<FamilyLine>,
  health: List<HealthLine>,
  life: List<LifeLine>,
  declined: List<Text>,  // The names of the plans that weren't chosen.
  monthly_total: Usd,
  charges: List<Charge>,
  year_total: Usd,
}

pub Statement is Json

pub data Charge { on: Date, amount: Usd }

pub data FamilyLine {
  member_id: Int,
  name: Text,
  relationship: Relationship,
  birth_date: Date,
  ssn_last_four: Text?,
  why_ineligible: Text?,
  from: Date?,
  until: Date?,
}

pub data Named { member_id: Int, name: Text }

// The employee is covered too.
pub data HealthLine {
  plan_id: Int,
  plan: Text,
  kind: HealthKind,
  level: Level,
  monthly_price: Usd,
  covered_dependents: List<Named>,
  // They're attached here, but match someone who has the plan, so they aren't charged for.
  covered_elsewhere: List<Named>,
}

pub data LifeLine {
  plan_id: Int,
  plan: Text,
  payout: Usd,
  monthly_price: Usd,
  beneficiaries: List<BeneficiaryLine>,
  needs_confirmation: Bool,
}

pub data BeneficiaryLine { payee: Payee, name: Text, percent: Percent, payout: Usd }

// Today, or the nearest day in the year on which the form counts.
pub fn default_day(form: Form, terms: Year, today: Date) -> Day {
  (year, counted) = (terms.period(), form.dates.days())
  today.day_number().clamp(counted.from else year.first, counted.until else year.last)
}

pub fn of(form: Form, offered: Offer, day: Day) -> Statement {
  // Each plan that the form has that day has its line, and the total is what they all cost.
  claim result.health == health_lines(form, offered, day)
  claim result.life == life_lines(form, offered, day)
  claim result.monthly_total
    == result.health.sum(line => line.monthly_price) + result.life.sum(line => line.monthly_price)

  // Rule 11. A charge is what the lines for its own day cost, whichever day is shown.
  claim result.charges.map(each => each.on) == offered.terms.firsts_of_months()
  claim every each in result.charges {
    each.amount
      == health_lines(form, offered, each.on.day_number()).sum(line => line.monthly_price)
        + life_lines(form, offered, each.on.day_number()).sum(line => line.monthly_price)
  }

  claim result.year_total == result.charges.sum(each => each.amount)

  (health, life) = (health_lines(form, offered, day), life_lines(form, offered, day))
  charges = offered.terms.firsts_of_months().map(on => charge(form, offered, on))
  Statement {
    year: offered.terms.year,
    starts_on: offered.terms.starts_on,
    window: offered.terms.window,
    revision: form.revision,
    on: days.date_of(day),
    from: form.dates.days().from_date(),
    until: form.dates.days().until_date(),
    employee: form.employee.view(),
    family: form.family.map(member => family_line(member, offered.terms)),
    monthly_total: total(health, life),
    year_total: charges.sum(charge => charge.amount),
    charges,
    health,
    life,
    declined: declined(form, offered),
  }
}

fn charge(form: Form, offered: Offer, on: Date) -> Charge {
  day = on.day_number()
  Charge { on, amount: total(health_lines(form, offered, day), life_lines(form, offered, day)) }
}

fn total(health: [HealthLine], life: [LifeLine]) -> Usd {
  health.sum(line => line.monthly_price) + life.sum(line => line.monthly_price)
}

fn declined(form: Form, offered: Offer) -> List<Text> {
  health = offered.health_plans.filter(plan => not form.health_plans.has(plan.id))
  life = offered.life_plans.filter(plan => not form.life_plans.has(plan.id))
  health.map(plan => copy plan.name) + life.map(plan => copy plan.name)
}

fn family_line(member: Member, terms: Year) -> FamilyLine {
  FamilyLine {
    member_id: member.id,
    name: member.person.name,
    relationship: member.relationship,
    birth_date: member.person.birth_date,
    ssn_last_four: member.person.ssn_last_four(),
    why_ineligible: member.why_ineligible(terms).map(reason => "{reason}"),
    from: member.dates.days().from_date(),
    until: member.dates.days().until_date(),
  }
}

fn named(member: MemberDay) -> Named { Named { member_id: member.id, name: member.person.name } }

fn health_lines(form: Form, offered: Offer, day: Day) -> List<HealthLine> {
  // On a form that can be saved, everyone who is covered is eligible, so only a child counts as
  // one.
  claim if is_valid(form, offered) {
    every m, member in form_day.of(form, day).family {
      every _ in member.covered {
        is_eligible(form.family[m], offered.terms)
          and member.relationship is :spouse | :domestic_partner | :child
      }
    }
  }

  claim result == offered.health_plans.filter_map(plan => health_line(form_day.of(form, day), plan))

  that_day = form_day.of(form, day)
  offered.health_plans.filter_map(plan => health_line(that_day, plan))
}

fn health_line(form: FormDay, plan: HealthPlan) -> HealthLine? {
  spec prices = plan.monthly_prices
  spec covered = form.family.filter(member => member.covered.has(plan.id))
  spec has_spouse = any member in covered { member.relationship is :spouse | :domestic_partner }
  spec has_children = any member in covered {
    member.relationship is not :spouse | :domestic_partner
  }

  claim (result is not none) == form.health_plans.has(plan.id)

  // Rule 3. The line names the people who are covered, and has their level and its price.
  claim if result is some(line) {
    line.covered_dependents == covered.map(member => named(member)) and match line.level {
      :employee_only =>
        not has_spouse and not has_children and line.monthly_price == prices.employee_only
      :employee_and_spouse =>
        has_spouse and not has_children and line.monthly_price == prices.employee_and_spouse
      :employee_and_children =>
        has_children and not has_spouse and line.monthly_price == prices.employee_and_children
      :family => has_spouse and has_children and line.monthly_price == prices.family
    }
  }

  // It's this plan's line, and shows everyone who was attached and lost.
  claim if result is some(line) {
    line.plan_id == plan.id and line.plan == plan.name and every member in form.family {
      if member.attached.has(plan.id) and not member.covered.has(plan.id) {
        line.covered_elsewhere.has(named(member))
      }
    }
  }

  coverage = try form.coverage(plan)
  HealthLine {
    plan_id: plan.id,
    plan: plan.name,
    kind: plan.kind,
    level: coverage.level,
    monthly_price: coverage.monthly_price,
    covered_dependents: coverage.dependents.map(member => named(member)),
    covered_elsewhere: form.family
      .filter(member => member.attached.has(plan.id) and not member.covered.has(plan.id))
      .map(member => named(member)),
  }
}

fn life_lines(form: Form, offered: Offer, day: Day) -> List<LifeLine> {
  claim if is_within(form.dates, day) {
    result == offered.life_plans.filter_map(plan => life_line(form, plan))
  } else {
    result.is_empty()
  }

  if not form.dates.days().has(day) { return [] }
  offered.life_plans.filter_map(plan => life_line(form, plan))
}

fn life_line(form: Form, plan: LifePlan) -> LifeLine? {
  // Rules 4 and 5, of what the employee is shown.
  claim (result is not none) == form.life_plans.has(plan.id)
  claim if result is some(line) {
    line.beneficiaries.sum(each => each.percent) == 100
      and line.beneficiaries.sum(each => each.payout) == plan.payout
      and line.needs_confirmation == form.life_plans[plan.id].needs_confirmation
  }

  claim if result is some(line) {
    line.plan_id == plan.id
      and line.payout == plan.payout
      and line.monthly_price == plan.monthly_price
  }

  // Each beneficiary is shown under their own name, with their own share.
  claim if result is some(line) and form.life_plans.get(plan.id) is some(chosen) {
    line.beneficiaries.size == chosen.list.size and every at, shown in line.beneficiaries {
      shown.payee == chosen.list[at].payee
        and shown.percent == chosen.list[at].percent
        and if shown.payee is :member(id) {
          any member in form.family { member.id == id and member.person.name == shown.name }
        }
    }
  }

  // Nobody's payout is as much as a cent from their exact share. A percent's units are hundredths.
  claim if result is some(line) {
    every shown in line.beneficiaries {
      -10_000 < shown.payout.units * 10_000 - plan.payout.units * shown.percent.units < 10_000
    }
  }

  designation = try form.life_plans.get(plan.id)
  payouts = designation.payouts(plan.payout)
  beneficiaries = List.filled_by(payouts.size, i => {
    Share { payee, percent } = designation.list[i]
    BeneficiaryLine { payee, name: form.name_of(payee), percent, payout: payouts[i] }
  })

  LifeLine {
    plan_id: plan.id,
    plan: plan.name,
    payout: plan.payout,
    monthly_price: plan.monthly_price,
    beneficiaries,
    needs_confirmation: designation.needs_confirmation,
  }
}

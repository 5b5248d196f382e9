// The confirmation statement, which shows an employee everything that their form comes to.
import json { Json }
import time { Date }
import ./form { Form, Member, Relationship }
import ./offer { HealthKind, HealthPlan, Level, Offer, Usd, Window, Year }
import ./person { EmployeeView }

pub data Statement {
  year: Int,
  starts_on: Date,
  window: Window,
  revision: Int,
  employee: EmployeeView,
  family: List<FamilyLine>,
  health: List<HealthLine>,
  declined: List<Text>,  // The names of the plans that weren't chosen.
  monthly_total: Usd,
}

pub Statement is Json

pub data FamilyLine {
  member_id: Int,
  name: Text,
  relationship: Relationship,
  birth_date: Date,
  ssn_last_four: Text?,
  why_ineligible: Text?,
}

pub data Named { member_id: Int, name: Text }

// The employee is covered too.
pub data HealthLine {
  plan_id: Int,
  plan: Text,
  kind: HealthKind,
  level: Level,
  monthly_price: Usd,
  covered_dependents: List<Named>,
  // They're attached here, but have the plan through another employee, so they aren't charged for.
  covered_elsewhere: List<Named>,
}

pub fn of(form: Form, offered: Offer) -> Statement {
  health = offered.health_plans.filter_map(plan => health_line(form, plan))
  Statement {
    year: offered.terms.year,
    starts_on: offered.terms.starts_on,
    window: offered.terms.window,
    revision: form.revision,
    employee: form.employee.view(),
    family: form.family.map(member => family_line(member, offered.terms)),
    monthly_total: health.sum(line => line.monthly_price),
    health,
    declined: offered.health_plans
      .filter(plan => not form.health_plans.has(plan.id))
      .map(plan => copy plan.name),
  }
}

fn family_line(member: Member, terms: Year) -> FamilyLine {
  FamilyLine {
    member_id: member.id,
    name: member.person.name,
    relationship: member.relationship,
    birth_date: member.person.birth_date,
    ssn_last_four: member.person.ssn_last_four(),
    why_ineligible: member.why_ineligible(terms).map(reason => "{reason}"),
  }
}

fn named(member: Member) -> Named { Named { member_id: member.id, name: member.person.name } }

fn health_line(form: Form, plan: HealthPlan) -> HealthLine? {
  coverage = try form.coverage(plan)
  HealthLine {
    plan_id: plan.id,
    plan: plan.name,
    kind: plan.kind,
    level: coverage.level,
    monthly_price: coverage.monthly_price,
    covered_dependents: coverage.dependents.map(member => named(member)),
    covered_elsewhere: form.family
      .filter(member => member.attached.has(plan.id) and not member.covered.has(plan.id))
      .map(member => named(member)),
  }
}

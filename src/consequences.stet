// Tells an employee what a change did to their form. It never names a coworker.
import json { Json }
import time { Date }
import ./days { Period, date_of }
import ./form { Form, Member }
import ./form_day { FormDay }
import ./life_events { Dates }
import ./offer { HealthPlan, LifePlan, Offer }
import ./shares { Shares }

pub type Kind =
  | listed
  | corrected
  | removed
  | enrolled
  | dropped
  | covered
  | covered_elsewhere
  | detached
  | level_changed
  | shares_set
  | shares_to_confirm
  | event_reported
  | event_taken_back

// It has dates if it's a change in cover or price for only part of the year.
pub data Consequence {
  kind: Kind,
  plan_id: Int? = none,
  message: Text,
  from: Date? = none,
  until: Date? = none,
}

pub Consequence is Json { is_saved = true }

pub fn between(before: Form, after: Form, offered: Offer) -> List<Consequence> {
  year = offered.terms.period()
  stretches = year.cut_by(form_day.spans([before, after])).map(period => Stretch {
    period,
    before: form_day.of(before, period.first),
    after: form_day.of(after, period.first),
  })

  for_family(before, after)
    + for_events(before, after)
    + offered.health_plans.flat_map(plan => {
      with_dates(stretches, year, days => for_health(days.before, days.after, plan))
    })
    + offered.life_plans.flat_map(plan => {
      (had, has) = (before.life_plans.has(plan.id), after.life_plans.has(plan.id))
      with_dates(
        stretches,
        year,
        days => for_life(had and days.before.counts, has and days.after.counts, plan),
      ) + for_shares(before, after, plan)
    })
}

// Days on which a change does the same thing.
data Stretch { period: Period, before: FormDay, after: FormDay }

data Run { consequence: Consequence, period: Period }

// Says each thing once for each unbroken run of days that it's true of.
fn with_dates(
  stretches: [Stretch],
  year: Period,
  changes_in: fn(Stretch) -> List<Consequence>,
) -> List<Consequence> {
  var runs = List<Run>()
  for stretch in stretches {
    for consequence in changes_in(stretch) {
      match runs.find_where(
        run => run.period.last + 1 == stretch.period.first and run.consequence == consequence
      ) {
        some(at) => runs[at].period.last = stretch.period.last
        none => runs.push(Run { consequence, period: stretch.period })
      }
    }
  }

  runs.map(run => if run.period == year { copy run.consequence } else { run.dated() })
}

fn Run.dated(self) -> Consequence {
  (from, until) = (date_of(@period.first), date_of(@period.last))
  message = "{@consequence.message} That applies from {from} through {until}."
  Consequence { ..@consequence, message, from, until }
}

fn find(form: Form, member_id: Int) -> read Member? {
  form.family.first_where(member => member.id == member_id)
}

fn for_family(before: Form, after: Form) -> List<Consequence> {
  var found = List<Consequence>()
  if before.employee != after.employee {
    found.push(Consequence { kind: :corrected, message: "Your own details were corrected." })
  }

  for member in before.family {
    if find(after, member.id) is none {
      found.push(Consequence { kind: :removed, message: "{member.person.name} was removed." })
    }
  }

  for member in after.family {
    name = member.person.name
    match find(before, member.id) {
      none => found.push(Consequence { kind: :listed, message: "{name} was listed." })
      some(was) => if was.person != member.person or was.relationship != member.relationship {
        found.push(Consequence {
          kind: :corrected,
          message: "The entry for {was.person.name} was corrected.",
        })
      }
    }
  }

  found
}

fn for_events(before: Form, after: Form) -> List<Consequence> {
  for_dates("Your form", before.dates, after.dates) + after.family.flat_map(
    member => for_dates(
      member.person.name,
      find(before, member.id)?.dates else Dates {},
      member.dates,
    )
  )
}

fn for_dates(name: Str, before: Dates, after: Dates) -> List<Consequence> {
  reported = after.events().filter(event => not before.events().has(event)).map(event => {
    side = if event.kind.is_start { "from" } else { "through" }
    message = "{name} counts {side} {date_of(event.day)}, because of {event.kind.label}."
    Consequence { kind: :event_reported, message }
  })

  reported + before.events().filter(event => not after.events().has(event)).map(event => {
    side = if event.kind.is_start { "start" } else { "end" }
    report = "the report of {event.kind.label} on {date_of(event.day)}"
    message = "{name} has no {side} date now, because {report} was taken back."
    Consequence { kind: :event_taken_back, message }
  })
}

fn about(plan_id: Int, kind: Kind, take message: Text) -> Consequence {
  Consequence { kind, plan_id, message }
}

fn for_health(before: FormDay, after: FormDay, plan: HealthPlan) -> List<Consequence> {
  previous = before.coverage(plan)
  now = after.coverage(plan) else {
    if previous is none { return [] }
    return [about(plan.id, :dropped, "{plan.name} was dropped, for you and everyone on it.")]
  }

  var found = for_dependents(before, after, plan)
  price = "{now.level.label}, at ${now.monthly_price} a month"
  match previous {
    none => found.insert(0, about(plan.id, :enrolled, "You're enrolled in {plan.name} as {price}."))
    some(was) => if was.level != now.level {
      old_price = "{was.level.label}, at ${was.monthly_price} a month"
      found.push(
        about(plan.id, :level_changed, "{plan.name} changed from {old_price}, to {price}.")
      )
    }
  }

  found
}

type Standing = detached | covered_elsewhere | covered

fn standing(form: FormDay, member_id: Int, plan_id: Int) -> Standing {
  member = form.family.first_where(member => member.id == member_id) else return :detached
  if member.covered.has(plan_id) { return :covered }
  if member.attached.has(plan_id) { :covered_elsewhere } else { :detached }
}

fn for_dependents(before: FormDay, after: FormDay, plan: HealthPlan) -> List<Consequence> {
  removed = before.family.filter(member => not after.family.any(kept => kept.id == member.id))
  (removed + after.family).filter_map(member => {
    (name, now) = (member.person.name, standing(after, member.id, plan.id))
    if now == standing(before, member.id, plan.id) { return none }
    match now {
      :covered => about(plan.id, :covered, "You cover {name} under {plan.name}.")
      :covered_elsewhere => about(
        plan.id,
        :covered_elsewhere,
        "{name} matches someone who has {plan.name} already, so you don't cover them. Tell the benefits staff if that's a mistake.",
      )
      :detached => about(plan.id, :detached, "{name} was taken off {plan.name}.")
    }
  })
}

fn for_life(had_plan: Bool, has_plan: Bool, plan: LifePlan) -> List<Consequence> {
  if had_plan == has_plan { return [] }
  if had_plan {
    return [about(plan.id, :dropped, "{plan.name} was dropped.")]
  }

  [about(plan.id, :enrolled, "You're enrolled in {plan.name}, at ${plan.monthly_price} a month.")]
}

fn for_shares(before: Form, after: Form, plan: LifePlan) -> List<Consequence> {
  now = after.life_plans.get(plan.id) else return []
  if before.life_plans.get(plan.id) is some(was) and was == now { return [] }

  pays = "pays {describe(after, now)}."
  if not now.needs_confirmation {
    return [about(plan.id, :shares_set, "You chose that {plan.name} {pays}")]
  }

  [about(plan.id, :shares_to_confirm, "{plan.name} now {pays} Please confirm that, or change it.")]
}

fn describe(form: Form, designation: Shares) -> Text {
  designation.list.map(share => "{share.percent}% to {form.name_of(share.payee)}").join(", ")
}

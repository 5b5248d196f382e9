// Tells an employee what a change did to their form. It never names a coworker.
import json { Json }
import ./form { Form, Member }
import ./form_day { FormDay }
import ./offer { HealthPlan, LifePlan, Offer }
import ./shares { Shares }

pub type Kind =
  | listed
  | corrected
  | removed
  | enrolled
  | dropped
  | covered
  | covered_elsewhere
  | detached
  | level_changed
  | shares_set
  | shares_to_confirm

pub data Consequence { kind: Kind, plan_id: Int? = none, message: Text }
pub Consequence is Json { is_saved = true }

pub fn between(before: Form, after: Form, offered: Offer) -> List<Consequence> {
  day = offered.terms.period().first
  (was, now) = (form_day.of(before, day), form_day.of(after, day))
  for_family(before, after)
    + offered.health_plans.flat_map(plan => for_health(was, now, plan))
    + offered.life_plans.flat_map(plan => for_life(before, after, plan))
}

fn find(form: Form, member_id: Int) -> read Member? {
  form.family.first_where(member => member.id == member_id)
}

fn for_family(before: Form, after: Form) -> List<Consequence> {
  var found = List<Consequence>()
  if before.employee != after.employee {
    found.push(Consequence { kind: :corrected, message: "Your own details were corrected." })
  }

  for member in before.family {
    if find(after, member.id) is none {
      found.push(Consequence { kind: :removed, message: "{member.person.name} was removed." })
    }
  }

  for member in after.family {
    name = member.person.name
    match find(before, member.id) {
      none => found.push(Consequence { kind: :listed, message: "{name} was listed." })
      some(was) => if was.person != member.person or was.relationship != member.relationship {
        found.push(Consequence {
          kind: :corrected,
          message: "The entry for {was.person.name} was corrected.",
        })
      }
    }
  }

  found
}

fn about(plan_id: Int, kind: Kind, take message: Text) -> Consequence {
  Consequence { kind, plan_id, message }
}

fn for_health(before: FormDay, after: FormDay, plan: HealthPlan) -> List<Consequence> {
  previous = before.coverage(plan)
  now = after.coverage(plan) else {
    if previous is none { return [] }
    return [about(plan.id, :dropped, "{plan.name} was dropped, for you and everyone on it.")]
  }

  var found = for_dependents(before, after, plan)
  price = "{now.level.label}, at ${now.monthly_price} a month"
  match previous {
    none => found.insert(0, about(plan.id, :enrolled, "You're enrolled in {plan.name} as {price}."))
    some(was) => if was.level != now.level {
      old_price = "{was.level.label}, at ${was.monthly_price} a month"
      found.push(
        about(plan.id, :level_changed, "{plan.name} changed from {old_price}, to {price}.")
      )
    }
  }

  found
}

type Standing = detached | covered_elsewhere | covered

fn standing(form: FormDay, member_id: Int, plan_id: Int) -> Standing {
  member = form.family.first_where(member => member.id == member_id) else return :detached
  if member.covered.has(plan_id) { return :covered }
  if member.attached.has(plan_id) { :covered_elsewhere } else { :detached }
}

fn for_dependents(before: FormDay, after: FormDay, plan: HealthPlan) -> List<Consequence> {
  removed = before.family.filter(member => not after.family.any(kept => kept.id == member.id))
  (removed + after.family).filter_map(member => {
    (name, now) = (member.person.name, standing(after, member.id, plan.id))
    if now == standing(before, member.id, plan.id) { return none }
    match now {
      :covered => about(plan.id, :covered, "You cover {name} under {plan.name}.")
      :covered_elsewhere => about(
        plan.id,
        :covered_elsewhere,
        "{name} matches someone who has {plan.name} already, so you don't cover them. Tell the benefits staff if that's a mistake.",
      )
      :detached => about(plan.id, :detached, "{name} was taken off {plan.name}.")
    }
  })
}

fn for_life(before: Form, after: Form, plan: LifePlan) -> List<Consequence> {
  previous = before.life_plans.get(plan.id)
  now = after.life_plans.get(plan.id) else {
    if previous is none { return [] }
    return [about(plan.id, :dropped, "{plan.name} was dropped.")]
  }

  var found = List<Consequence>()
  if previous is none {
    found.push(
      about(plan.id, :enrolled, "You're enrolled in {plan.name}, at ${plan.monthly_price} a month.")
    )
  }

  if previous is some(was) and was == now { return found }
  payees = describe(after, now)
  found.push(
    if now.needs_confirmation {
      about(
        plan.id,
        :shares_to_confirm,
        "{plan.name} now pays {payees}. Please confirm that, or change it.",
      )
    } else {
      about(plan.id, :shares_set, "You chose that {plan.name} pays {payees}.")
    }
  )

  found
}

fn describe(form: Form, designation: Shares) -> Text {
  designation.list.map(share => "{share.percent}% to {form.name_of(share.payee)}").join(", ")
}

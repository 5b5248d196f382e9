// A form as it stands on one day, which is what the rules on cover, levels and prices go by.
import ./days { Day, Days }
import ./form { Form, Member, Relationship }
import ./form_rules { counts_on, is_in_cover, is_within }
import ./offer { HealthPlan, Level }
import ./person { Employee, Person }

// A form or an entry that doesn't count that day keeps its place, and is on no plan.
pub data FormDay {
  employee: Employee,
  days: Days,
  counts: Bool,
  family: List<MemberDay>,
  health_plans: Set<Int>,
}

pub data MemberDay {
  id: Int,
  person: Person,
  relationship: Relationship,
  days: Days,  // Those on which both the entry and its form count.
  counts: Bool,
  attached: Set<Int>,
  covered: Set<Int>,
  chosen_at: Moment?,
}

pub spec fn shows(shown: FormDay, form: Form, day: Day) -> Bool {
  identical(shown.employee, form.employee)
    and shown.counts == is_within(form.dates, day)
    and (every plan_id: Int {
      shown.health_plans.has(plan_id) == (shown.counts and form.health_plans.has(plan_id))
    })
    and shown.family.size == form.family.size
    and every m, member in shown.family {
      shows_member(member, form.family[m], counts_on(form, form.family[m], day), day)
    }
}

spec fn shows_member(shown: MemberDay, member: Member, counts: Bool, day: Day) -> Bool {
  shown.id == member.id
    and identical(shown.person, member.person)
    and shown.relationship == member.relationship
    and shown.counts == counts
    and every plan_id: Int {
      shown.attached.has(plan_id) == (counts and member.attached.has(plan_id))
        and shown.covered.has(plan_id)
          == (shown.attached.has(plan_id) and is_in_cover(member, plan_id, day))
    }
}

// The same people count, with the same plans and cover. `after` may list more, who don't count.
pub spec fn are_alike(before: FormDay, after: FormDay) -> Bool {
  identical(before.employee, after.employee)
    and before.counts == after.counts
    and (every plan_id: Int {
      before.health_plans.has(plan_id) == after.health_plans.has(plan_id)
    })
    and before.family.size <= after.family.size
    and every m, member in after.family {
      if m < before.family.size {
        is_same_entry(before.family[m], member)
      } else {
        not member.counts and every plan_id: Int {
          not member.attached.has(plan_id) and not member.covered.has(plan_id)
        }
      }
    }
}

spec fn is_same_entry(before: MemberDay, after: MemberDay) -> Bool {
  identical(before.person, after.person)
    and before.relationship == after.relationship
    and before.counts == after.counts
    and every plan_id: Int {
      before.attached.has(plan_id) == after.attached.has(plan_id)
        and before.covered.has(plan_id) == after.covered.has(plan_id)
    }
}

pub fn of(form: Form, day: Day) -> FormDay {
  claim shows(result, form, day)

  days = form.dates.days()
  FormDay {
    employee: form.employee,
    days,
    counts: days.has(day),
    family: form.family.map(member => member_on(member, days, day)),
    health_plans: form.health_plans.filter(_ => days.has(day)),
  }
}

fn member_on(member: Member, form_days: Days, day: Day) -> MemberDay {
  claim shows_member(result, member, form_days.has(day) and is_within(member.dates, day), day)

  days = member.dates.days().shared_with(form_days)
  attached = member.attached.filter(_ => days.has(day))
  MemberDay {
    id: member.id,
    person: member.person,
    relationship: member.relationship,
    days,
    counts: days.has(day),
    covered: attached.filter(plan_id => member.is_covered(plan_id, day)),
    attached,
    chosen_at: member.chosen_at,
  }
}

// These forms are the same from one day to the next, unless one of the spans starts or ends.
pub fn spans(forms: [Form]) -> List<Days> {
  claim every form in forms { has_spans_of(result, form) }

  forms.flat_map(form => spans_of(form))
}

pub spec fn has_spans_of(spans: [Days], form: Form) -> Bool {
  spans.has(form.dates.days()) and every member in form.family {
    spans.has(member.dates.days()) and every cover in member.covered { spans.has(cover.days) }
  }
}

fn spans_of(form: Form) -> List<Days> {
  claim has_spans_of(result, form)

  [form.dates.days()] + form.family.flat_map(
    member => [member.dates.days()] + member.covered.map(cover => cover.days)
  )
}

// An `other` can't be covered, so they play no part in who is the same person across forms.
pub fn FormDay.dependents(self) -> List<MemberDay> {
  @family.filter(member => member.counts and member.relationship is not :other)
}

pub fn FormDay.household(self) -> List<Person> {
  own: List<Person> = if @counts { [@employee.person] } else { [] }
  own + @dependents().map(member => member.person)
}

pub fn FormDay.partner(self) -> read MemberDay? {
  @family.first_where(member => member.counts and member.relationship.is_partner())
}

pub fn FormDay.names_as_partner(self, coworker: FormDay) -> Bool {
  @partner() is some(partner) and person.is_same(partner.person, coworker.employee.person)
}

// What a form comes to under one health plan. It's never stored, so it can't fall behind.
pub data Coverage { dependents: List<MemberDay>, level: Level, monthly_price: offer.Amount }

// Returns none if the employee isn't enrolled in the plan.
pub fn FormDay.coverage(self, plan: HealthPlan) -> Coverage? {
  if not @health_plans.has(plan.id) { return none }
  dependents = @family.filter(member => member.covered.has(plan.id))
  level = level_for(
    dependents.any(member => member.relationship.is_partner()),
    dependents.any(member => not member.relationship.is_partner()),  // Only children are eligible.
  )
  Coverage { dependents, level, monthly_price: plan.monthly_prices.at(level) }
}

// Rule 10, of what a health plan costs.
pub proof fn alike_forms_cost_the_same(before: FormDay, after: FormDay, plan: HealthPlan) {
  require are_alike(before, after)

  claim before.coverage(plan)?.monthly_price == after.coverage(plan)?.monthly_price
}

table level_for(has_partner: Bool, has_child: Bool) -> Level {
  false | false => :employee_only
  true  | false => :employee_and_spouse
  false | true  => :employee_and_children
  true  | true  => :family
}

// A form as it stands on one day, which is what the rules on cover, levels and prices go by.
import ./days { Day, Days }
import ./form { Form, Member, Relationship }
import ./offer { HealthPlan, Level }
import ./person { Employee, Person }

// A form or an entry that doesn't count that day keeps its place, and is on no plan.
pub data FormDay {
  employee: Employee,
  days: Days,
  counts: Bool,
  family: List<MemberDay>,
  health_plans: Set<Int>,
}

pub data MemberDay {
  id: Int,
  person: Person,
  relationship: Relationship,
  days: Days,  // Those on which both the entry and its form count.
  counts: Bool,
  attached: Set<Int>,
  covered: Set<Int>,
  assigned_at: Moment?,
}

pub fn of(form: Form, day: Day) -> FormDay {
  days = form.dates.days()
  FormDay {
    employee: form.employee,
    days,
    counts: days.has(day),
    family: form.family.map(member => member_on(member, days, day)),
    health_plans: form.health_plans.filter(_ => days.has(day)),
  }
}

fn member_on(member: Member, form_days: Days, day: Day) -> MemberDay {
  days = member.dates.days().shared_with(form_days)
  attached = member.attached.filter(_ => days.has(day))
  MemberDay {
    id: member.id,
    person: member.person,
    relationship: member.relationship,
    days,
    counts: days.has(day),
    covered: attached.filter(plan_id => member.is_covered(plan_id, day)),
    attached,
    assigned_at: member.assigned_at,
  }
}

// These forms are the same from one day to the next, unless one of the spans starts or ends.
pub fn spans(forms: [Form]) -> List<Days> { forms.flat_map(form => spans_of(form)) }

fn spans_of(form: Form) -> List<Days> {
  [form.dates.days()] + form.family.flat_map(
    member => [member.dates.days()] + member.covered.map(cover => cover.days)
  )
}

// An `other` can't be covered, so they play no part in who is the same person across forms.
pub fn FormDay.dependents(self) -> List<MemberDay> {
  @family.filter(member => member.counts and member.relationship is not :other)
}

pub fn FormDay.household(self) -> List<Person> {
  own: List<Person> = if @counts { [@employee.person] } else { [] }
  own + @dependents().map(member => member.person)
}

pub fn FormDay.partner(self) -> read MemberDay? {
  @family.first_where(member => member.counts and member.relationship.is_partner())
}

pub fn FormDay.names_as_partner(self, coworker: FormDay) -> Bool {
  @partner() is some(partner) and person.is_same(partner.person, coworker.employee.person)
}

// What a form comes to under one health plan. It's never stored, so it can't fall behind.
pub data Coverage { dependents: List<MemberDay>, level: Level, monthly_price: offer.Amount }

// Returns none if the employee isn't enrolled in the plan.
pub fn FormDay.coverage(self, plan: HealthPlan) -> Coverage? {
  if not @health_plans.has(plan.id) { return none }
  dependents = @family.filter(member => member.covered.has(plan.id))
  level = level_for(
    dependents.any(member => member.relationship.is_partner()),
    dependents.any(member => not member.relationship.is_partner()),  // Only children are eligible.
  )
  Coverage { dependents, level, monthly_price: plan.monthly_prices.at(level) }
}

table level_for(has_partner: Bool, has_child: Bool) -> Level {
  false | false => :employee_only
  true  | false => :employee_and_spouse
  false | true  => :employee_and_children
  true  | true  => :family
}

// What has to be true of every saved form. These are only for claims, and on purpose they call none
// of the code that edits a form.
import ./days { Day }
import ./form { Form, Member }
import ./life_events { Dates }
import ./offer { HealthKind, Offer, Year }
import ./person { Employee, Person }

// A child is eligible if the birthday on which they reach the limit comes after the year starts.
pub spec fn is_eligible(member: Member, terms: Year) -> Bool {
  (born, start) = (member.person.birth_date, terms.starts_on)
  match member.relationship {
    :spouse => true
    :domestic_partner => terms.rules.covers_domestic_partners
    :child => {
      limit_year = born.year + terms.rules.child_age_limit
      limit_year > start.year
        or (limit_year == start.year
          and (born.month > start.month or (born.month == start.month and born.day > start.day)))
    }
    :other => false
  }
}

pub spec fn is_within(dates: Dates, day: Day) -> Bool {
  (if dates.start is some(start) { start.day <= day })
    and (if dates.end is some(end) { day <= end.day })
}

pub spec fn counts_on(form: Form, member: Member, day: Day) -> Bool {
  is_within(form.dates, day) and is_within(member.dates, day)
}

pub spec fn is_in_cover(member: Member, plan_id: Int, day: Day) -> Bool {
  any cover in member.covered { cover.plan_id == plan_id and cover.days.has(day) }
}

pub spec fn is_valid(form: Form, offered: Offer) -> Bool {
  has_rising_ids(form)
    and has_one_partner_at_most(form)
    and has_one_plan_of_each_kind(form, offered)
    and attaches_only_the_eligible(form, offered.terms)
}

pub spec fn has_rising_ids(form: Form) -> Bool {
  form.last_member_id >= 0 and every at, member in form.family {
    0 < member.id <= form.last_member_id
      and every earlier in 0..at { form.family[earlier].id < member.id }
  }
}

pub spec fn has_one_partner_at_most(form: Form) -> Bool {
  every a, first in form.family {
    every b, second in form.family {
      if first.relationship is :spouse | :domestic_partner
          and second.relationship is :spouse | :domestic_partner {
        a == b or every day: Day {
          not (counts_on(form, first, day) and counts_on(form, second, day))
        }
      }
    }
  }
}

spec fn has_one_plan_of_each_kind(form: Form, offered: Offer) -> Bool {
  every first in form.health_plans {
    kind_of(first, offered) is not none and every second in form.health_plans {
      first == second or kind_of(first, offered) != kind_of(second, offered)
    }
  }
}

pub spec fn kind_of(plan_id: Int, offered: Offer) -> HealthKind? {
  offered.health_plans.first_where(plan => plan.id == plan_id)?.kind
}

// A dependent is only ever on a plan that the employee is enrolled in.
spec fn attaches_only_the_eligible(form: Form, terms: Year) -> Bool {
  every member in form.family {
    every plan_id in member.attached {
      is_eligible(member, terms) and form.health_plans.has(plan_id)
    }
  }
}

// This is false between an edit and its repair, so it's apart from `is_valid`.
pub spec fn covers_only_the_attached(form: Form) -> Bool {
  every member in form.family {
    every cover in member.covered { member.attached.has(cover.plan_id) }
  }
}

// Every form starts out like this.
pub proof fn a_blank_form_is_valid(employee: Employee, offered: Offer) {
  claim is_valid(Form { employee }, offered)
}

// ## Rule 5

// This life plan wasn't taken or dropped. It's flagged if it was before, or if its shares moved.
pub spec fn keeps_flag(before: Form, after: Form, plan_id: Int) -> Bool {
  was = before.life_plans.get(plan_id) else return not after.life_plans.has(plan_id)
  after.life_plans.get(plan_id) is some(now)
    and if was.needs_confirmation or now.list != was.list { now.needs_confirmation }
}

// Unless a plan is flagged, its beneficiaries' entries name whom they did before.
pub spec fn flags_rewritten_entries(before: Form, after: Form) -> Bool {
  every _, now in after.life_plans {
    now.needs_confirmation or every was in before.family {
      if any share in now.list { share.payee == :member(was.id) } {
        any member in after.family { member.id == was.id and member.person == was.person }
      }
    }
  }
}

spec fn lists_the_same_people(before: Form, after: Form) -> Bool {
  after.family.size == before.family.size and every at, member in after.family {
    member.id == before.family[at].id and member.person == before.family[at].person
  }
}

// What any route may do to a form. `decided` is a life plan that its employee is choosing, dropping
// or confirming. The revision goes up with the shares, and with the entries that they name, so that
// an earlier one can't confirm them.
pub spec fn is_fair_change(
  before: Form,
  after: Form,
  offered: Offer,
  is_own: Bool,
  decided: Int?,
) -> Bool {
  (if is_valid(before, offered) { is_valid(after, offered) })
    and after.employee.id == before.employee.id
    and (every plan_id: Int {
      (is_own and decided == plan_id) or keeps_flag(before, after, plan_id)
    })
    and (is_own or flags_rewritten_entries(before, after))
    and after.revision >= before.revision
    and (after.revision > before.revision
      or (after.life_plans == before.life_plans and lists_the_same_people(before, after)))
}

// ## Rule 10

// An edit changes nobody's plans, or whether they count, on a day before `since`.
pub spec fn keeps_days_before(before: Form, after: Form, since: Day?) -> Bool {
  first = since else return true
  identical(after.employee, before.employee)
    and identical(after.health_plans, before.health_plans)
    and (every day: Day {
      if day < first { is_within(after.dates, day) == is_within(before.dates, day) }
    })
    and after.family.size >= before.family.size
    and every m, member in after.family {
      if m < before.family.size {
        identical(member, Member { ..before.family[m], dates: member.dates }) and every day: Day {
          if day < first {
            is_within(member.dates, day) == is_within(before.family[m].dates, day)
          }
        }
      } else {
        member.dates.start is some(start) and start.day >= first
      }
    }
}

// ## Rule 12

// Every entry is still there, and says what it did, though it may have gained a number.
pub spec fn keeps_entries(before: Form, after: Form) -> Bool {
  after.family.size >= before.family.size and every m, was in before.family {
    after.family[m].id == was.id
      and after.family[m].relationship == was.relationship
      and person.keeps_details(was.person, after.family[m].person)
  }
}

// ## Rule 14

// No entry for this person is attached to a health plan, or has a share that isn't flagged.
pub spec fn is_parted_with(form: Form, gone: Person) -> Bool {
  every member in form.family {
    if person.is_same_person(member.person, gone) { is_let_go(form, member) }
  }
}

// It's on no health plan, and each life plan that pays it is flagged.
pub spec fn is_let_go(form: Form, member: Member) -> Bool {
  member.attached.is_empty() and every _, now in form.life_plans {
    now.needs_confirmation or every share in now.list { share.payee != :member(member.id) }
  }
}

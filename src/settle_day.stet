// Decides who covers each person on one day, when several forms want them on the same health plan.
// A request that loses is kept, so it takes over if the winner's is withdrawn.
import ./form_day { FormDay, MemberDay }
import ./offer { SharedChild }
import ./person { Identity, Person, are_one_person, could_be_two, is_same, is_unclear }

// The entries that say who is the same person. An `other` isn't one of them, and nor is an entry
// or an employee that doesn't count that day.
pub spec fn people_on(form: FormDay) -> List<Person> {
  if form.counts {
    [form.employee.person] + dependents_in(form.family)
  } else {
    dependents_in(form.family)
  }
}

spec fn dependents_in(family: [MemberDay]) -> [Person] {
  family
    .filter(member => member.counts and member.relationship is not :other)
    .map(member => member.person)
}

pub spec fn everyone_on(forms: [FormDay]) -> [Person] { forms.flat_map(form => people_on(form)) }

// Rule 1. A covered dependent isn't also enrolled as an employee, or covered anywhere else.
pub spec fn nobody_is_covered_twice(forms: [FormDay], everyone: [Person]) -> Bool {
  every f, form in forms {
    every m, member in form.family {
      every plan_id in member.covered {
        every g, other in forms {
          not (other.health_plans.has(plan_id)
              and are_one_person(everyone, member.person, other.employee.person))
            and every n, rival in other.family {
              if rival.covered.has(plan_id)
                  and are_one_person(everyone, member.person, rival.person) {
                f == g and m == n
              }
            }
        }
      }
    }
  }
}

// Rule 2. Whoever is attached to a plan has it, through one form or another.
pub spec fn nobody_is_left_out(forms: [FormDay], everyone: [Person]) -> Bool {
  every form in forms {
    every member in form.family {
      every plan_id in member.attached { is_insured(forms, everyone, member.person, plan_id) }
    }
  }
}

// Rule 2 again. Two people never share one place on a plan, since whoever is clearly one person has
// it through an entry that's clearly theirs.
pub spec fn nobody_shares_a_place(forms: [FormDay], everyone: [Person]) -> Bool {
  every form in forms {
    every member in form.family {
      every plan_id in member.attached {
        could_be_two(everyone, member.person)
          or has_own_place(forms, everyone, member.person, plan_id)
      }
    }
  }
}

// An employee's own entry is always clear, since it has a number.
spec fn has_own_place(forms: [FormDay], everyone: [Person], person: Person, plan_id: Int) -> Bool {
  any form in forms {
    (form.health_plans.has(plan_id) and are_one_person(everyone, person, form.employee.person))
      or any member in form.family {
        member.covered.has(plan_id)
          and are_one_person(everyone, person, member.person)
          and not could_be_two(everyone, member.person)
      }
  }
}

// Both rules hold, going by the employees and dependents on these forms.
pub spec fn each_is_covered_once(forms: [FormDay]) -> Bool {
  nobody_is_covered_twice(forms, everyone_on(forms))
    and nobody_is_left_out(forms, everyone_on(forms))
    and nobody_shares_a_place(forms, everyone_on(forms))
}

spec fn is_insured(forms: [FormDay], everyone: [Person], person: Person, plan_id: Int) -> Bool {
  any form in forms {
    (form.health_plans.has(plan_id) and are_one_person(everyone, person, form.employee.person))
      or any member in form.family {
        member.covered.has(plan_id) and are_one_person(everyone, person, member.person)
      }
  }
}

// Nobody is put on a plan that they weren't attached to, and nothing else is different.
pub spec fn are_day_repairs(before: [FormDay], after: [FormDay]) -> Bool {
  after.size == before.size and every f, form in after { is_day_repair(before[f], form) }
}

spec fn is_day_repair(before: FormDay, after: FormDay) -> Bool {
  identical(after, FormDay { ..before, family: after.family })
    and after.family.size == before.family.size
    and every m, member in after.family {
      identical(member, MemberDay { ..before.family[m], covered: member.covered })
        and every plan_id in member.covered { member.attached.has(plan_id) }
    }
}

pub spec fn all_are_alike(before: [FormDay], after: [FormDay]) -> Bool {
  after.size == before.size and every f, form in after { form_day.are_alike(before[f], form) }
}

// So a day that a change leaves as it was still keeps the rules.
pub proof fn alike_forms_stay_settled(before: [FormDay], after: [FormDay]) {
  require all_are_alike(before, after), each_is_covered_once(before)

  claim each_is_covered_once(after)

  same_people(before, after)
  spec everyone = everyone_on(before)
  prove every person: Person, plan_id: Int {
    if is_insured(before, everyone, person, plan_id) {
      is_insured(after, everyone, person, plan_id)
    }
  }

  prove every person: Person, plan_id: Int {
    if has_own_place(before, everyone, person, plan_id) {
      has_own_place(after, everyone, person, plan_id)
    }
  }

  prove nobody_is_covered_twice(after, everyone)
  prove nobody_is_left_out(after, everyone)
  prove nobody_shares_a_place(after, everyone)
}

proof fn same_people(before: [FormDay], after: [FormDay]) {
  require after.size == before.size and every f, form in after {
    identical(form.employee, before[f].employee)
      and form.counts == before[f].counts
      and have_same_people(before[f].family, form.family)
  }

  claim identical(everyone_on(before), everyone_on(after))

  prove every f, form in after { identical(people_on(before[f]), people_on(form)) } by {
    same_dependents(before[f].family, form.family)
  }
}

spec fn have_same_people(before: [MemberDay], after: [MemberDay]) -> Bool {
  before.size <= after.size and every m, member in after {
    if m < before.size {
      member.counts == before[m].counts
        and member.relationship == before[m].relationship
        and identical(member.person, before[m].person)
    } else {
      not member.counts
    }
  }
}

proof fn same_dependents(before: [MemberDay], after: [MemberDay]) {
  require have_same_people(before, after)

  claim identical(dependents_in(before), dependents_in(after))

  if after.size > 0 {
    same_dependents(before[..min(before.size, after.size - 1)], after[..after.size - 1])
  }
}

// Returns the forms with each member's `covered` worked out again. `forms` has to include every
// form whose household shares a person with theirs. Where nothing else decides, an earlier form
// wins.
pub fn cover_each_once(forms: [FormDay], rule: SharedChild) -> List<FormDay> {
  claim each_is_covered_once(result)
  claim are_day_repairs(forms, result)

  everyone = forms.flat_map(form => form.household())
  prove everyone == everyone_on(forms)

  // An entry that could be either of two people goes last, or it would keep both off the plan.
  clear = in_order(requests(forms, everyone, are_unclear: false), forms, everyone, rule)
  unclear = in_order(requests(forms, everyone, are_unclear: true), forms, everyone, rule)
  var settled = uncovered(forms)
  cover_in_turn(edit settled, everyone, clear)
  spec first_round = settled
  prove every f, form in settled {
    every m, member in form.family {
      every plan_id in member.attached {
        could_be_two(everyone, member.person)
          or (clear.has(Request { form: f, member: m, plan_id })
            and is_insured(settled, everyone, member.person, plan_id))
      }
    }
  }

  prove every form in settled {
    every member in form.family {
      every _ in member.covered { not could_be_two(everyone, member.person) }
    }
  }

  prove nobody_shares_a_place(settled, everyone)
  cover_in_turn(edit settled, everyone, unclear)
  proof more_cover_takes_no_place(first_round, settled, everyone)
  prove every f, form in settled {
    every m, member in form.family {
      every plan_id in member.attached {
        (clear.has(Request { form: f, member: m, plan_id })
            or unclear.has(Request { form: f, member: m, plan_id }))
          and is_insured(settled, everyone, member.person, plan_id)
      }
    }
  }

  proof same_people(forms, settled)
  settled
}

fn uncovered(forms: [FormDay]) -> List<FormDay> {
  claim are_day_repairs(forms, result)
  claim every form in result {
    every member in form.family { member.covered.is_empty() }
  }

  forms.map(form => FormDay {
    ..form,
    family: form.family.map(member => MemberDay { ..member, covered: Set() }),
  })
}

spec fn keeps_cover(before: [FormDay], after: [FormDay]) -> Bool {
  are_day_repairs(before, after) and every f, form in before {
    every m, member in form.family {
      every plan_id in member.covered { after[f].family[m].covered.has(plan_id) }
    }
  }
}

proof fn more_cover_takes_no_place(before: [FormDay], after: [FormDay], everyone: [Person]) {
  require keeps_cover(before, after), nobody_shares_a_place(before, everyone)

  claim nobody_shares_a_place(after, everyone)

  prove every person: Person, plan_id: Int {
    if has_own_place(before, everyone, person, plan_id) {
      has_own_place(after, everyone, person, plan_id)
    }
  }
}

fn cover_in_turn(edit forms: List<FormDay>, everyone: [Person], queue: [Request]) {
  proved require nobody_is_covered_twice(forms, everyone)
  proved require are_day_repairs(forms, forms)  // They cover only the attached.
  proved require every request in queue { is_made(forms, request) }
  claim keeps_cover(old forms, forms) and nobody_is_covered_twice(forms, everyone)
  claim every request in queue {
    is_insured(forms, everyone, person_of(old forms, request), request.plan_id)
  }

  claim grants_only(old forms, forms, queue)

  for done, request in queue {
    invariant keeps_cover(old forms, forms) and nobody_is_covered_twice(forms, everyone)
    invariant grants_only(old forms, forms, queue)
    invariant every earlier in queue[..done] {
      is_insured(forms, everyone, person_of(old forms, earlier), earlier.plan_id)
    }

    cover_unless_insured(edit forms, everyone, request)
  }
}

spec fn grants_only(before: [FormDay], after: [FormDay], queue: [Request]) -> Bool {
  are_day_repairs(before, after) and every f, form in after {
    every m, member in form.family {
      every plan_id in member.covered {
        before[f].family[m].covered.has(plan_id)
          or queue.has(Request { form: f, member: m, plan_id })
      }
    }
  }
}

fn cover_unless_insured(edit forms: List<FormDay>, everyone: [Person], request: Request) {
  proved require is_made(forms, request) and nobody_is_covered_twice(forms, everyone)
  claim nobody_is_covered_twice(forms, everyone)
  claim is_insured(
    forms,
    everyone,
    (old forms)[request.form].family[request.member].person,
    request.plan_id,
  )
  claim every person: Person, plan_id: Int {
    if is_insured(old forms, everyone, person, plan_id) {
      is_insured(forms, everyone, person, plan_id)
    }
  }

  if has_plan(forms, everyone, forms[request.form].family[request.member].person, request.plan_id) {
    return
  }

  forms[request.form].family[request.member].covered.add(request.plan_id)
}

fn has_plan(forms: [FormDay], everyone: [Person], person: Person, plan_id: Int) -> Bool {
  claim result == is_insured(forms, everyone, person, plan_id)

  sought = Identity(person, everyone)
  forms.any(form => {
    (form.health_plans.has(plan_id) and sought.includes(form.employee.person))
      or form.family.any(member => sought.includes(member.person) and member.covered.has(plan_id))
  })
}

// One dependent's attachment to one plan. `form` and `member` are positions.
data Request { form: Size, member: Size, plan_id: Int }

spec fn person_of(forms: [FormDay], request: Request) -> Person {
  forms[request.form].family[request.member].person
}

spec fn is_made(forms: [FormDay], request: Request) -> Bool {
  request.form < forms.size
    and request.member < forms[request.form].family.size
    and forms[request.form].family[request.member].attached.has(request.plan_id)
}

fn requests(forms: [FormDay], everyone: [Person], are_unclear: Bool) -> List<Request> {
  claim every request: Request {
    result.has(request)
      == (is_made(forms, request)
        and could_be_two(everyone, person_of(forms, request)) == are_unclear)
  }

  var found = List<Request>()
  for f, form in forms {
    for m, member in form.family {
      invariant every request: Request {
        found.has(request)
          == (is_made(forms, request)
            and could_be_two(everyone, person_of(forms, request)) == are_unclear
            and (request.form < f or (request.form == f and request.member < m)))
      }

      if is_unclear(member.person, everyone) != are_unclear { continue }
      found.append(member.attached.keys().map(plan_id => Request { form: f, member: m, plan_id }))
    }
  }

  found
}

fn in_order(
  queue: [Request],
  forms: [FormDay],
  everyone: [Person],
  rule: SharedChild,
) -> List<Request> {
  claim every request: Request { result.has(request) == queue.has(request) }

  queue.sorted_by(request => (staff_rank(forms, request), rank(forms, everyone, request, rule)))
}

// The lowest goes first, so staff's choices come before the rest, with the latest in front.
fn staff_rank(forms: [FormDay], request: Request) -> (Int, Int) {
  at = forms[request.form].family[request.member].chosen_at else return (1, 0)
  (0, -at.micros())
}

// The lowest goes first. Under the birthday rule a couple share the better of their two places, and
// the birthdays only decide between them, so the rule never takes a child from a third employee.
fn rank(
  forms: [FormDay],
  everyone: [Person],
  request: Request,
  rule: SharedChild,
) -> (Int, Bool, Int) {
  place = place_of(forms, request)
  if rule is :earlier_birthday and spouses_request(forms, everyone, request) is some(spouses) {
    yields = birthday(forms[spouses.form]) < birthday(forms[request.form])
    return (min(place, place_of(forms, spouses)), yields, place)
  }

  (place, false, place)
}

// Those who cover someone already come before those who don't.
fn place_of(forms: [FormDay], request: Request) -> Int {
  is_covered = forms[request.form].family[request.member].covered.has(request.plan_id)
  if is_covered { request.form } else { forms.size + request.form }
}

fn birthday(form: FormDay) -> (Int, Int) {
  born = form.employee.person.birth_date
  (born.month, born.day)
}

// Finds the same child and plan on the form of a coworker who is married to this employee. Both
// have to say so, or anyone could take a child by naming its parent as their spouse.
fn spouses_request(forms: [FormDay], everyone: [Person], request: Request) -> Request? {
  own = forms[request.form]
  child = own.family[request.member]
  if child.relationship is not :child { return none }

  partner = try own.partner()
  form = try forms.find_where(
    other => is_same(partner.person, other.employee.person) and other.names_as_partner(own)
  )
  same_child = Identity(child.person, everyone)
  member = try forms[form].family.find_where(other => {
    other.relationship is :child
      and other.attached.has(request.plan_id)
      and same_child.includes(other.person)
  })

  Request { form, member, plan_id: request.plan_id }
}

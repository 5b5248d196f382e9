// Staff's choice of which entry covers a dependent whom several forms list. The entry keeps it as
// `chosen_at`, and settle_day.stet puts it first.
import ./days { Period }
import ./form { Form, Member }
import ./form_day
import ./form_rules { is_fair_change }
import ./offer { Offer }
import ./person { Identity }

// A choice is dated after the year's last one, even if that was made by a server whose clock is
// ahead, since two entries may turn out to be one person later.
pub fn time_after(last: Moment?, now: Moment) -> Moment {
  if last is some(at) { max(now, at + 1us) } else { now }
}

// Rule 16. Ends the earlier choices about the person whom staff have now chosen this entry for.
// That leaves cover as it is, so the forms have to be settled afterward.
pub fn end_replaced(edit forms: List<Form>, year: Period, employee_id: Int, member_id: Int) {
  claim only_end_choices(old forms, forms)

  replaced = chosen_entries(forms, year, employee_id, member_id)
    .filter(key => key != (employee_id, member_id))
  for edit form in forms {
    for edit member in form.family {
      if replaced.has((form.employee.id, member.id)) { member.chosen_at = none }
    }
  }
}

// Returns the employee and member ids of each entry that staff have chosen, and that's the same
// person as this dependent on a day when both count.
fn chosen_entries(
  forms: [Form],
  year: Period,
  employee_id: Int,
  member_id: Int,
) -> Set<(Int, Int)> {
  var found = Set<(Int, Int)>()
  for period in year.cut_by(form_day.spans(forms)) {
    that_day = forms.map(form => form_day.of(form, period.first))
    dependents =
      that_day.flat_map(form => form.dependents().map(member => (form.employee.id, member)))
    (_, sought) = dependents.first_where(
      ((id, member)) => id == employee_id and member.id == member_id
    ) else continue
    identity = Identity(sought.person, that_day.flat_map(form => form.household()))
    for (id, member) in dependents {
      if member.chosen_at is not none and identity.includes(member.person) {
        found.add((id, member.id))
      }
    }
  }

  found
}

// Returns the ids of the members whose choices have ended, or none if anything else is different.
pub fn ended_alone(before: Form, after: Form) -> List<Int>? {
  if after.revision != before.revision or after.family.size != before.family.size { return none }

  var ended = List<Int>(), family = copy before.family
  for m, edit member in family {
    if member.chosen_at is none or after.family[m].chosen_at is not none { continue }
    member.chosen_at = none
    ended.push(member.id)
  }

  if ended.is_empty() or after != (Form { ..before, family }) { none } else { ended }
}

pub spec fn only_end_choices(before: [Form], after: [Form]) -> Bool {
  after.size == before.size and every f, form in after { only_ends_choices(before[f], form) }
}

spec fn only_ends_choices(before: Form, after: Form) -> Bool {
  identical(after, Form { ..before, family: after.family })
    and after.family.size == before.family.size
    and every m, member in after.family {
      identical(member, Member { ..before.family[m], chosen_at: member.chosen_at })
        and (member.chosen_at is none or member.chosen_at == before.family[m].chosen_at)
    }
}

pub proof fn ending_choices_is_fair(
  before: Form,
  edited: Form,
  after: Form,
  offered: Offer,
  is_own: Bool,
  decided: Int?,
) {
  require identical(before, edited) or is_fair_change(before, edited, offered, is_own, decided)
  require only_ends_choices(edited, after)

  claim is_fair_change(before, after, offered, is_own, decided)
}

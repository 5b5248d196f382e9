// Decides who covers each person on every day of a year, by settling each stretch of days on which
// the forms are alike.
import ./days { Day, Days, Period }
import ./form { Form, Member }
import ./form_day { FormDay }
import ./form_rules { covers_only_the_attached, is_fair_change }
import ./offer { Offer, SharedChild }
import ./settle as one_day

// Rules 1 and 2, going by the entries and forms that count on this day.
pub spec fn are_settled_on(forms: [Form], day: Day) -> Bool {
  one_day.are_settled(forms.map(form => form_day.of(form, day)))
}

pub spec fn are_settled(forms: [Form], year: Period) -> Bool {
  every day: Day {
    if year.has(day) { are_settled_on(forms, day) }
  }
}

// Nobody is put on a plan that they weren't attached to, and nothing else is different.
pub spec fn differ_only_in_cover(before: [Form], after: [Form]) -> Bool {
  after.size == before.size and every f, form in after { is_repair(before[f], form) }
}

pub spec fn is_repair(before: Form, after: Form) -> Bool {
  identical(after, Form { ..before, family: after.family })
    and after.family.size == before.family.size
    and every m, member in after.family {
      identical(member, Member { ..before.family[m], covered: member.covered })
        and every cover in member.covered { member.attached.has(cover.plan_id) }
    }
}

pub proof fn a_repair_is_fair(
  before: Form,
  edited: Form,
  after: Form,
  offered: Offer,
  is_own: Bool,
  decided: Int?,
) {
  require identical(before, edited) or is_fair_change(before, edited, offered, is_own, decided)
  require is_repair(edited, after)

  claim covers_only_the_attached(after)
  claim is_fair_change(before, after, offered, is_own, decided)
}

// Returns the forms with each member's `covered` worked out again. `forms` has to include every
// form whose household shares a person with theirs. Where nothing else decides, an earlier form
// wins. The days before `since` keep the cover that they have.
pub fn settle(forms: [Form], rule: SharedChild, year: Period, since: Day? = none) -> List<Form> {
  claim are_settled(result, year)
  claim differ_only_in_cover(forms, result)

  var settled = without_cover(forms)
  open_days = Days { from: since }
  for period in year.cut_by([open_days] + form_day.spans(forms)) {
    var that_day = forms.map(form => form_day.of(form, period.first))
    if open_days.has(period.first) { that_day = one_day.settle(that_day, rule) }
    add_cover(edit settled, that_day, period.as_days_of(year))
  }

  settled
}

// The rule to settle by after an edit. Among tangled entries, the birthday rule may decide
// otherwise when it's applied again, so an edit to an `other` leaves each child with whoever covers
// them.
pub fn rule_after(original: Form, edited: Form, rule: SharedChild) -> SharedChild {
  is_to_an_other = edited.family != original.family and edited.dependents() == original.dependents()
  if is_to_an_other { :first_attached } else { rule }
}

fn without_cover(forms: [Form]) -> List<Form> {
  claim differ_only_in_cover(forms, result)
  claim every form in result {
    every member in form.family { member.covered.is_empty() }
  }

  forms.map(form => Form {
    ..form,
    family: form.family.map(member => Member { ..member, covered: Set() }),
  })
}

fn add_cover(edit forms: List<Form>, decided: [FormDay], days: Days) {
  for f, edit form in forms {
    for m, edit member in form.family {
      for plan_id in decided[f].family[m].covered { member.add_cover(plan_id, days) }
    }
  }
}

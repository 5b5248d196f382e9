// Decides who covers each person on every day of a year, by settling each stretch of days on which
// the forms are alike.
import ./days { Day, Days, Period }
import ./form { Form, Member }
import ./form_day { FormDay }
import ./form_rules { covers_only_the_attached, is_fair_change, is_in_cover, is_within }
import ./offer { Offer, SharedChild }
import ./settle_day

spec fn on_day(forms: [Form], day: Day) -> [FormDay] { forms.map(form => form_day.of(form, day)) }

// From `since`, each day keeps rules 1 and 2, going by the entries and forms that count on it. Each
// earlier day is as it was, which is rule 10.
pub spec fn are_settled(before: [Form], after: [Form], year: Period, since: Day?) -> Bool {
  every day: Day {
    if year.has(day) { is_settled_on(before, after, day, since) }
  }
}

spec fn is_settled_on(before: [Form], after: [Form], day: Day, since: Day?) -> Bool {
  if day >= (since else day) {
    settle_day.each_is_covered_once(on_day(after, day))
  } else {
    settle_day.all_are_alike(on_day(before, day), on_day(after, day))
  }
}

// Nobody is put on a plan that they weren't attached to, and nothing else is different.
pub spec fn differ_only_in_cover(before: [Form], after: [Form]) -> Bool {
  after.size == before.size and every f, form in after { is_repair(before[f], form) }
}

pub spec fn is_repair(before: Form, after: Form) -> Bool {
  identical(after, Form { ..before, family: after.family })
    and after.family.size == before.family.size
    and every m, member in after.family {
      identical(member, Member { ..before.family[m], covered: member.covered })
        and every cover in member.covered { member.attached.has(cover.plan_id) }
    }
}

// An edit that's only to days from `since` leaves the earlier ones as they were.
pub proof fn earlier_days_are_kept(
  before: [Form],
  edited: [Form],
  after: [Form],
  year: Period,
  since: Day?,
) {
  require are_settled(edited, after, year, since), edited.size == before.size
  require every f, form in edited {
    identical(before[f], form) or form_rules.keeps_days_before(before[f], form, since)
  }

  claim are_settled(before, after, year, since)

  prove every day: Day {
    if day < (since else day) {
      settle_day.all_are_alike(on_day(before, day), on_day(edited, day))
    }
  }
}

pub proof fn a_repair_is_fair(
  before: Form,
  edited: Form,
  after: Form,
  offered: Offer,
  is_own: Bool,
  decided: Int?,
) {
  require identical(before, edited) or is_fair_change(before, edited, offered, is_own, decided)
  require is_repair(edited, after)

  claim covers_only_the_attached(after)
  claim is_fair_change(before, after, offered, is_own, decided)
}

// Returns the forms with each member's `covered` worked out again. `forms` has to include every
// form whose household shares a person with theirs. Where nothing else decides, an earlier form
// wins. The days before `since` keep the cover that they have.
pub fn settle(forms: [Form], rule: SharedChild, year: Period, since: Day? = none) -> List<Form> {
  claim are_settled(forms, result, year, since)
  claim differ_only_in_cover(forms, result)

  var settled = without_cover(forms)
  spans = [Days { from: since }] + form_day.spans(forms)
  periods = year.cut_by(spans)
  prove spans.has(Days { from: since })
    and every form in forms { form_day.has_spans_of(spans, form) }
  for done, period in periods {
    invariant differ_only_in_cover(forms, settled)

    // The days so far are settled, and nobody is covered yet on a later one.
    invariant is_settled_through(forms, settled, year, since, days.end_of(periods[..done], year))

    prove is_steady(forms, period) by { uncut_days_are_alike(forms, spans, period) }
    settle_period(edit settled, forms, rule, year, since, period)
  }

  settled
}

spec fn is_settled_through(
  forms: [Form],
  settled: [Form],
  year: Period,
  since: Day?,
  last: Day,
) -> Bool {
  (every day: Day {
    if year.has(day) and day <= last { is_settled_on(forms, settled, day, since) }
  })
    and every form in settled {
      every member in form.family {
        every plan_id: Int, day: Day {
          if year.has(day) and day > last { not is_in_cover(member, plan_id, day) }
        }
      }
    }
}

spec fn is_steady(forms: [Form], period: Period) -> Bool {
  every day: Day {
    if period.has(day) {
      every form in forms { is_same_on(form, period.first, day) }
    }
  }
}

spec fn is_same_on(form: Form, first: Day, day: Day) -> Bool {
  is_within(form.dates, day) == is_within(form.dates, first) and every member in form.family {
    is_within(member.dates, day) == is_within(member.dates, first) and every plan_id: Int {
      is_in_cover(member, plan_id, day) == is_in_cover(member, plan_id, first)
    }
  }
}

proof fn uncut_days_are_alike(forms: [Form], spans: [Days], period: Period) {
  require every form in forms { form_day.has_spans_of(spans, form) }
  require every span in spans { days.is_uncut(span, period.first, period.last) }

  claim is_steady(forms, period)
}

fn settle_period(
  edit settled: List<Form>,
  forms: [Form],
  rule: SharedChild,
  year: Period,
  since: Day?,
  period: Period,
) {
  proved require year.first <= period.first <= period.last <= year.last
  proved require is_steady(forms, period)
    and days.is_uncut(Days { from: since }, period.first, period.last)
  proved require differ_only_in_cover(forms, settled)
  proved require is_settled_through(forms, settled, year, since, period.first - 1)
  claim differ_only_in_cover(forms, settled)
  claim is_settled_through(forms, settled, year, since, period.last)

  as_it_was = forms.map(form => form_day.of(form, period.first))
  that_day = if period.first >= (since else period.first) {
    settle_day.cover_each_once(as_it_was, rule)
  } else {
    copy as_it_was
  }

  prove settle_day.are_day_repairs(on_day(forms, period.first), that_day)
  spec earlier = settled
  add_cover(edit settled, that_day, period.as_days_of(year))
  prove differ_only_in_cover(forms, settled)
  prove every day: Day {
    if year.has(day) and day < period.first { is_settled_on(forms, settled, day, since) }
  } by {
    if year.has(day) and day < period.first {
      later_cover_changes_no_day(forms, earlier, settled, day, since)
    }
  }

  prove every day: Day {
    if period.has(day) { is_settled_on(forms, settled, day, since) }
  } by {
    if period.has(day) {
      one_day_holds_all_period(forms, settled, that_day, period.first, day, since)
    }
  }
}

proof fn later_cover_changes_no_day(
  forms: [Form],
  earlier: [Form],
  settled: [Form],
  day: Day,
  since: Day?,
) {
  require differ_only_in_cover(earlier, settled), is_settled_on(forms, earlier, day, since)
  require every f, form in settled {
    every m, member in form.family {
      every plan_id: Int {
        is_in_cover(member, plan_id, day) == is_in_cover(earlier[f].family[m], plan_id, day)
      }
    }
  }

  claim is_settled_on(forms, settled, day, since)

  prove settle_day.all_are_alike(on_day(earlier, day), on_day(settled, day))

  if day >= (since else day) {
    settle_day.alike_forms_stay_settled(on_day(earlier, day), on_day(settled, day))
  }
}

proof fn one_day_holds_all_period(
  forms: [Form],
  settled: [Form],
  that_day: [FormDay],
  first: Day,
  day: Day,
  since: Day?,
) {
  require differ_only_in_cover(forms, settled),
    settle_day.are_day_repairs(on_day(forms, first), that_day)
  require every form in forms { is_same_on(form, first, day) }
  require if day >= (since else day) {
    settle_day.each_is_covered_once(that_day)
  } else {
    identical(that_day, on_day(forms, first))
  }

  require every f, form in settled {
    every m, member in form.family {
      every plan_id: Int {
        is_in_cover(member, plan_id, day) == that_day[f].family[m].covered.has(plan_id)
      }
    }
  }

  claim is_settled_on(forms, settled, day, since)

  prove settle_day.all_are_alike(that_day, on_day(settled, day))

  if day >= (since else day) {
    settle_day.alike_forms_stay_settled(that_day, on_day(settled, day))
  }
}

fn without_cover(forms: [Form]) -> List<Form> {
  claim differ_only_in_cover(forms, result)
  claim every form in result {
    every member in form.family { member.covered.is_empty() }
  }

  forms.map(form => Form {
    ..form,
    family: form.family.map(member => Member { ..member, covered: Set() }),
  })
}

fn add_cover(edit forms: List<Form>, that_day: [FormDay], days: Days) {
  proved require that_day.size == forms.size
    and every f, form in forms { covers_only_the_attached(form) and fits(that_day[f], form) }

  claim differ_only_in_cover(old forms, forms)
  claim every f, form in forms { has_added((old forms)[f], form, that_day[f], days) }

  for f, edit form in forms { add_to_form(edit form, that_day[f], days) }
}

spec fn fits(that_day: FormDay, form: Form) -> Bool {
  that_day.family.size == form.family.size and every m, member in that_day.family {
    every plan_id in member.covered { form.family[m].attached.has(plan_id) }
  }
}

spec fn has_added(before: Form, after: Form, that_day: FormDay, days: Days) -> Bool {
  after.family.size == before.family.size
    and after.family.size == that_day.family.size
    and every m, member in after.family {
      every plan_id: Int, day: Day {
        is_in_cover(member, plan_id, day)
          == (is_in_cover(before.family[m], plan_id, day)
            or (that_day.family[m].covered.has(plan_id) and days.has(day)))
      }
    }
}

fn add_to_form(edit form: Form, that_day: FormDay, days: Days) {
  proved require covers_only_the_attached(form) and fits(that_day, form)
  claim is_repair(old form, form) and has_added(old form, form, that_day, days)

  for m, edit member in form.family { add_to_member(edit member, that_day.family[m].covered, days) }
}

fn add_to_member(edit member: Member, plan_ids: Set<Int>, days: Days) {
  claim identical(member, Member { ..old member, covered: member.covered })
  claim every cover in member.covered {
    plan_ids.has(cover.plan_id) or (old member).covered.has(cover)
  }

  claim every plan_id: Int, day: Day {
    is_in_cover(member, plan_id, day)
      == (is_in_cover(old member, plan_id, day) or (plan_ids.has(plan_id) and days.has(day)))
  }

  for added in plan_ids {
    invariant every plan_id: Int, day: Day {
      is_in_cover(member, plan_id, day)
        == (is_in_cover(old member, plan_id, day)
          or (plan_ids.has(plan_id) and not _rest.has(plan_id) and days.has(day)))
    }

    member.add_cover(added, days)
  }
}

// ## Settling again

// Settling forms that are already settled can move a child, but only under the birthday rule. That
// rule gives an entry the place of the first match for it on the spouse's form, and a place depends
// on who is covered now (`settle_day.rank`). Where entries are tangled, the match that lent its
// place may itself lose, so the next round goes in another order, and may end differently.
//
// Every save settles the linked forms, even if its edit changed nothing, which is how staff repair
// them after an upgrade. Three changes mustn't move anyone, and so guard against that:
// - A death or a divorce doesn't save a later form that it leaves as it was (`forms.part_with`).
// - A late number that's sent again saves nothing (`enrollment.give_late_number`).
// - An edit to an `other` has to be saved, so it's settled by the rule that this returns, which
//   leaves each child with whoever covers them.
pub fn rule_after(original: Form, edited: Form, rule: SharedChild) -> SharedChild {
  is_to_an_other = edited.family != original.family and edited.dependents() == original.dependents()
  if is_to_an_other { :first_attached } else { rule }
}

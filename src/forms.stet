// Reads and changes the stored forms. Every change goes through `change`, `decide`, `report` or
// `choose_cover`. They all end in `save_with_repairs`, which also repairs the coworkers' forms that
// the change affects.
import error
import server/db { Tx }
import ./access { FormAccess, Owner }
import ./conflict_rows
import ./consequences { Consequence }
import ./days { Day }
import ./form { Form, Subject }
import ./form_rows
import ./form_rules { is_fair_change }
import ./history
import ./life_events { Event, Parting }
import ./person { Person }
import ./settle_year
import ./staff_choice

pub fn read(edit tx: Tx, to: FormAccess) -> Form {
  claim if succeeds { result.employee.id == to.employee_id }

  loaded = form_rows.load(edit tx, to.year(), [to.employee_id])
  error.found(loaded.first_where(form => form.employee.id == to.employee_id))
}

// The form is only read if the year's window is closed, to see if it's a new hire's.
pub fn is_window_open(edit tx: Tx, to: FormAccess) -> Bool {
  (window, now) = (to.offered.terms.window, Clock.now())
  window.is_open(now) or read(edit tx, to).is_window_open(window, now)
}

// Nothing would settle whether an entry with no number is still this employee, once they have
// another name or birth date, and so they could be covered twice.
pub fn check_keeps_matches(edit tx: Tx, employee: Person, corrected: Person) {
  if person.are_namesakes(employee, corrected) { return }
  entry = form_rows.find_unnumbered(edit tx, employee) else return
  fail error.conflict(
    "In {entry.year}, member {entry.id} of employee {entry.employee_id} has no number, and would stop matching this employee. Give that entry a number first.",
    code: "still_listed",
  )
}

// What a change comes to on the form that was edited. Its effects on other forms are private.
pub type Changed { pub readonly form: Form, pub readonly consequences: List<Consequence> }

// `edit_form` has to use the `FormAccess` that it's given (see `edited_by`).
pub fn change(
  edit tx: Tx,
  to: FormAccess,
  edit_form: fn(edit Form, FormAccess) fails error.Error,
) -> Changed {
  original = read_to_edit(edit tx, to)
  edited = edited_by(original, to, (form, own, _) => edit_form(edit form, own))
  save_with_repairs(edit tx, to, original, edited, proof_only(none))
}

// Like `change`, for the employee's own decision about one life plan. It's the only change that may
// lower that plan's flag, or move its shares without raising it.
pub fn decide(
  edit tx: Tx,
  owner: Owner,
  plan_id: Int,
  edit_plan: fn(edit Form, Int) fails error.Error,
) -> Changed {
  original = read_to_edit(edit tx, owner.form)
  edited = edited_by(original, owner.form, plan_id, (form, _, decided) => {
    edit_plan(edit form, decided else panic("`plan_id` is passed back"))
  })

  save_with_repairs(edit tx, owner.form, original, edited, proof_only(plan_id))
}

// Like `change`, for a life event. Only a hire reaches back before its date, and only a death or a
// divorce reaches later years.
pub fn report(
  edit tx: Tx,
  to: FormAccess,
  kind: life_events.Kind,
  day: Day,
  subject: Subject,
) -> Changed {
  proved require subject.fits(kind)

  // Rule 10. `form_rows.save` requires that no form is any different before `since`.
  claim before form_rows.save(_, saved, _, _, _, since) {
    kind is :hire or since == day or saved.offered.terms.period().first > day
  }

  original = read_to_edit(edit tx, to)
  event = Event { id: form_rows.next_event_id(edit tx), kind, day }
  edited = edited_by(original, to, (form, own, _) => form.report(event, subject, own.offered.terms))
  if subject is :member(member_id) and kind.parting is some(parting) {
    for later in access.later_forms(edit tx, to, day) {
      part_with(edit tx, later, original.member(member_id).person, parting)
    }
  }

  since: Day? = if kind is :hire { none } else { day }
  save_with_repairs(edit tx, to, original, edited, proof_only(none), since)
}

// This form's quota of edits isn't checked, since it mustn't stop a report in another year.
fn part_with(edit tx: Tx, to: FormAccess, gone: Person, parting: Parting) {
  // Rule 14.
  claim before form_rows.save(_, _, before, after, _, _) {
    if form_rules.has_rising_ids(before[before.size - 1]) {
      form_rules.is_parted_with(after[after.size - 1], gone)
    }
  }

  rule = to.offered.terms.rules.redistribution
  original = read(edit tx, to)
  edited = edited_by(original, to, (form, _, _) => form.part_with(gone, parting, rule))

  // Saving a form that's no different could move a child (settle_year.stet, "Settling again").
  if edited != original {
    _ = save_with_repairs(edit tx, to, original, edited, proof_only(none))
  }
}

// Like `change`, for staff's choice that this form should cover a member. It also ends the choices
// that it replaces, on whichever forms they are.
pub fn choose_cover(edit tx: Tx, to: FormAccess, member_id: Int) {
  proved require to.is_staff

  at = staff_choice.time_after(form_rows.last_chosen_at(edit tx, to.year()), Clock.now())
  original = read(edit tx, to)
  edited = edited_by(original, to, (form, _, _) => form.member(member_id).chosen_at = at)
  _ = save_with_repairs(edit tx, to, original, edited, proof_only(none), chosen_id: member_id)
}

// Returns what `change` would, and saves nothing.
pub fn preview(
  edit tx: Tx,
  to: FormAccess,
  edit_form: fn(edit Form, FormAccess) fails error.Error,
) -> Changed {
  original = read(edit tx, to)
  edited = edited_by(original, to, (form, own, _) => edit_form(edit form, own))
  after = work_out(edit tx, to, original, edited).after
  own_part(original, proof_only(edited), after[after.size - 1], to)
}

// Only the employee's own edits have a quota.
fn read_to_edit(edit tx: Tx, to: FormAccess) -> Form {
  claim if succeeds { result.employee.id == to.employee_id }

  if not to.is_staff { history.check_quota(edit tx, to) }
  read(edit tx, to)
}

// Every edit is made here, and this claim is proved for each route's, including any that's added
// later. `edit_form` is given `to` and `decided` again, since a proof knows nothing of what a
// closure captures.
fn edited_by(
  original: Form,
  to: FormAccess,
  decided: Int? = none,
  edit_form: fn(edit Form, FormAccess, Int?) fails error.Error,
) -> Form {
  proved require decided is none or not to.is_staff
  claim if succeeds {
    is_fair_change(original, result, to.offered, not to.is_staff, decided)
  }

  var edited = copy original
  edit_form(edit edited, to, decided)
  if edited != original { edited.revision += 1 }
  edited
}

// `decided` is a life plan that the employee is deciding, `since` is the first day that the edit
// affects, and `chosen_id` is a member whom staff have just chosen this form to cover.
fn save_with_repairs(
  edit tx: Tx,
  to: FormAccess,
  original: Form,
  edited: Form,
  decided: ProofOnly<Int?>,
  since: Day? = none,
  chosen_id: Int? = none,
) -> Changed {
  proved require original.employee.id == to.employee_id
  proved require form_rules.keeps_days_before(original, edited, since)
  proved require since is none or chosen_id is none
  proved require is_fair_change(
    original,
    edited,
    to.offered,
    to.is_by(original.employee.id),
    decided,
  )

  Stages { before, unrepaired, after } = work_out(edit tx, to, original, edited, since, chosen_id)
  prove every at, form in after {
    form_rules.covers_only_the_attached(form)
      and is_fair_change(before[at], form, to.offered, to.is_by(before[at].employee.id), decided)
  } by {
    staff_choice.ending_choices_is_fair(
      before[at],
      (before[..before.size - 1] + [edited])[at],
      unrepaired[at],
      to.offered,
      to.is_by(before[at].employee.id),
      decided,
    )
    settle_year.a_repair_is_fair(
      before[at],
      unrepaired[at],
      form,
      to.offered,
      to.is_by(before[at].employee.id),
      decided,
    )
  }

  proof settle_year.earlier_days_are_kept(
    before,
    unrepaired,
    after,
    to.offered.terms.period(),
    since,
  )
  form_rows.save(edit tx, to, before, after, decided, proof_only(since))
  conflict_rows.refresh(edit tx, to.offered.terms, after)
  for at, form in after {
    // A coworker is told only of the repair.
    cause = cause_for(form, to)
    was = if cause is :repair { unrepaired[at] } else { before[at] }
    if form != was { history.record(edit tx, to.offered, cause, was, form) }
  }

  own_part(original, proof_only(unrepaired[after.size - 1]), after[after.size - 1], to)
}

// The linked forms as they're stored, as an edit leaves them, and once they're repaired. The edited
// form is last, so that correcting an entry into someone whom a coworker covers doesn't take that
// person from them.
data Stages { before: List<Form>, unrepaired: List<Form>, after: List<Form> }

fn work_out(
  edit tx: Tx,
  to: FormAccess,
  original: Form,
  edited: Form,
  since: Day? = none,
  chosen_id: Int? = none,
) -> Stages {
  claim if succeeds {
    result.before.size > 0
      and identical(result.before[result.before.size - 1], original)
      and settle_year.differ_only_in_cover(result.unrepaired, result.after)
      and settle_year.are_settled(result.unrepaired, result.after, to.offered.terms.period(), since)
  }

  // Before the repair, a coworker's form can only lose a choice by staff, and only to a new one.
  claim if succeeds and chosen_id is none {
    identical(result.unrepaired, result.before[..result.before.size - 1] + [edited])
  }

  claim if succeeds {
    staff_choice.only_end_choices(
      result.before[..result.before.size - 1] + [edited],
      result.unrepaired,
    )
  }

  // The forms that are settled together are all that the search led to.
  claim if succeeds {
    was_searched(edited)
      and has_all_found(result.before, original.employee.id)
      and every form in result.before { was_searched(form) }
  }

  (coworkers, year) =
    (linked_forms(edit tx, to.year(), original, edited), to.offered.terms.period())
  var unrepaired = coworkers + [edited]
  if chosen_id is some(member_id) {
    staff_choice.end_replaced(edit unrepaired, year, to.employee_id, member_id)
  }

  rule = settle_year.rule_after(original, edited, to.offered.terms.rules.shared_child)
  after = settle_year.settle(unrepaired, rule, year, since)
  Stages { before: coworkers + [original], unrepaired, after }
}

// This is all that a reply is made from. Coworkers' forms decide whether each attachment is covered
// here, and add nothing else to it.
fn own_part(original: Form, edited: ProofOnly<Form>, repaired: Form, to: FormAccess) -> Changed {
  proved require original.employee.id == to.employee_id and repaired.employee.id == to.employee_id
  proved require settle_year.is_repair(edited, repaired)

  Changed { form: repaired, consequences: consequences.between(original, repaired, to.offered) }
}

fn cause_for(form: Form, to: FormAccess) -> history.Cause {
  if form.employee.id != to.employee_id { return :repair }
  if to.is_staff { :staff } else { :employee }
}

// Returns the other forms whose households share a person with either version of a form, or with
// one of those, and so on. No form can join them meanwhile, since changes take turns.
fn linked_forms(edit tx: Tx, year: Int, original: Form, edited: Form) -> List<Form> {
  // Everyone in these households was searched for, and every form that was found is among them.
  claim if succeeds {
    was_searched(original) and was_searched(edited) and every form in result { was_searched(form) }
  }

  claim if succeeds { has_all_found(result, original.employee.id) }

  var linked = List<Form>(), seen = Set.of([original.employee.id])
  var people = original.household() + edited.household()
  loop {
    invariant was_searched(original) or has_everyone(people, original)
    invariant was_searched(edited) or has_everyone(people, edited)
    invariant every form in linked { was_searched(form) or has_everyone(people, form) }
    invariant every id in seen {
      id == original.employee.id or any form in linked { form.employee.id == id }
    }

    invariant every form_rows.find_forms_naming(_, _, _) returned ids {
      every id in ids { seen.has(id) }
    }

    ids = form_rows.find_forms_naming(edit tx, year, people).filter(id => not seen.has(id))
    if ids.is_empty() { return linked.sorted_by(form => form.employee.id) }

    found = form_rows.load(edit tx, year, ids)
    if not ids.all(id => found.any(form => form.employee.id == id)) {
      panic("every employee has a form")
    }

    seen.extend(ids)
    people = found.flat_map(form => form.household())
    prove every form in found { has_everyone(people, form) }
    linked.append(found)
  }
}

spec fn has_everyone(people: [Person], form: Form) -> Bool {
  people.has(form.employee.person)
    and every member in form.family { member.relationship is :other or people.has(member.person) }
}

spec fn was_searched(form: Form) -> Bool {
  any form_rows.find_forms_naming(_, _, people) returned _ { has_everyone(people, form) }
}

spec fn has_all_found(linked: [Form], own_id: Int) -> Bool {
  every form_rows.find_forms_naming(_, _, _) returned ids {
    every id in ids {
      id == own_id or any form in linked { form.employee.id == id }
    }
  }
}

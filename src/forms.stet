// Reads and changes the stored forms. Every change goes through `change`, which also repairs the
// coworkers' forms that it affects.
import error
import server/db { Tx }
import ./access { FormAccess }
import ./conflict_rows
import ./consequences { Consequence }
import ./form { Form }
import ./form_rows
import ./form_rules { is_valid }
import ./history
import ./settle

pub fn read(edit tx: Tx, to: FormAccess) -> Form {
  error.found(form_rows.load(edit tx, to.year(), [to.employee_id]).first())
}

// What a change comes to on the form that was edited. Its effects on other forms are private.
pub data Changed { form: Form, consequences: List<Consequence> }

// `edit_form` is given `to` again, since a proof knows nothing of what a closure captures.
pub fn change(
  edit tx: Tx,
  to: FormAccess,
  edit_form: fn(edit Form, FormAccess) fails error.Error,
) -> Changed {
  if not to.is_staff { history.check_quota(edit tx, to) }
  original = read(edit tx, to)
  save_with_repairs(edit tx, to, original, edited_by(original, to, edit_form))
}

// Returns what `change` would, and saves nothing.
pub fn preview(
  edit tx: Tx,
  to: FormAccess,
  edit_form: fn(edit Form, FormAccess) fails error.Error,
) -> Changed {
  original = read(edit tx, to)
  (before, after) = work_out(edit tx, to, original, edited_by(original, to, edit_form))
  own_part(before, after, to)
}

// These claims are proved for each route's edit, including any that's added later.
fn edited_by(
  original: Form,
  to: FormAccess,
  edit_form: fn(edit Form, FormAccess) fails error.Error,
) -> Form {
  claim if succeeds and is_valid(original, to.offered) { is_valid(result, to.offered) }

  var edited = copy original
  edit_form(edit edited, to)
  if edited != original { edited.revision += 1 }
  edited
}

fn save_with_repairs(edit tx: Tx, to: FormAccess, original: Form, edited: Form) -> Changed {
  proved require if is_valid(original, to.offered) { is_valid(edited, to.offered) }

  (before, after) = work_out(edit tx, to, original, edited)
  spec unrepaired = before[..before.size - 1] + [edited]
  prove every at, form in after {
    form_rules.covers_only_the_attached(form)
      and if is_valid(before[at], to.offered) { is_valid(form, to.offered) }
  } by {
    settle.a_repair_keeps_a_form_valid(unrepaired[at], form, to.offered)
  }

  form_rows.save(edit tx, to.offered, before, after)
  conflict_rows.refresh(edit tx, to.year(), after)
  for at, form in after {
    if form == before[at] { continue }
    cause = cause_for(form, to)
    history.record(
      edit tx,
      to.year(),
      form.employee.id,
      cause,
      consequences.between(before[at], form, to.offered),
    )
  }

  own_part(before, after, to)
}

// Returns the linked forms before and after an edit. The edited form is last, so that correcting an
// entry into someone whom a coworker covers doesn't take that person from them.
fn work_out(edit tx: Tx, to: FormAccess, original: Form, edited: Form) -> (List<Form>, List<Form>) {
  claim if succeeds {
    result.0.size > 0
      and identical(result.0[result.0.size - 1], original)
      and settle.differ_only_in_cover(result.0[..result.0.size - 1] + [edited], result.1)
      and settle.are_settled(result.1)
  }

  coworkers = linked_forms(edit tx, to.year(), original, edited)
  (coworkers + [original], settle.settle(coworkers + [edited], to.offered.terms.rules.shared_child))
}

fn own_part(before: [Form], after: [Form], to: FormAccess) -> Changed {
  own = after.size - 1
  Changed {
    form: after[own],
    consequences: consequences.between(before[own], after[own], to.offered),
  }
}

fn cause_for(form: Form, to: FormAccess) -> history.Cause {
  if form.employee.id != to.employee_id { return :repair }
  if to.is_staff { :staff } else { :employee }
}

// Returns the other forms that share a person with either version of a form, or with one of those,
// and so on. No form can join them meanwhile, since changes take turns.
fn linked_forms(edit tx: Tx, year: Int, original: Form, edited: Form) -> List<Form> {
  var linked = List<Form>(), seen = Set.of([original.employee.id])
  var people = original.people() + edited.people()
  loop {
    ids = form_rows.find_forms_naming(edit tx, year, people).filter(id => not seen.has(id))
    if ids.is_empty() { return linked.sorted_by(form => form.employee.id) }

    found = form_rows.load(edit tx, year, ids)
    seen.extend(ids)
    people = found.flat_map(form => form.people())
    linked.append(found)
  }
}

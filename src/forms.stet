// Reads and changes the stored forms. Every change goes through `change`, which also repairs the
// coworkers' forms that it affects.
import error
import server/db { Tx }
import ./access { FormAccess }
import ./form { Form }
import ./form_rows
import ./settle

pub fn read(edit tx: Tx, to: FormAccess) -> Form {
  error.found(form_rows.load(edit tx, to.year(), [to.employee_id]).first())
}

// Edits a form, and returns it as it's now saved.
pub fn change(edit tx: Tx, to: FormAccess, edit_form: fn(edit Form) fails error.Error) -> Form {
  original = read(edit tx, to)
  var edited = copy original
  edit_form(edit edited)
  if edited == original { return original }
  edited.revision += 1

  // The edited form goes last, so that correcting an entry into someone whom a coworker covers
  // doesn't take that person from them.
  coworkers = linked_forms(edit tx, to.year(), original, edited)
  after = settle.settle(coworkers + [edited], to.offered.terms.rules.shared_child)
  form_rows.save(edit tx, to.year(), coworkers + [original], after)
  after[coworkers.size]
}

// Returns the other forms that share a person with either version of a form, or with one of those,
// and so on. Transactions are serializable, so a form that joins them meanwhile isn't missed.
fn linked_forms(edit tx: Tx, year: Int, original: Form, edited: Form) -> List<Form> {
  var linked = List<Form>(), seen = Set.of([original.employee.id])
  var people = original.people() + edited.people()
  loop {
    ids = form_rows.find_forms_naming(edit tx, year, people).filter(id => not seen.has(id))
    if ids.is_empty() { return linked.sorted_by(form => form.employee.id) }

    found = form_rows.load(edit tx, year, ids)
    seen.extend(ids)
    people = found.flat_map(form => form.people())
    linked.append(found)
  }
}

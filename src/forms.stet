// Reads and changes the stored forms. Every change goes through `change`.
import error
import server/db { Tx }
import ./access { FormAccess }
import ./form { Form }
import ./form_rows

pub fn read(edit tx: Tx, to: FormAccess) -> Form {
  error.found(form_rows.load(edit tx, to.year(), [to.employee_id]).first())
}

// Edits a form, and returns it as it's now saved.
pub fn change(edit tx: Tx, to: FormAccess, edit_form: fn(edit Form) fails error.Error) -> Form {
  before = read(edit tx, to)
  var after = copy before
  edit_form(edit after)
  if after != before {
    after.revision += 1
    form_rows.save(edit tx, to.year(), [after])
  }

  after
}

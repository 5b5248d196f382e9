// Staff's choice of which entry covers a dependent whom several forms list. The entry keeps it as
// `chosen_at`, and settle_day.stet puts it first.
import ./days { Period }
import ./form { Form }
import ./form_day
import ./person { Identity }

// Returns the employee and member ids of each entry that staff have chosen, and that's the same
// person as this dependent on a day when both count.
pub fn chosen_entries(
  forms: [Form],
  year: Period,
  employee_id: Int,
  member_id: Int,
) -> Set<(Int, Int)> {
  var found = Set<(Int, Int)>()
  for period in year.cut_by(form_day.spans(forms)) {
    that_day = forms.map(form => form_day.of(form, period.first))
    dependents =
      that_day.flat_map(form => form.dependents().map(member => (form.employee.id, member)))
    (_, sought) = dependents.first_where(
      ((id, member)) => id == employee_id and member.id == member_id
    ) else continue
    identity = Identity(sought.person, that_day.flat_map(form => form.household()))
    for (id, member) in dependents {
      if member.chosen_at is not none and identity.includes(member.person) {
        found.add((id, member.id))
      }
    }
  }

  found
}

// One employee's form for one plan year, and the edits that can be made to it.
import error
import json { Json }
import sql { Row }
import ./person { Employee, Person }

// `other` is anyone else who may be a beneficiary, such as a parent.
pub type Relationship = spouse | domestic_partner | child | other
pub Relationship is Json
pub Relationship is Row

pub fn Relationship.is_partner(self) -> Bool { self is :spouse | :domestic_partner }

// `id` is unique within the form, and is never used again.
pub data Member { id: Int, person: Person, relationship: Relationship }

pub data Form {
  employee: Employee,
  revision: Int = 0,  // Goes up with each change.
  last_member_id: Int = 0,
  family: List<Member> = [],
}

pub const max_members = 50

pub fn Form.position_of(self, member_id: Int) -> Size {
  @family.find_where(member => member.id == member_id)
    else fail error.not_found("That person isn't on this form.")
}

pub fn Form.add_member(edit self, person: Person, relationship: Relationship) {
  if @family.size >= max_members {
    fail error.conflict("This form has as many people as it can.", code: "too_many_members")
  }

  member = Member { id: @last_member_id + 1, person, relationship }
  @check_fits(member)
  @last_member_id = member.id
  @family.push(member)
}

pub fn Form.correct_member(edit self, member_id: Int, person: Person, relationship: Relationship) {
  at = @position_of(member_id)
  corrected = Member { id: member_id, person, relationship }
  @check_fits(corrected)
  @family[at] = corrected
}

pub fn Form.remove_member(edit self, member_id: Int) { _ = @family.remove(@position_of(member_id)) }

fn Form.check_fits(self, new: Member) {
  if person.is_same(new.person, @employee.person)
      or @family.any(other => other.id != new.id and person.is_same(other.person, new.person)) {
    fail error.conflict("That person is on this form already.", code: "already_listed")
  }

  if new.relationship.is_partner()
      and @family.any(other => other.id != new.id and other.relationship.is_partner()) {
    fail error.conflict("This form has a spouse or a partner already.", code: "second_partner")
  }
}

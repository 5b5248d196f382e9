// The confirmation statement, which shows an employee everything that their form comes to.
import json { Json }
import time { Date }
import ./form { Form, Member, Relationship }
import ./offer { Offer, Window }
import ./person { EmployeeView }

pub data Statement {
  year: Int,
  starts_on: Date,
  window: Window,
  revision: Int,
  employee: EmployeeView,
  family: List<FamilyLine>,
}

pub Statement is Json

pub data FamilyLine {
  member_id: Int,
  name: Text,
  relationship: Relationship,
  birth_date: Date,
  ssn_last_four: Text?,
}

pub fn of(form: Form, offered: Offer) -> Statement {
  Statement {
    year: offered.terms.year,
    starts_on: offered.terms.starts_on,
    window: offered.terms.window,
    revision: form.revision,
    employee: form.employee.view(),
    family: form.family.map(member => family_line(member)),
  }
}

fn family_line(member: Member) -> FamilyLine {
  FamilyLine {
    member_id: member.id,
    name: member.person.name,
    relationship: member.relationship,
    birth_date: member.person.birth_date,
    ssn_last_four: member.person.ssn_last_four(),
  }
}

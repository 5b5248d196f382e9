import server/scenarios { Reply }
import ./scene {
  admin, adult, alone_on_ppo, close_window, conflict_list, hire, in_plan_year, kid, married_couple,
  open_in_january, open_year, ppo, spouse, with_server,
}

with scenarios

fn first_conflict(path: Str) -> Text {
  admin().get("/years/2027/conflicts").json_at("items.0.{path}")
}

test "staff see a child whom married coworkers both list, for as long as they do" {
  with_server(() => {
    open_year()
    (ann, bo) = married_couple()
    expect conflict_list().is_empty()

    (anns_tim, bos_tim) = (ann.list(kid("Tim")), bo.list(kid("TIM")))
    expect conflict_list() == ["open child_of_married_coworkers Ann/Tim Bo/TIM"]
    expect first_conflict("conflict.plans") == "[]"

    _ = bo.choose(ppo, [bos_tim])
    _ = ann.choose(ppo, [anns_tim])
    expect first_conflict("conflict.plans") == `[{"plan_id":1,"covered_by":[3]}]`
    expect first_conflict("id") == "1"
    expect ann.client.get("/years/2027/conflicts").status() == 403
    expect admin().get("/years/2028/conflicts").status() == 404

    _ = ann.remove(spouse)
    expect conflict_list() == ["open child_of_married_coworkers Ann/Tim Bo/TIM"]
    _ = bo.remove(spouse)
    expect conflict_list() == ["open listed_twice Ann/Tim Bo/TIM"]
    _ = bo.remove(bos_tim)
    expect conflict_list().is_empty()
  })
}

test "a coworker is a conflict only on a plan that they're enrolled in, and a shared beneficiary never" {
  with_server(() => {
    open_year()
    (ann, bo) = married_couple()
    for employee in [ann, bo] { _ = employee.list(adult("Ma", "1950-01-01"), "other") }
    _ = ann.choose(ppo, [spouse])
    expect conflict_list().is_empty()
    _ = bo.choose(ppo)
    expect conflict_list() == ["open employee_as_dependent Ann/Bo Bo/Bo"]
    expect first_conflict("conflict.plans") == `[{"plan_id":1,"covered_by":[3]}]`
  })
}

test "a nickname or a mistyped number is a possible duplicate, and twins aren't" {
  with_server(() => {
    open_year()
    (ann, bo) = married_couple()
    _ = (ann.list(kid("Tim")), ann.list(kid("Tom")), bo.list(kid("Tom")))
    timothy = bo.list(kid("Timothy"))
    expect conflict_list() == [
      "open child_of_married_coworkers Ann/Tom Bo/Tom",
      "open possible_duplicate Ann/Tim Bo/Timothy",
    ]

    _ = admin().patch("{bo.form()}/family/{timothy}", `{"name":"Tim"}`)
    expect conflict_list()[1..] == ["open child_of_married_coworkers Ann/Tim Bo/Tim"]

    _ = hire("Cy").list(kid("Zoe", ssn: "219-09-9998"))
    _ = hire("Di").list(kid("Zoe", ssn: "219-09-9999"))
    _ = ann.correct(spouse, `{"ssn":"219-09-9997"}`)
    expect conflict_list()[2..]
      == ["open possible_duplicate Cy/Zoe Di/Zoe", "open possible_duplicate Ann/Bo Bo/Bo"]
  })
}

fn resolve_first(cover_with: Int?) -> Reply {
  scene.resolve(admin().get("/years/2027/conflicts").int_at("items.0.id"), cover_with)
}

test "staff's latest choice outranks the birthday rule, until the entry is changed" {
  with_server(() => {
    open_year(`{"shared_child":"earlier_birthday"}`)
    (ann, bo) = married_couple()
    (anns_tim, bos_tim) = (ann.list(kid("Tim")), bo.list(kid("Tim")))
    _ = (ann.choose(ppo, [anns_tim]), bo.choose(ppo, [bos_tim]))
    expect resolve_first(99).text_at("code") == "not_a_party"

    for (winner, loser) in [(bo, ann), (ann, bo), (bo, ann)] {
      expect resolve_first(winner.id).json_at("conflict.plans.0.covered_by") == "[{winner.id}]"
      _ = loser.choose(scene.dental)  // The choice outlasts the next repair.
      expect winner.coverage() == "employee_and_children 200.00 Tim"
      expect loser.coverage() == "employee_only 100.00"
    }

    expect conflict_list("?status=open").is_empty() and conflict_list("?status=resolved").size == 1
    _ = bo.correct(bos_tim, `{"ssn":"219-09-9999"}`)
    expect ann.coverage() == "employee_and_children 200.00 Tim"
    expect conflict_list("?status=open").size == 1
  })
}

test "staff's latest choice wins, even on a server whose clock is behind" {
  with_server(() => {
    open_year()
    (ann, bo) = (hire("Ann"), hire("Bo"))
    for parent in [ann, bo] { _ = parent.choose(ppo, [parent.list(kid("Tim"))]) }
    for winner in [bo, ann, bo] {
      scenarios.move_clock(-1m)
      expect resolve_first(winner.id).status() == 200
      expect winner.coverage() == "employee_and_children 200.00 Tim"
    }
  })
}

test "a choice that staff overturned doesn't come back when the later one's entry is corrected" {
  is_typo = each(false, true)
  in_plan_year(() => {
    (ann, bo) = (hire("Ann"), hire("Bo"))
    ssn: Str? = if is_typo { "219-09-3333" } else { none }
    _ = ann.choose(ppo, [ann.list(kid(if is_typo { "Tim Le" } else { "Tim Lee" }, ssn: ssn))])
    _ = bo.choose(ppo, [bo.list(kid("Tim Lee", ssn: ssn))])
    close_window()
    for winner in [bo, ann] { expect resolve_first(winner.id).status() == 200 }

    reply = if is_typo {
      ann.by_staff().correct(1, `{"name":"Tim Lee"}`)
    } else {
      ann.correct(1, `{"ssn": "219-09-3333"}`)
    }

    expect ann.coverage() == "employee_and_children 200.00 Tim Lee"
    expect ann.year_total() == "2400.00" and bo.year_total() == "1200.00"
    expect reply.status() == 200 and reply.int_at("consequences.size") == 1
    expect reply.text_at("consequences.0.kind") == "corrected"
  })
}

test "choosing a form that hasn't attached the child moves nobody until it does" {
  in_plan_year(() => {
    open_in_january()
    (ann, bo) = (hire("Ann"), alone_on_ppo("Bo"))
    _ = ann.choose(ppo, [ann.list(kid("Tim"))])
    tim = bo.list(kid("Tim"))
    expect resolve_first(bo.id).status() == 200
    expect conflict_list() == ["resolved listed_twice Ann/Tim Bo/Tim"]
    expect ann.year_total() == "2400.00" and bo.year_total() == "1200.00"

    expect bo.choose(ppo, [tim]).status() == 200
    expect ann.year_total() == "1200.00" and bo.year_total() == "2400.00"
    expect conflict_list() == ["open listed_twice Ann/Tim Bo/Tim"]
  })
}

test "staff's choice outlasts accepting the conflict, and taking the child off the plan" {
  in_plan_year(() => {
    open_in_january()
    (ann, bo, tim) = (hire("Ann"), hire("Bo"), 1)
    for parent in [ann, bo] { _ = parent.choose(ppo, [parent.list(kid("Tim"))]) }
    expect resolve_first(bo.id).status() == 200 and resolve_first(none).status() == 200

    _ = bo.choose(ppo)
    expect ann.year_total() == "2400.00" and bo.year_total() == "1200.00"
    _ = bo.choose(ppo, [tim])
    expect ann.year_total() == "1200.00" and bo.year_total() == "2400.00"
  })
}

test "staff see entries that are one child by way of a third, and the entry that ties them" {
  with_server(() => {
    open_year()
    (ann, bo) = married_couple()
    _ = ann.choose(ppo, [ann.list(kid("Tim"))])
    _ = bo.choose(ppo, [bo.list(kid("Timothy", ssn: "219-09-9999"))])
    expect conflict_list() == ["open possible_duplicate Ann/Tim Bo/Timothy"]

    _ = hire("Cy").list(kid("Tim", ssn: "219-09-9999"))
    expect conflict_list() == [
      "open child_of_married_coworkers Ann/Tim Bo/Timothy",
      "open listed_twice Ann/Tim Cy/Tim",
      "open listed_twice Bo/Timothy Cy/Tim",
    ]

    expect resolve_first(bo.id).json_at("conflict.plans.0.covered_by") == "[{bo.id}]"
  })
}

test "staff can't choose an entry that could be either of two children, until it has a number" {
  with_server(() => {
    open_year()
    (ann, bo, cy) = (hire("Ann"), hire("Bo"), hire("Cy"))
    _ = ann.choose(ppo, [ann.list(kid("Tim"))])
    _ = bo.choose(ppo, [bo.list(kid("Tim", ssn: "219-09-9998"))])
    _ = cy.choose(ppo, [cy.list(kid("Tim", ssn: "219-09-9999"))])
    expect resolve_first(ann.id).text_at("code") == "not_assignable"
    expect conflict_list("?status=resolved").is_empty()

    _ = ann.correct(1, `{"ssn":"219-09-9998"}`)
    expect resolve_first(ann.id).json_at("conflict.plans.0.covered_by") == "[{ann.id}]"
    expect cy.coverage() == "employee_and_children 200.00 Tim"
  })
}

test "staff see a child who lost a plan when a coworker gave them a relative's number" {
  is_parents = each(true, false)
  with_server(() => {
    open_year()
    (ann, bo, zoe) = (hire("Ann"), hire("Bo"), kid("Zoe", ssn: "219-09-9999"))
    _ = ann.choose(ppo, [ann.list(zoe), ann.list(kid("Tim"))])
    mistyped = bo.list(kid("Tim", ssn: if is_parents { ann.entry.ssn } else { zoe.ssn }))
    expect ann.coverage() == "employee_and_children 200.00 Zoe"

    with_relative: List<Text> = if is_parents {
      ["open employee_as_dependent Ann/Ann Ann/Tim"]
    } else {
      ["open listed_twice Ann/Zoe Ann/Tim", "open listed_twice Ann/Zoe Bo/Tim"]
    }

    expect conflict_list() == with_relative + ["open listed_twice Ann/Tim Bo/Tim"]
    expect resolve_first(ann.id).text_at("code") == "not_assignable"

    _ = admin().patch("{bo.form()}/family/{mistyped}", `{"ssn":null}`)
    expect ann.coverage() == "employee_and_children 200.00 Zoe Tim"
    expect conflict_list() == ["open listed_twice Ann/Tim Bo/Tim"]
  })
}

test "staff can accept a conflict as it is, but can't put an employee on another's form" {
  with_server(() => {
    open_year()
    (ann, bo) = married_couple()
    _ = (ann.choose(ppo, [spouse]), bo.choose(ppo))
    expect resolve_first(ann.id).text_at("code") == "not_assignable"
    expect scene.resolve(1, none, caller: ann.client).status() == 403
    expect scene.resolve(1, none, year: 2028).status() == 404
    expect resolve_first(none).text_at("status") == "resolved"
    expect ann.coverage() == "employee_only 100.00"
  })
}

test "a coworker whose spouse lists them under another name is a possible duplicate" {
  with_server(() => {
    open_year()
    (ann, bo) = (hire("Ann"), hire("Bo"))
    _ = bo.list(ann.entry, "spouse")
    _ = ann.list(adult("Robert", bo.entry.birth_date), "spouse")
    expect conflict_list() == ["open possible_duplicate Ann/Robert Bo/Bo"]
    _ = (ann.correct(spouse, `{"name":"Bo"}`), bo.correct(spouse, `{"name":"Annie","ssn":null}`))
    expect conflict_list() == ["open possible_duplicate Ann/Ann Bo/Annie"]
  })
}

test "staff see who has shares to confirm" {
  with_server(() => {
    open_year()
    (ann, bo) = married_couple()
    for employee in [ann, bo] { _ = employee.designate([scene.share(spouse, "100")]) }
    revision = ann.remove(spouse).int_at("statement.revision")
    expect admin().get("/years/2027/unconfirmed").json_at("items")
      == `[{"employee_id":2,"name":"Ann","plan_id":4}]`
    expect bo.client.get("/years/2027/unconfirmed").status() == 403
    _ = ann.confirm(revision)
    expect admin().get("/years/2027/unconfirmed").json_at("items") == "[]"
  })
}

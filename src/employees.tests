import json
import server/scenarios { Reply }
import ./scene {
  admin, adult, alone_on_ppo, close_window, conflict_list, hire, in_plan_year, kid, member,
  open_in_january, open_year, ppo, refusal, with_server,
}

with scenarios

test "staff add each employee once, and see only the end of their number" {
  with_server(() => {
    added =
      admin().post("/employees", `{"name":"Ann","birth_date":"1985-06-15","ssn":"219-09-9999"}`)
    expect added.body == `{"id":2,"name":"Ann","birth_date":"1985-06-15","ssn_last_four":"9999"}`

    again = admin().post("/employees", `{"name":"A","birth_date":"1990-01-01","ssn":"219099999"}`)
    expect again.text_at("code") == "ssn_taken"
    expect admin().post("/employees", `{"name":"Bo","birth_date":"1990-01-01"}`).status() == 400
    expect admin().get("/employees").json_at("items") == "[{added.body}]"
    expect hire("Cy").client.get("/employees").status() == 403
  })
}

test "correcting an employee repairs the forms that turn out to list them" {
  with_server(() => {
    open_year()
    (ann, bo) = (hire("Ann"), hire("Bo", "1984-05-11"))
    _ = ann.choose(ppo, [ann.list(adult("Robert", "1984-11-05"), "spouse")])
    _ = bo.choose(ppo)
    expect ann.coverage() == "employee_and_spouse 300.00 Robert"

    correction = `{"name":"Robert","birth_date":"1984-11-05"}`
    expect bo.client.patch("/employees/{bo.id}", correction).status() == 403
    expect admin().patch("/employees/{bo.id}", correction).status() == 200
    expect ann.coverage() == "employee_only 100.00"
    expect conflict_list() == ["open employee_as_dependent Ann/Robert Robert/Robert"]
    expect bo.client.get("/me").text_at("name") == "Robert"

    expect admin().patch("/employees/{ann.id}", correction).text_at("code") == "already_listed"
    expect admin().patch("/employees/{bo.id}", json.encode(ann.entry)).text_at("code")
      == "ssn_taken"
  })
}

test "hiring someone repairs the forms that list them in two ways" {
  with_server(() => {
    open_year()
    (ann, bo) = (hire("Ann"), hire("Bo"))
    _ = ann.choose(ppo, [ann.list(adult("Tim", "2005-04-02"))])
    _ = bo.choose(ppo, [bo.list(adult("Timothy", "2005-04-02", "219-09-9999"))])
    expect bo.coverage() == "employee_and_children 200.00 Timothy"

    expect admin()
        .post("/employees", json.encode(adult("Tim", "2005-04-02", "219-09-9999")))
        .status()
      == 201
    expect ann.coverage() == "employee_and_children 200.00 Tim"
    expect bo.coverage() == "employee_only 100.00"
  })
}

fn correct(employee: scene.Employee, patch: Str) -> Reply {
  admin().patch("/employees/{employee.id}", patch)
}

fn ann_lee() -> scene.Employee {
  ann = hire("Ann Lee", "1986-02-10")
  expect correct(ann, `{"ssn":"219-09-9999"}`).status() == 200 and ann.choose(ppo).status() == 200
  ann
}

test "an employee can't be renamed out of a match with a dependent, until that entry has a number" {
  in_plan_year(() => {
    (ann, bo) = (ann_lee(), hire("Bo"))
    _ = bo.choose(ppo, [bo.list(adult("Ann Lee", "1986-02-10"), "spouse")])
    close_window()
    before = admin().get("/employees").body
    for patch in [`{"name": "Ann Ray"}`, `{"birth_date": "1986-02-11"}`] {
      reply = correct(ann, patch)
      expect bo.year_total() == "1200.00"
      expect refusal(reply) == "409 still_listed"
      expect reply.text_at("error").starts_with("In 2027, member 1 of employee {bo.id} ")
      expect admin().get("/employees").body == before
      expect conflict_list() == ["open employee_as_dependent Ann Lee/Ann Lee Bo/Ann Lee"]
    }

    expect correct(ann, `{"name": "ANN LEE"}`).status() == 200
    expect bo.year_total() == "1200.00"
    expect conflict_list() == ["open employee_as_dependent ANN LEE/ANN LEE Bo/Ann Lee"]

    expect bo.by_staff().correct(1, `{"ssn":"219-09-9999"}`).status() == 200
    expect correct(ann, `{"name": "Ann Ray"}`).status() == 200
    expect bo.year_total() == "1200.00"
    expect conflict_list() == ["open employee_as_dependent Ann Ray/Ann Ray Bo/Ann Lee"]
  })
}

test "an `other` with no number doesn't stop a change of name" {
  in_plan_year(() => {
    (ann, bo) = (ann_lee(), alone_on_ppo("Bo"))
    _ = bo.list(adult("Ann Lee", "1986-02-10"), "other")
    close_window()
    expect correct(ann, `{"name": "Ann Ray"}`).status() == 200
  })
}

test "a divorced spouse's entry with no number still stops a change of name" {
  in_plan_year(() => {
    open_in_january()
    (ann, bo) = (ann_lee(), alone_on_ppo("Bo"))
    former = bo.list(adult("Ann Lee", "1986-02-10"), "spouse")
    expect bo.report("divorce", "2026-12-20", member(former)).status() == 201
    expect refusal(correct(ann, `{"name": "Ann Ray"}`)) == "409 still_listed"
  })
}

test "another number makes an employee a possible duplicate of her entry, and both are covered" {
  in_plan_year(() => {
    open_in_january()
    (ann, bo) = (alone_on_ppo("Ann"), hire("Bo"))
    _ = bo.choose(ppo, [bo.list(ann.entry, "spouse")])
    expect bo.year_total() == "1200.00"
    expect conflict_list() == ["open employee_as_dependent Ann/Ann Bo/Ann"]

    expect correct(ann, `{"ssn":"219-09-9999"}`).status() == 200
    expect bo.year_total() == "3600.00"
    expect conflict_list() == ["open possible_duplicate Ann/Ann Bo/Ann"]
  })
}

// Bo's entry is for Ann, who has the plan herself. So whatever staff call her, he mustn't pay for
// it.
test "no correction of a name or a birth date puts an employee on a coworker's plan as well" {
  (year, relationship) = (each(2027, 2028), each("spouse", "domestic_partner", "child", "other"))
  with_server(() => {
    rules = `{"covers_domestic_partners":true}`
    open_year(rules)
    next_year = scene.open_another_year(2028, "2028-07-01", rules)
    plan_id = if year == 2027 { ppo } else { next_year.ppo }
    (ann, bo) = (hire("Ann Lee", "2005-02-10").in_year(year), hire("Bo").in_year(year))
    _ = (ann.choose(plan_id), bo.list(kid("Tim")))
    patches = [
      (`{}`, false),
      (`{"name":"ann  lée."}`, false),
      (`{"name":"Ann Ray"}`, true),
      (`{"birth_date":"2005-02-11"}`, true),
      (`{"name":"Ann Ray","birth_date":"2006-02-10"}`, true),
      (`{"name":"Ann Ray","ssn":"219-09-9999"}`, true),
      (`{"ssn":"219-09-9999"}`, false),
    ]

    for ssn in [none, ann.entry.ssn] {
      id = bo.list(adult("ANN LEE", "2005-02-10", ssn), relationship)
      expect bo.choose(plan_id, if relationship == "other" { [] } else { [id] }).status() == 200
      for (patch, is_new_name_or_date) in patches {
        if ssn is not none and patch.contains("ssn") { continue }  // That says it isn't her.
        reply = correct(ann, patch)
        expect bo.year_total() == "1200.00"
        if is_new_name_or_date and ssn is none and relationship != "other" {
          expect refusal(reply) == "409 still_listed"
          expect reply.text_at("error").starts_with("In {year}, member {id} of employee {bo.id} ")
        } else {
          expect reply.status() == 200 and correct(ann, json.encode(ann.entry)).status() == 200
        }
      }

      _ = bo.remove(id)
    }
  })
}

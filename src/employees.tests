import json
import server/scenarios
import ./scene { admin, conflict_list, hire, kid, open_year, ppo, with_server }

with scenarios

test "staff add each employee once, and see only the end of their number" {
  with_server(() => {
    added =
      admin().post("/employees", `{"name":"Ann","birth_date":"1985-06-15","ssn":"219-09-9999"}`)
    expect added.body == `{"id":2,"name":"Ann","birth_date":"1985-06-15","ssn_last_four":"9999"}`

    again = admin().post("/employees", `{"name":"A","birth_date":"1990-01-01","ssn":"219099999"}`)
    expect again.text_at("code") == "ssn_taken"
    expect admin().post("/employees", `{"name":"Bo","birth_date":"1990-01-01"}`).status() == 400
    expect admin().get("/employees").json_at("items") == "[{added.body}]"
    expect hire("Cy").client.get("/employees").status() == 403
  })
}

test "correcting an employee repairs the forms that turn out to list them" {
  with_server(() => {
    open_year()
    (ann, bo) = (hire("Ann"), hire("Bo", "1984-05-11"))
    _ = ann.choose(ppo, [ann.list(kid("Robert", "1984-11-05"), "spouse")])
    _ = bo.choose(ppo)
    expect ann.coverage() == "employee_and_spouse 300.00 Robert"

    correction = `{"name":"Robert","birth_date":"1984-11-05"}`
    expect bo.client.patch("/employees/{bo.id}", correction).status() == 403
    expect admin().patch("/employees/{bo.id}", correction).status() == 200
    expect ann.coverage() == "employee_only 100.00"
    expect conflict_list() == ["open employee_as_dependent Ann/Robert Robert/Robert"]
    expect bo.client.get("/me").text_at("name") == "Robert"

    expect admin().patch("/employees/{ann.id}", correction).text_at("code") == "already_listed"
    expect admin().patch("/employees/{bo.id}", json.encode(ann.entry)).text_at("code")
      == "ssn_taken"
  })
}

test "hiring someone repairs the forms that list them in two ways" {
  with_server(() => {
    open_year()
    (ann, bo) = (hire("Ann"), hire("Bo"))
    _ = ann.choose(ppo, [ann.list(kid("Tim", "2005-04-02"))])
    _ = bo.choose(ppo, [bo.list(kid("Timothy", "2005-04-02", "219-09-9999"))])
    expect bo.coverage() == "employee_and_children 200.00 Timothy"

    expect admin().post("/employees", json.encode(kid("Tim", "2005-04-02", "219-09-9999"))).status()
      == 201
    expect ann.coverage() == "employee_and_children 200.00 Tim"
    expect bo.coverage() == "employee_only 100.00"
  })
}

import server/scenarios
import ./scene { admin, hire, with_server }

with scenarios

test "staff add each employee once, and see only the end of their number" {
  with_server(() => {
    added =
      admin().post("/employees", `{"name":"Ann","birth_date":"1985-06-15","ssn":"219-09-9999"}`)
    expect added.body == `{"id":2,"name":"Ann","birth_date":"1985-06-15","ssn_last_four":"9999"}`

    again = admin().post("/employees", `{"name":"A","birth_date":"1990-01-01","ssn":"219099999"}`)
    expect again.text_at("code") == "ssn_taken"
    expect admin().post("/employees", `{"name":"Bo","birth_date":"1990-01-01"}`).status() == 400
    expect admin().get("/employees").json_at("items") == "[{added.body}]"
    expect hire("Cy").client.get("/employees").status() == 403
  })
}

import json
import server/scenarios { TestClient }
import ./scene { admin, dental, hire, kid, open_year, ppo, with_server, with_token }

with scenarios

fn new_staff() -> TestClient {
  id = admin().post("/staff", `{"name":"Sam"}`).int_at("id")
  with_token("Sam", admin().post("/accounts/{id}/token", "").text_at("token"))
}

test "a file of bad birth dates or placeholder numbers doesn't lock staff out" {
  with_server(() => {
    open_year()
    staff = new_staff()
    for n in 0..300 {
      entry = if n < 150 {
        kid("E {n}", "02/10/1986", "{300 + n}-09-9999")
      } else {
        kid("E {n}", "1986-02-10", "999-99-9999")
      }

      expect staff.post("/employees", json.encode(entry)).status() == 400
    }

    expect staff.post("/employees", json.encode(kid("Ann", "1986-02-10", "219-09-9999"))).status()
      == 201
  })
}

fn child_on(plans: [Int], ssn: Str) -> Text {
  json.object()
    .put("name", "Zoe")
    .put("birth_date", "2018-01-01")
    .put("ssn", ssn)
    .put("relationship", "child")
    .put("health_plans", plans)
    .finish()
}

test "a plan that the parent hasn't chosen uses no try, and hides whether the number matches" {
  with_server(() => {
    open_year()
    (dee, staff) = (hire("Dee"), new_staff())
    _ = (dee.choose(ppo), dee.list(kid("Tim", ssn: "219-09-4444")))
    numbers = List.filled_by(150, n => "{300 + n}-09-9999") + ["219-09-4444"]
    replies = numbers.map(ssn => staff.post("{dee.form()}/family", child_on([dental], ssn)))
    expect replies[0].text_at("code") == "not_enrolled"
    expect replies.count(reply => reply.status() == 409 and reply.body == replies[0].body) == 151
    expect staff.post("{dee.form()}/family", child_on([], "219-09-5555")).status() == 201
  })
}

test "a correction that's refused for its number still uses a try" {
  with_server(() => {
    open_year()
    (dee, staff) = (hire("Dee"), new_staff())
    tim = dee.list(kid("Tim", ssn: "219-09-4444"))
    _ = dee.list(kid("Zoe", ssn: "219-09-5555"))
    for _ in 0..100 {
      reply = staff.patch("{dee.form()}/family/{tim}", `{"ssn":"219-09-5555"}`)
      expect reply.status() == 409 and reply.text_at("code") == "already_listed"
    }

    expect staff.patch("{dee.form()}/family/{tim}", `{"ssn":"219-09-5555"}`).status() == 429
  })
}

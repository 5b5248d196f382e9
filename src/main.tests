import json
import tasks
import server/access_test { Customer }
import server/request_search
import server/scenarios
import ./scene {
  admin, adult, conflict_list, dental, hire, kid, life, married_couple, open_year, ppo, resolve,
  share, with_server,
}

with scenarios

// This runs many times, with a different crash or lost reply each time.
test "whatever fails, a removal and its repairs are saved together, and once" {
  set_time_limit(5m)
  with_server(() => {
    open_year()
    (ann, bo) = married_couple()
    tim = ann.list(kid("Tim"))
    _ = (ann.choose(ppo, [tim]), ann.designate([share(tim, "100")]))
    _ = bo.choose(ppo, [bo.list(kid("Tim"))])

    reply = simulate(() => ann.remove(tim))
    scenarios.wait(31s)  // If its connection was reset, the removal may run on for up to 30 s.
    is_listed = ann.statement().int_at("family.size") == 2
    expect not (is_listed and reply.end is :status(200))
    expect bo.coverage().ends_with("Tim") != is_listed
    expect ann.remove(tim).status() == if is_listed { 200 } else { 404 }

    expect ann.coverage() == "employee_only 100.00"
    expect bo.coverage() == "employee_and_children 200.00 Tim"
    expect ann.beneficiaries() == "the estate of Ann 100.00, to confirm"
    expect conflict_list().is_empty()
    expect bo.history().body.count(`"repair"`) == 1
  })
}

test "a removal that races with naming that person leaves them no share" {
  with_server(() => {
    open_year()
    ann = hire("Ann")
    (tim, zoe) = (ann.list(kid("Tim")), ann.list(kid("Zoe")))
    _ = ann.designate([share(zoe, "100")])
    (named, removed) = simulate(
      only: [],
      () => tasks.all(
        () => ann.designate([share(tim, "50"), share(zoe, "50")]).status(),
        () => admin().delete("{ann.form()}/family/{tim}").status(),
      ),
    )

    expect removed == 200
    expect (named, ann.beneficiaries()) is (200, "Zoe 100.00, to confirm") | (404, "Zoe 100.00")
  })
}

fn with_open_year(scene: fn()) {
  with_server(() => {
    open_year(starts_on: "2027-01-01")  // It has begun, so that employees can report events.
    scene()
  })
}

fn set_up_employee(name: Str) -> Customer {
  employee = hire(name)
  ssn = "219-09-{name.bytes.sum(byte => Int(byte)).zero_pad(4)}"
  (older, younger) = (employee.list(kid("{name} A", ssn: ssn)), employee.list(kid("{name} B")))
  _ = (employee.choose(ppo, [older, younger]), employee.choose(dental))
  _ = employee.correct(older, json.object().put("ssn", ssn.replace("219", "220")).finish())
  _ = employee.designate([share(older, "100")])
  _ = employee.client.post("{employee.form()}/life/{life}/beneficiaries", share(younger, "40"))
  _ = employee.confirm(employee.statement().int_at("revision"))
  _ = employee.designate([share(older, "100")])

  baby = json.object()
    .put("name", "{name} D")
    .put("birth_date", "2027-01-01")
    .put("relationship", "child")
  _ = employee.client.post(
    "{employee.form()}/family",
    baby.put("health_plans", [ppo, dental]).finish(),
  )

  // Without a spouse here, the access test adds one, and is then refused when it tries that again.
  _ = employee.list(adult("{name} E", "1980-01-01", ssn.replace("219", "221")), "spouse")

  _ = employee.statement_on("2027-08-01")
  adopted = scene.newcomer(kid("{name} F", ssn: ssn.replace("219", "222")), "child")
  _ = employee.report("new_child", "2027-03-01", adopted)
  _ = employee.report("death", "2027-03-01", scene.member(employee.list(kid("{name} G"), "other")))

  spare = json.object().put("name", "Spare").put("payout", 1).put("monthly_price", 1).finish()
  _ = admin()
    .delete("/years/2027/life-plans/{admin().post("/years/2027/life-plans", spare).int_at("id")}")

  _ = hire("{name} C").list(kid("{name} B"))
  conflict = admin().get("/years/2027/conflicts?status=open").int_at("items.0.id")
  _ = resolve(conflict, employee.id)
  Customer {
    people: [employee.client],
    staff: [admin()],
    staff_only: [
      "/accounts/*", "/employees/*", "/staff", "/years/:year/conflicts/*",
      "/years/:year/health-plans/*", "/years/:year/life-plans/*", "/years/:year/unconfirmed",
      "/years/:year/events", "/years/:year/forms/:employee_id/events/:id", "/years/:year/window",
      "POST /years",
    ],
  }
}

// This finds each route by itself, and fails if one employee can see or change another's data.
test "each route keeps employees apart" {
  set_time_limit(15m)
  access_test.run(with_open_year, set_up_employee, [
    :shared("GET /years"),
    :shared("GET /years/:year"),
  ])
}

test "no generated request panics or gets a 500" (seed: request_search.Seed) {
  set_time_limit(10m)
  request_search.run(with_open_year, seed, set_up_employee, requests: 200)
}

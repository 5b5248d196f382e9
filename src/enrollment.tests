import json
import server/db
import server/scenarios { move_clock }
import server/test_db
import ./scene {
  admin, adult, dental, hire, hmo, in_plan_year, kid, life, open_in_january, open_year, ppo,
  refusal, share, with_server,
}

with scenarios

test "an employee lists, corrects and removes family" {
  with_server(() => {
    open_year()
    ann = hire("Ann")
    expect ann.statement().json_at("family") == "[]"

    tim = ann.list(kid("Tim", ssn: "219-09-9999"))
    expect ann.correct(tim, `{"name":"Timothy"}`).status() == 200
    expect ann.statement().json_at("family.0")
      == `{"member_id":1,"name":"Timothy","relationship":"child","birth_date":"2015-04-02","ssn_last_four":"9999"}`

    expect ann.remove(tim).json_at("statement.family") == "[]"
    expect ann.list(kid("Zoe")) != tim
    expect ann.remove(tim).status() == 404
  })
}

test "a form has each person once, and one spouse or partner" {
  with_server(() => {
    open_year()
    ann = hire("Ann")
    (_, zoe) = (ann.list(kid("Tim")), ann.list(kid("Zoe")))
    _ = ann.list(adult("Bo", "1984-01-01"), "spouse")
    expect ann.try_to_list(kid("TIM"), "other").text_at("code") == "already_listed"
    expect ann.try_to_list(ann.entry, "other").text_at("code") == "already_listed"
    expect ann.correct(zoe, `{"name":"tim"}`).text_at("code") == "already_listed"
    expect ann.try_to_list(adult("Cy"), "domestic_partner").text_at("code") == "second_partner"
    expect ann.correct(zoe, `{"relationship":"spouse"}`).text_at("code") == "second_partner"
  })
}

test "only its employee and staff reach a form, and only staff once the window has closed" {
  with_server(() => {
    open_year()
    (ann, bo) = (hire("Ann"), hire("Bo"))
    tim = ann.list(kid("Tim"))
    expect bo.client.get("{ann.form()}/statement").status() == 404
    expect bo.client.delete("{ann.form()}/family/{tim}").status() == 404
    zoe = `{"name":"Zoe","birth_date":"2015-04-02","relationship":"child"}`
    expect bo.client.post("{ann.form()}/family", zoe).status() == 404
    partner = zoe.replace("child", "domestic_partner")
    expect bo.client.post("{ann.form()}/family", partner).status() == 404
    expect bo.client.patch("{ann.form()}/family/{tim}", partner).status() == 404
    expect admin().get("/years/2027/forms/1/statement").status() == 404

    move_clock(24h * 31)
    expect ann.remove(tim).text_at("code") == "window_closed"
    expect ann.statement().int_at("family.size") == 1
    expect admin().delete("{ann.form()}/family/{tim}").status() == 200
  })
}

// The access test in main.tests can't try a partner, since its forms have a spouse already.
test "a coworker can't add a partner or anyone else to my form, or correct an entry into one" {
  relationship = each(Relationship.all).name
  with_server(() => {
    open_year()
    (ann, bo) = (hire("Ann"), hire("Bo"))
    tim = ann.list(kid("Tim"))
    (statement, history) = (ann.statement().body, ann.history().body)

    intruder = scene.Employee { ..copy ann, client: bo.client }
    expect intruder.try_to_list(adult("Cy", "1980-01-01"), relationship).status() == 404
    expect intruder.correct(tim, json.object().put("relationship", relationship).finish()).status()
      == 404
    expect ann.statement().body == statement
    expect ann.history().body == history
  })
}

test "the level and the price follow the family" {
  with_server(() => {
    open_year()
    ann = hire("Ann")
    (bo, tim) = (ann.list(adult("Bo", "1984-01-01"), "spouse"), ann.list(kid("Tim")))
    _ = ann.choose(ppo)
    expect ann.coverage() == "employee_only 100.00"
    _ = ann.choose(ppo, [bo, tim])
    expect ann.coverage() == "family 400.00 Bo Tim"
    _ = ann.remove(tim)
    expect ann.coverage() == "employee_and_spouse 300.00 Bo"

    baby = `{"name":"Zoe","birth_date":"2027-02-28","relationship":"child","health_plans":[1]}`
    expect ann.client.post("{ann.form()}/family", baby).status() == 201
    expect ann.coverage() == "family 400.00 Bo Zoe"
    _ = ann.correct(bo, `{"relationship":"other"}`)
    expect ann.coverage() == "employee_and_children 200.00 Zoe"
  })
}

test "a plan replaces another of its kind, and can't be taken back while it's chosen" {
  with_server(() => {
    open_year()
    ann = hire("Ann")
    tim = ann.list(kid("Tim"))
    for plan_id in [ppo, dental, hmo] { _ = ann.choose(plan_id, [tim]) }
    expect ann.statement().json_at("declined") == `["PPO","Life"]`
    expect ann.statement().json_at("monthly_total") == "120.00"
    expect admin().delete("/years/2027/health-plans/{hmo}").status() == 409

    expect ann.drop(hmo).json_at("statement.monthly_total") == "20.00"
    expect admin().delete("/years/2027/health-plans/{hmo}").status() == 204
    expect ann.choose(hmo).status() == 404 and ann.choose(ppo, [99]).status() == 404
  })
}

test "the monthly total has every health and life plan, and each beneficiary has their own payout" {
  with_server(() => {
    open_year()
    ann = hire("Ann")
    (bo, tim) = (ann.list(adult("Bo"), "spouse"), ann.list(kid("Tim")))
    _ = (ann.choose(ppo, [bo, tim]), ann.choose(dental, [tim]))
    _ = ann.designate([share(tim, "33.33"), share(bo, "66.67")])
    expect ann.statement().json_at("monthly_total") == "427.50"
    expect ann.statement().json_at("life.0.beneficiaries.0")
      == `{"payee":{"member":2},"name":"Tim","percent":33.33,"payout":33330.00}`
    expect ann.remove(bo).json_at("statement.monthly_total") == "227.50"
  })
}

test "the employer's rules say who can be covered, and a refusal changes nothing" {
  covers_partners = each(true, false)
  with_server(() => {
    open_year(json.object().put("covers_domestic_partners", covers_partners).finish())
    ann = hire("Ann")
    (younger, older) = (ann.list(kid("Tim", "2001-07-02")), ann.list(kid("Zoe", "2001-07-01")))
    (partner, niece) = (ann.list(adult("Bo"), "domestic_partner"), ann.list(kid("Mia"), "other"))
    expect ann.choose(ppo, [partner]).status() == if covers_partners { 200 } else { 409 }
    expect ann.choose(ppo, [younger]).status() == 200

    before = ann.statement().body
    expect ann.choose(hmo, [older]).text_at("code") == "not_eligible"
    expect ann.choose(hmo, [niece]).text_at("code") == "not_eligible"
    baby = `{"name":"Al","birth_date":"2027-02-28","relationship":"child","health_plans":[3]}`
    expect ann.client.post("{ann.form()}/family", baby).text_at("code") == "not_enrolled"
    listed = baby.replace("Al", "Tim").replace("2027-02-28", "2001-07-02")
    expect ann.client.post("{ann.form()}/family", listed).text_at("code") == "not_enrolled"
    expect ann.statement().body == before
  })
}

test "mending a mistyped birth date doesn't give back the cover that it took away" {
  in_plan_year(() => {
    open_in_january()
    ann = hire("Ann")
    tim = ann.list(kid("Tim", "2015-04-02"))
    expect ann.choose(ppo, [tim]).json_at("statement.year_total") == "2400.00"
    for patch in [`{"birth_date":"1915-04-02"}`, `{"birth_date":"2015-04-02"}`] {
      expect ann.by_staff().correct(tim, patch).status() == 200
      expect ann.year_total() == "1200.00"
    }
  })
}

test "removing a beneficiary moves the shares, which are flagged until they're confirmed" {
  with_server(() => {
    open_year()
    ann = hire("Ann")
    (bo, tim, zoe) = (ann.list(adult("Bo"), "spouse"), ann.list(kid("Tim")), ann.list(kid("Zoe")))
    _ = ann.designate([share(bo, "50"), share(tim, "30"), share(zoe, "20")])
    _ = ann.remove(ann.list(kid("Al")))
    expect ann.beneficiaries() == "Bo 50.00, Tim 30.00, Zoe 20.00"

    seen = ann.remove(bo)
    expect seen.json_at("statement.life.0.beneficiaries.0.payout") == "60000.00"
    expect seen.json_at("statement.monthly_total") == "7.50"
    expect ann.beneficiaries() == "Tim 60.00, Zoe 40.00, to confirm"

    _ = admin().delete("{ann.form()}/family/{tim}")
    expect ann.confirm(seen.int_at("statement.revision")).text_at("code") == "stale_revision"
    expect ann.beneficiaries() == "Zoe 100.00, to confirm"
    _ = ann.confirm(ann.statement().int_at("revision"))
    expect ann.beneficiaries() == "Zoe 100.00"

    _ = ann.remove(zoe)
    expect ann.beneficiaries() == "the estate of Ann 100.00, to confirm"
  })
}

test "shares go to listed people and total 100, and a new beneficiary shrinks the others" {
  with_server(() => {
    open_year(`{"redistribution":"equal"}`)
    ann = hire("Ann")
    (bo, tim, zoe) = (ann.list(kid("Bo"), "other"), ann.list(kid("Tim")), ann.list(kid("Zoe")))
    expect ann.designate([share(bo, "60"), share(tim, "39.99")]).text_at("code") == "shares_not_100"
    expect ann.designate([share(bo, "110"), share(tim, "-10")]).status() == 400
    expect ann.designate([share(bo, "66.667"), share(tim, "33.333")]).status() == 400
    expect ann.designate([share(99, "100")]).status() == 404

    _ = ann.designate([share(bo, "75"), share(tim, "25")])
    _ = ann.client.post("{ann.form()}/life/{life}/beneficiaries", share(zoe, "20"))
    expect ann.beneficiaries() == "Bo 60.00, Tim 20.00, Zoe 20.00, to confirm"
    _ = ann.remove(zoe)
    expect ann.beneficiaries() == "Bo 70.00, Tim 30.00, to confirm"
    _ = ann.designate([share(tim, "90"), `{"payee":"estate","percent":10}`])
    expect ann.beneficiaries() == "Tim 90.00, the estate of Ann 10.00"
    expect ann.client.delete("{ann.form()}/life/{life}").json_at("statement.life") == "[]"
  })
}

test "only the employee decides on beneficiaries, even after the window has closed" {
  with_server(() => {
    open_year()
    (ann, bo) = (hire("Ann"), hire("Bo"))
    (tim, zoe) = (ann.list(kid("Tim")), ann.list(kid("Zoe")))
    _ = ann.designate([share(tim, "100")])
    move_clock(24h * 31)
    expect bo.designate([`{"payee":"estate","percent":100}`]).text_at("code") == "window_closed"
    expect ann.client.delete("{ann.form()}/life/{life}").text_at("code") == "window_closed"

    _ = admin().patch("{ann.form()}/family/{tim}", `{"name":"Sam"}`)
    expect ann.beneficiaries() == "Sam 100.00, to confirm"
    revision = json.object().put("revision", ann.statement().int_at("revision")).finish()
    expect admin().post("{ann.form()}/life/{life}/confirm", revision).status() == 403
    expect admin().put("{ann.form()}/life/{life}", `{"beneficiaries":[]}`).status() == 403
    _ = ann.designate([share(zoe, "100")])
    expect ann.beneficiaries() == "Zoe 100.00"
  })
}

test "a flag outlasts corrections, a change of health plan, and confirming another plan" {
  with_server(() => {
    open_year()
    extra = admin()
      .post("/years/2027/life-plans", `{"name":"Extra","payout":1,"monthly_price":1}`)
      .int_at("id")
    ann = hire("Ann")
    (tim, zoe) = (ann.list(kid("Tim")), ann.list(kid("Zoe")))
    _ = ann.designate([share(tim, "50"), share(zoe, "50")])
    _ = ann.client.put("{ann.form()}/life/{extra}", `{"beneficiaries":[` + share(tim, "100") + `]}`)
    seen = json.object().put("revision", ann.remove(tim).int_at("statement.revision")).finish()
    replies = [
      ann.client.post("{ann.form()}/life/{extra}/confirm", seen),
      ann.correct(zoe, `{"name":"Zoey"}`),
      ann.choose(ppo, [zoe]),
      admin().delete("{ann.form()}/health/{ppo}"),
      admin().patch("/employees/{ann.id}", `{"name":"Anne"}`),
    ]

    expect replies.all(reply => reply.status() == 200)
    expect ann.beneficiaries() == "Zoey 100.00, to confirm"
    expect ann.statement().json_at("life.1.needs_confirmation") == "false"
  })
}

test "the database itself refuses shares that don't total 100" {
  with_server(() => {
    open_year()
    ann = hire("Ann")
    _ = ann.designate([share(ann.list(kid("Tim")), "100")])
    with db.Pool = db.new_pool(), db.Db = test_db.of_scene() {
      expect db.execute("update share set percent = 99") fails error.Error { .. }
      expect db.execute("delete from member") fails error.Error { .. }
      expect db.execute("update share set percent = 100") == 1
    }
  })
}

test "a statement is for a day of the year, and has a charge for each month" {
  with_server(() => {
    open_year()
    ann = hire("Ann")
    expect ann.choose(ppo).text_at("statement.on") == "2027-07-01"

    statement = ann.statement_on("2028-06-30")
    expect statement.text_at("on") == "2028-06-30" and statement.int_at("charges.size") == 12
    expect statement.json_at("charges.11") == `{"on":"2028-06-01","amount":100.00}`
    expect statement.json_at("year_total") == "1200.00"
    for date in ["2027-06-30", "2028-07-01", "soon", ""] {
      expect ann.statement_on(date).status() == 400
    }

    for shown in ["2027-12-26", "2028-06-30"] {
      scenarios.move_clock(24h * 300)
      expect ann.statement().text_at("on") == shown
    }
  })
}

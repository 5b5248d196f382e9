import json
import server/scenarios { move_clock }
import ./scene { admin, dental, hire, hmo, kid, open_year, ppo, with_server }

with scenarios

test "an employee lists, corrects and removes family" {
  with_server(() => {
    open_year()
    ann = hire("Ann")
    expect ann.statement().json_at("family") == "[]"

    tim = ann.list(kid("Tim", ssn: "219-09-9999"))
    expect ann.correct(tim, `{"name":"Timothy"}`).status() == 200
    expect ann.statement().json_at("family.0")
      == `{"member_id":1,"name":"Timothy","relationship":"child","birth_date":"2015-04-02","ssn_last_four":"9999"}`

    expect ann.remove(tim).json_at("statement.family") == "[]"
    expect ann.list(kid("Zoe")) != tim
    expect ann.remove(tim).status() == 404
  })
}

test "a form has each person once, and one spouse or partner" {
  with_server(() => {
    open_year()
    ann = hire("Ann")
    (_, zoe) = (ann.list(kid("Tim")), ann.list(kid("Zoe")))
    _ = ann.list(kid("Bo", "1984-01-01"), "spouse")
    expect ann.try_to_list(kid("TIM"), "other").text_at("code") == "already_listed"
    expect ann.try_to_list(ann.entry, "other").text_at("code") == "already_listed"
    expect ann.correct(zoe, `{"name":"tim"}`).text_at("code") == "already_listed"
    expect ann.try_to_list(kid("Cy"), "domestic_partner").text_at("code") == "second_partner"
    expect ann.correct(zoe, `{"relationship":"spouse"}`).text_at("code") == "second_partner"
  })
}

test "only its employee and staff reach a form, and only staff once the window has closed" {
  with_server(() => {
    open_year()
    (ann, bo) = (hire("Ann"), hire("Bo"))
    tim = ann.list(kid("Tim"))
    expect bo.client.get("{ann.form()}/statement").status() == 404
    expect bo.client.delete("{ann.form()}/family/{tim}").status() == 404
    expect admin().get("/years/2027/forms/1/statement").status() == 404

    move_clock(24h * 31)
    expect ann.remove(tim).text_at("code") == "window_closed"
    expect ann.statement().int_at("family.size") == 1
    expect admin().delete("{ann.form()}/family/{tim}").status() == 200
  })
}

test "the level and the price follow the family" {
  with_server(() => {
    open_year()
    ann = hire("Ann")
    (bo, tim) = (ann.list(kid("Bo", "1984-01-01"), "spouse"), ann.list(kid("Tim")))
    _ = ann.choose(ppo)
    expect ann.coverage() == "employee_only 100.00"
    _ = ann.choose(ppo, [bo, tim])
    expect ann.coverage() == "family 400.00 Bo Tim"
    _ = ann.remove(tim)
    expect ann.coverage() == "employee_and_spouse 300.00 Bo"

    baby = `{"name":"Zoe","birth_date":"2027-02-28","relationship":"child","health_plans":[1]}`
    expect ann.client.post("{ann.form()}/family", baby).status() == 201
    expect ann.coverage() == "family 400.00 Bo Zoe"
    _ = ann.correct(bo, `{"relationship":"other"}`)
    expect ann.coverage() == "employee_and_children 200.00 Zoe"
  })
}

test "a plan replaces another of its kind, and can't be taken back while it's chosen" {
  with_server(() => {
    open_year()
    ann = hire("Ann")
    tim = ann.list(kid("Tim"))
    for plan_id in [ppo, dental, hmo] { _ = ann.choose(plan_id, [tim]) }
    expect ann.statement().json_at("declined") == `["PPO"]`
    expect ann.statement().json_at("monthly_total") == "120.00"
    expect admin().delete("/years/2027/health-plans/{hmo}").status() == 409

    expect ann.drop(hmo).json_at("statement.monthly_total") == "20.00"
    expect admin().delete("/years/2027/health-plans/{hmo}").status() == 204
    expect ann.choose(hmo).status() == 404 and ann.choose(ppo, [99]).status() == 404
  })
}

test "the employer's rules say who can be covered, and a refusal changes nothing" {
  covers_partners = each(true, false)
  with_server(() => {
    open_year(json.object().put("covers_domestic_partners", covers_partners).finish())
    ann = hire("Ann")
    (younger, older) = (ann.list(kid("Tim", "2001-07-02")), ann.list(kid("Zoe", "2001-07-01")))
    (partner, mother) = (ann.list(kid("Bo"), "domestic_partner"), ann.list(kid("Ma"), "other"))
    expect ann.choose(ppo, [partner]).status() == if covers_partners { 200 } else { 409 }
    expect ann.choose(ppo, [younger]).status() == 200

    before = ann.statement().body
    expect ann.choose(hmo, [older]).text_at("code") == "not_eligible"
    expect ann.choose(hmo, [mother]).text_at("code") == "not_eligible"
    baby = `{"name":"Al","birth_date":"2027-02-28","relationship":"child","health_plans":[3]}`
    expect ann.client.post("{ann.form()}/family", baby).text_at("code") == "not_enrolled"
    expect ann.statement().body == before
  })
}

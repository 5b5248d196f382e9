import server/scenarios
import ./scene { admin, hire, hmo, life, march, open_year, refusal, with_server }

with scenarios

test "an employee reads what staff offer, and can't change it" {
  with_server(() => {
    open_year(`{"redistribution":"equal"}`)
    ann = hire("Ann").client
    offered = ann.get("/years/2027")
    expect offered.int_at("terms.rules.child_age_limit") == 26
    expect offered.text_at("terms.rules.redistribution") == "equal"
    expect offered.json_at("health_plans.0.monthly_prices.family") == "400.00"
    expect offered.json_at("life_plans.0.monthly_price") == "7.50"
    expect ann.get("/years").int_at("items.0.year") == 2027
    expect ann.get("/years/2028").status() == 404
    expect ann.put("/years/2027/window", march).status() == 403
    expect ann.delete("/years/2027/health-plans/{hmo}").status() == 403
  })
}

test "a repeated year or plan, a negative price and an empty window are refused" {
  with_server(() => {
    open_year()
    year = `{"year":2027,"starts_on":"2027-01-01","window":` + march + `}`
    expect admin().post("/years", year).text_at("code") == "year_exists"
    expect scene.add_health_plan("Life", "vision", 5).text_at("code") == "name_taken"
    expect scene.add_health_plan("Vision", "vision", -5).status() == 400
    expect admin().put("/years/2027/window", march.replace("04-01", "03-01")).status() == 400
  })
}

test "staff move the window, and take back a plan" {
  with_server(() => {
    open_year()
    expect admin().delete("/years/2027/health-plans/{hmo}").status() == 204
    expect admin().delete("/years/2027/life-plans/{life}").status() == 204
    offered = admin().put("/years/2027/window", march.replace("04-01", "05-01"))
    expect offered.text_at("terms.window.closes_at").starts_with("2027-05-01")
    expect offered.int_at("health_plans.size") == 2 and offered.int_at("life_plans.size") == 0
    expect admin().put("/years/2028/window", march).status() == 404
  })
}

test "a year has at most 50 plans, health and life together, and taking one back makes room" {
  with_server(() => {
    open_year()
    for n in 4..50 { expect scene.add_life_plan("Life {n}").status() == 201 }
    expect refusal(scene.add_life_plan("One more")) == "409 too_many_plans"
    expect refusal(scene.add_health_plan("One more", "vision", 5)) == "409 too_many_plans"

    expect admin().delete("/years/2027/life-plans/{life}").status() == 204
    expect scene.add_health_plan("One more", "vision", 5).status() == 201
  })
}

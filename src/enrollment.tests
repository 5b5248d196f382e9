import server/scenarios { move_clock }
import ./scene { admin, hire, kid, open_year, with_server }

with scenarios

test "an employee lists, corrects and removes family" {
  with_server(() => {
    open_year()
    ann = hire("Ann")
    expect ann.statement().json_at("family") == "[]"

    tim = ann.list(kid("Tim", ssn: "219-09-9999"))
    expect ann.correct(tim, `{"name":"Timothy"}`).status() == 200
    expect ann.statement().json_at("family.0")
      == `{"member_id":1,"name":"Timothy","relationship":"child","birth_date":"2015-04-02","ssn_last_four":"9999"}`

    expect ann.remove(tim).json_at("statement.family") == "[]"
    expect ann.list(kid("Zoe")) != tim
    expect ann.remove(tim).status() == 404
  })
}

test "a form has each person once, and one spouse or partner" {
  with_server(() => {
    open_year()
    ann = hire("Ann")
    (_, zoe) = (ann.list(kid("Tim")), ann.list(kid("Zoe")))
    _ = ann.list(kid("Bo", "1984-01-01"), "spouse")
    expect ann.try_to_list(kid("TIM"), "other").text_at("code") == "already_listed"
    expect ann.try_to_list(ann.entry, "other").text_at("code") == "already_listed"
    expect ann.correct(zoe, `{"name":"tim"}`).text_at("code") == "already_listed"
    expect ann.try_to_list(kid("Cy"), "domestic_partner").text_at("code") == "second_partner"
    expect ann.correct(zoe, `{"relationship":"spouse"}`).text_at("code") == "second_partner"
  })
}

test "only its employee and staff reach a form, and only staff once the window has closed" {
  with_server(() => {
    open_year()
    (ann, bo) = (hire("Ann"), hire("Bo"))
    tim = ann.list(kid("Tim"))
    expect bo.client.get("{ann.form()}/statement").status() == 404
    expect bo.client.delete("{ann.form()}/family/{tim}").status() == 404
    expect admin().get("/years/2027/forms/1/statement").status() == 404

    move_clock(24h * 31)
    expect ann.remove(tim).text_at("code") == "window_closed"
    expect ann.statement().int_at("family.size") == 1
    expect admin().delete("{ann.form()}/family/{tim}").status() == 200
  })
}

import server/db
import server/scenarios { move_clock }
import server/test_db
import ./scene {
  admin, adult, hire, hmo, kid, married_couple, messages, open_year, ppo, share, spouse,
  with_server,
}

with scenarios

test "a preview shows what a removal would do, and the removal does just that" {
  with_server(() => {
    open_year()
    ann = hire("Ann")
    (bo, tim) = (ann.list(adult("Bo"), "spouse"), ann.list(kid("Tim")))
    _ = ann.choose(ppo, [bo, tim])
    _ = ann.designate([share(bo, "70"), share(tim, "30")])

    before = ann.statement().body
    preview = ann.client.get("{ann.form()}/family/{bo}/removal")
    expect messages(preview) == [
      "Bo was removed.",
      "Bo was taken off PPO.",
      "PPO changed from family, at $400.00 a month, to employee and children, at $200.00 a month.",
      "Life now pays 100.00% to Tim. Please confirm that, or change it.",
    ]

    expect ann.statement().body == before
    expect ann.remove(bo).body == preview.body
    expect messages(ann.choose(hmo, [tim])) == [
      "PPO was dropped, for you and everyone on it.",
      "You're enrolled in HMO as employee and children, at $100.00 a month.",
      "You cover Tim under HMO.",
    ]
  })
}

test "the history has each change once, with the repairs that coworkers and staff caused" {
  with_server(() => {
    open_year()
    (ann, bo) = married_couple()
    _ = ann.choose(ppo, [spouse])
    expect messages(ann.choose(ppo, [spouse])).is_empty()
    expect not bo.choose(ppo).contains("300.00")
    _ = admin().delete("{ann.form()}/health/{ppo}")

    history = ann.history()
    causes = List.filled_by(history.int_at("items.size"), i => history.text_at("items.{i}.cause"))
    expect causes == ["staff", "repair", "employee", "employee"]
    expect messages(history, "items.1.consequences") == [
      "Bo matches someone who has PPO already, so you don't cover them. Tell the benefits staff if that's a mistake.",
      "PPO changed from employee and spouse, at $300.00 a month, to employee only, at $100.00 a month.",
    ]

    expect bo.client.get("{ann.form()}/history").status() == 404
  })
}

test "a parent whose child is taken for someone else isn't told that the child is insured" {
  with_server(() => {
    open_year()
    (ann, bo) = (hire("Ann"), hire("Bo"))
    _ = ann.choose(ppo, [ann.list(kid("Zoe", "2010-01-01", "219-09-9999"))])
    expect messages(bo.choose(ppo, [bo.list(kid("Tim", ssn: "219-09-9999"))]))[1]
      == "Tim matches someone who has PPO already, so you don't cover them. Tell the benefits staff if that's a mistake."
  })
}

fn leave_one_edit(employee_id: Int, year: Int = 2027) {
  with db.Pool = db.new_pool(), db.Db = test_db.of_scene() {
    _ = db.execute("""
      insert into history (year, employee_id, at, cause, consequences)
      select {year}, {employee_id}, now(), 'employee', '[]' from generate_series(2, {max_daily_edits}::int)
      """)
  }
}

test "an employee's own edits have a daily quota, which doesn't stop staff" {
  with_server(() => {
    open_year()
    ann = hire("Ann")
    leave_one_edit(ann.id)
    expect ann.choose(ppo).status() == 200
    expect ann.drop(ppo).text_at("code") == "too_many_edits"
    expect admin().delete("{ann.form()}/health/{ppo}").status() == 200
    move_clock(25h)
    expect ann.choose(ppo).status() == 200
  })
}

test "a late number counts toward that quota, and sending it again doesn't" {
  with_server(() => {
    open_year()
    ann = hire("Ann")
    (tim, zoe) = (ann.list(kid("Tim")), ann.list(kid("Zoe")))
    move_clock(24h * 31)
    leave_one_edit(ann.id)
    for _ in 0..2 {
      expect ann.correct(tim, `{"ssn":"219-09-3333"}`).status() == 200
    }

    expect ann.correct(tim, `{"ssn":"219-09-4444"}`).text_at("code") == "window_closed"
    expect ann.correct(zoe, `{"ssn":"219-09-4444"}`).text_at("code") == "too_many_edits"
  })
}

test "a later form's quota doesn't stop a death from reaching it" {
  with_server(() => {
    open_year(starts_on: "2026-07-01")
    _ = scene.open_another_year(2028, "2027-07-01")
    ann = hire("Ann")
    (next, tim) = (ann.in_year(2028), ann.list(kid("Tim")))
    leave_one_edit(ann.id, 2028)
    expect next.remove(next.list(kid("Tim"))).text_at("code") == "too_many_edits"
    expect ann.report("death", "2027-03-01", scene.member(tim)).status() == 201
    expect next.statement().json_at("family") == "[]"
  })
}

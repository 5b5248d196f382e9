import tasks
import server/scenarios
import ./scene {
  Employee, admin, adult, alone_on_ppo, close_window, conflict_list, dental, event_id, events, hire,
  in_plan_year, kid, member, messages, newcomer, open_year, ppo, refusal, resolve, share,
  tangle_children, with_server,
}

with scenarios

fn charges(employee: Employee) -> List<Text> {
  statement = employee.statement()
  List.filled_by(statement.int_at("charges.size"), i => statement.json_at("charges.{i}.amount"))
}

fn months(count: Size, take amount: Text) -> List<Text> { List.filled(count, amount) }

fn spouse_named(name: Str, ssn: Str? = none) -> Text { newcomer(adult(name, ssn: ssn), "spouse") }

test "a new child is covered from their date, and charged for from the next first of a month" {
  in_plan_year(() => {
    ann = alone_on_ppo("Ann")
    close_window()
    reply = ann.report("new_child", "2026-12-20", newcomer(kid("Mia", "2026-12-20"), "child"))
    expect reply.status() == 201 and reply.text_at("statement.on") == "2027-01-07"
    expect reply.text_at("statement.family.0.from") == "2026-12-20"
    expect messages(reply) == [
      "Mia was listed.",
      "Mia counts from 2026-12-20, because of a new child.",
      "You cover Mia under PPO. That applies from 2026-12-20 through 2027-06-30.",
      "PPO changed from employee only, at $100.00 a month, to employee and children, at $200.00 a month. That applies from 2026-12-20 through 2027-06-30.",
    ]

    expect ann.coverage(on: "2026-12-19") == "employee_only 100.00"
    expect ann.statement_on("2026-12-19").json_at("health.0.covered_elsewhere") == "[]"
    expect ann.coverage(on: "2026-12-20") == "employee_and_children 200.00 Mia"
    expect charges(ann) == months(6, "100.00") + months(6, "200.00")
    expect ann.year_total() == "1800.00"
    expect ann.statement_on("2027-07-01").status() == 400

    expect events().json_at("items")
      == `[{"id":1,"employee_id":2,"kind":"new_child","date":"2026-12-20","member_id":1}]`
    expect ann.client.get("/years/2027/events").status() == 403
    expect admin().get("/years/2028/events").status() == 404
  })
}

test "an employee has 30 days to report a marriage, and staff have the whole year" {
  in_plan_year(() => {
    (ann, bo) = (alone_on_ppo("Ann"), hire("Bo"))
    close_window()
    (staff, dan) = (ann.by_staff(), spouse_named("Dan"))
    for date in ["2026-12-07", "2027-01-08"] {
      expect refusal(ann.report("marriage", date, dan)) == "409 window_closed"
    }

    for date in ["2026-06-30", "2027-07-01"] {
      expect staff.report("marriage", date, dan).status() == 400
    }

    intruder = Employee { ..copy ann, client: bo.client }
    expect intruder.report("marriage", "2026-12-08", dan).status() == 404
    for kind in ["hire", "leave"] {
      expect ann.report(kind, "2027-01-07").status() == 403
      expect intruder.report(kind, "2027-01-07").status() == 404
    }

    accepted = [
      (ann, "2026-12-08"),
      (ann, "2027-01-07"),
      (staff, "2026-12-07"),
      (staff, "2027-01-08"),
    ]
    for (caller, date) in accepted {
      reply = caller.report("marriage", date, dan)
      expect reply.status() == 201
      expect staff.remove(reply.int_at("statement.family.0.member_id")).status() == 200
      expect events().json_at("items") == "[]"
    }
  })
}

test "a newcomer has to fit the event, and is refused as any new member would be" {
  in_plan_year(() => {
    ann = alone_on_ppo("Ann")
    _ = ann.list(adult("Dan"), "spouse")
    close_window()
    (mia, date) = (kid("Mia", "2026-12-20"), "2026-12-20")
    bad = [
      ann.report("new_child", "2026-12-19", newcomer(mia, "child")),
      ann.report("new_child", date, newcomer(mia, "spouse")),
      ann.report("new_child", date, newcomer(mia, "other", [])),
      ann.report("marriage", date, newcomer(mia, "child")),
      ann.report("new_child", date),
      ann.report("new_child", date, newcomer(mia, "child") + member(1)),
      ann.report("adoption", date, newcomer(mia, "child")),
    ]

    expect bad.all(reply => reply.status() == 400)
    refused = [
      ann.report("new_child", date, newcomer(mia, "child", [dental])),
      ann.report("new_child", date, newcomer(kid("Al", "2000-07-01"), "child")),
      ann.report("marriage", date, spouse_named("Dan")),
      ann.report("marriage", date, newcomer(adult("Eli"), "domestic_partner", [])),
    ]

    expect refused.map(reply => refusal(reply))
      == ["409 not_enrolled", "409 not_eligible", "409 already_listed", "409 second_partner"]

    // He's 26 by the event's date, but wasn't when the year started.
    expect ann.report("new_child", date, newcomer(kid("Al", "2000-07-02"), "child")).status() == 201
  })
}

test "a marriage can't be to an `other`, and twins whose names match both need numbers" {
  in_plan_year(() => {
    (ann, date) = (alone_on_ppo("Ann"), "2026-12-20")
    _ = ann.list(adult("Dan"), "other")
    close_window()
    expect refusal(ann.report("marriage", date, spouse_named("Dan"))) == "409 already_listed"

    (first, twin) = (kid("Nguyễn An", date), kid("Nguyễn Ân", date, "219-09-2222"))
    expect ann.report("new_child", date, newcomer(first, "child")).status() == 201
    expect refusal(ann.report("new_child", date, newcomer(twin, "child"))) == "409 already_listed"
    expect ann.correct(2, `{"ssn":"219-09-1111"}`).status() == 200
    expect ann.report("new_child", date, newcomer(twin, "child")).status() == 201
  })
}

test "a divorce ends cover after its date, and flags the shares without moving them" {
  in_plan_year(() => {
    ann = hire("Ann")
    dan = ann.list(adult("Dan"), "spouse")
    _ = (ann.choose(ppo, [dan]), ann.designate([share(dan, "100")]))
    close_window()
    staff = ann.by_staff()
    expect staff.report("divorce", "2026-09-01", member(dan)).text_at("statement.family.0.until")
      == "2026-09-01"
    expect ann.coverage(on: "2026-09-01") == "employee_and_spouse 300.00 Dan"
    expect ann.coverage(on: "2026-09-02") == "employee_only 100.00"
    expect ann.beneficiaries() == "Dan 100.00, to confirm"
    expect refusal(staff.report("divorce", "2026-09-01", member(dan))) == "409 bad_event"

    expect refusal(staff.report("marriage", "2026-09-01", spouse_named("Eli")))
      == "409 second_partner"
    expect staff.report("marriage", "2026-11-15", spouse_named("Eli")).status() == 201
    expect charges(ann) == months(3, "307.50") + months(2, "107.50") + months(7, "307.50")
    expect ann.year_total() == "3290.00"
    expect refusal(staff.take_back(event_id(0))) == "409 second_partner"
  })
}

test "when an employee leaves, their spouse's form takes over from the next day" {
  in_plan_year(() => {
    (ann, bo) = scene.married_couple()
    _ = ann.choose(ppo, [ann.list(kid("Tim"))])
    _ = bo.choose(ppo, [scene.spouse, bo.list(kid("Tim"))])
    close_window()
    reply = ann.by_staff().report("leave", "2026-10-15")
    expect reply.text_at("statement.on") == "2026-10-15"
    expect reply.text_at("statement.until") == "2026-10-15"
      and not reply.json_at("statement").contains(`"from"`)
    expect not reply.json_at("statement.family").contains(`"until"`)

    totals = [ann, bo].map(each => each.statement_on("2026-10-15").json_at("monthly_total"))
    expect totals == ["200.00", "100.00"]
    expect ann.statement_on("2026-10-16").json_at("health") == "[]"
    expect bo.coverage(on: "2026-10-16") == "family 400.00 Ann Tim"
    expect ann.year_total() == "800.00" and bo.year_total() == "3600.00"

    history = bo.history()
    expect history.text_at("items.0.cause") == "repair"
    expect messages(history, "items.0.consequences") == [
      "You cover Ann under PPO. That applies from 2026-10-16 through 2027-06-30.",
      "You cover Tim under PPO. That applies from 2026-10-16 through 2027-06-30.",
      "PPO changed from employee only, at $100.00 a month, to family, at $400.00 a month. That applies from 2026-10-16 through 2027-06-30.",
    ]

    expect conflict_list()[0] == "open child_of_married_coworkers Ann/Tim Bo/Tim"
    conflicts = admin().get("/years/2027/conflicts")
    expect conflicts.text_at("items.0.conflict.first.until") == "2026-10-15"
    expect not conflicts.json_at("items.0.conflict.second").contains(`"until"`)
  })
}

test "a new hire can enroll through 30 days after their date, and pays from then" {
  in_plan_year(() => {
    close_window()
    (cy, di, ed) = (hire("Cy"), hire("Di"), hire("Ed"))
    expect refusal(cy.choose(ppo)) == "409 window_closed"
    expect cy.by_staff().report("hire", "2026-12-15").text_at("statement.from") == "2026-12-15"
    expect cy.choose(ppo).status() == 200
    zoe = cy.list(kid("Zoe"))
    expect cy.choose(ppo, [zoe]).status() == 200
      and cy.designate([share(zoe, "100")]).status() == 200
    expect charges(cy) == months(6, "0.00") + months(6, "207.50")
    expect cy.year_total() == "1245.00"
    expect cy.statement_on("2026-12-14").json_at("life") == "[]"
    expect cy.client.delete("{cy.form()}/life/{scene.life}").status() == 200

    _ = (di.by_staff().report("hire", "2026-12-07"), ed.by_staff().report("hire", "2026-12-08"))
    expect refusal(di.choose(ppo)) == "409 window_closed"
    expect refusal(di.designate([`{"payee":"estate","percent":100}`])) == "409 window_closed"
    expect ed.choose(ppo).status() == 200
  })
}

test "a form starts once and ends once, and its statement is for the nearest day that it counts" {
  in_plan_year(() => {
    close_window()
    (ann, bo, baby) = (hire("Ann"), hire("Bo").by_staff(), hire("Cy", "2026-09-01").by_staff())
    staff = ann.by_staff()
    expect staff.report("hire", "2027-02-01").text_at("statement.on") == "2027-02-01"
    expect ann.choose(ppo).status() == 200
    expect refusal(staff.report("hire", "2027-02-01")) == "409 bad_event"
    expect refusal(staff.report("leave", "2027-01-31")) == "409 bad_event"
    expect staff.report("leave", "2027-02-01", member(1)).status() == 400
    expect staff.report("leave", "2027-02-01").json_at("statement.year_total") == "100.00"
    expect refusal(staff.report("leave", "2027-03-01")) == "409 bad_event"

    expect bo.report("leave", "2026-08-01").status() == 201
    expect refusal(bo.report("hire", "2026-08-02")) == "409 bad_event"
    expect baby.report("hire", "2026-08-31").status() == 400
  })
}

test "a spouse is covered as a dependent until they're hired, and an event dates only its own form" {
  in_plan_year(() => {
    (ann, bo) = scene.married_couple()
    _ = (ann.choose(ppo, [scene.spouse]), bo.choose(ppo))
    expect bo.by_staff().report("hire", "2026-09-01").status() == 201
    expect bo.by_staff().report("divorce", "2026-07-01", member(scene.spouse)).status() == 201
    expect charges(ann) == months(2, "300.00") + months(10, "100.00")
    expect charges(bo) == months(2, "0.00") + months(10, "100.00")
  })
}

test "a death redistributes shares at once, and ends cover after its date" {
  in_plan_year(() => {
    ann = hire("Ann")
    (dan, tim) = (ann.list(adult("Dan"), "spouse"), ann.list(kid("Tim")))
    _ = ann.choose(ppo, [dan, tim])
    _ = ann.designate([share(dan, "50"), share(tim, "30"), `{"payee":"estate","percent":20}`])
    close_window()
    expect ann.report("death", "2026-12-31", member(dan)).status() == 201
    expect ann.beneficiaries() == "Tim 60.00, the estate of Ann 40.00, to confirm"
    expect ann.coverage(on: "2026-12-31") == "family 400.00 Dan Tim"
    expect ann.coverage(on: "2027-01-01") == "employee_and_children 200.00 Tim"
    expect ann.year_total() == "3690.00"
    expect refusal(ann.designate([share(dan, "100")])) == "409 deceased"
    expect refusal(
      ann.client.post("{ann.form()}/life/{scene.life}/beneficiaries", share(dan, "10"))
    ) == "409 deceased"

    expect ann.take_back(event_id(0)).status() == 403
    expect messages(ann.by_staff().take_back(event_id(0)))[..2] == [
      "Dan has no end date now, because the report of a death on 2026-12-31 was taken back.",
      "You cover Dan under PPO. That applies from 2027-01-01 through 2027-06-30.",
    ]

    expect ann.year_total() == "4890.00"
    expect ann.beneficiaries() == "Tim 60.00, the estate of Ann 40.00, to confirm"
    expect events().json_at("items") == "[]"
    expect ann.designate([share(dan, "100")]).status() == 200
  })
}

test "taking back a marriage removes the spouse, with their share and their other event" {
  in_plan_year(() => {
    (ann, bo) = (alone_on_ppo("Ann"), hire("Bo"))
    (staff, dan) = (ann.by_staff(), 1)
    _ = staff.report("marriage", "2026-09-01", spouse_named("Dan"))
    _ = (staff.report("divorce", "2026-12-01", member(dan)), ann.designate([share(dan, "100")]))
    marriage = event_id(0)
    expect Employee { ..copy ann, client: bo.client }.take_back(marriage).status() == 404
    expect bo.by_staff().take_back(marriage).status() == 404

    expect staff.take_back(marriage).json_at("statement.family") == "[]"
    expect ann.year_total() == "1290.00" and events().json_at("items") == "[]"
    expect ann.beneficiaries() == "the estate of Ann 100.00, to confirm"

    // An id isn't used again, so a repeat can't take back a later event.
    _ = staff.report("leave", "2026-09-01")
    expect staff.take_back(marriage).status() == 404
  })
}

test "taking back a hire or a leave restores those days, and whoever took a child over keeps them" {
  (kind, date) = each(("hire", "2027-01-01"), ("leave", "2026-12-31"))
  in_plan_year(() => {
    (ann, bo) = (hire("Ann"), hire("Bo"))
    for parent in [ann, bo] { _ = parent.choose(ppo, [parent.list(kid("Tim"))]) }
    _ = ann.by_staff().report(kind, date)
    expect ann.by_staff().take_back(event_id(0)).status() == 200
    expect ann.year_total() == "1800.00" and bo.year_total() == "1800.00"
  })
}

test "a leave can't be taken back if the form would then have two partners" {
  in_plan_year(() => {
    ann = alone_on_ppo("Ann").by_staff()
    _ = (ann.list(adult("Dan"), "spouse"), ann.report("leave", "2026-09-01"))
    expect ann.report("marriage", "2026-09-02", spouse_named("Eli")).status() == 201
    expect refusal(ann.take_back(event_id(0))) == "409 second_partner"
  })
}

test "an entry ends once, not before its start or birth, and only a partner's ends in divorce" {
  in_plan_year(() => {
    ann = alone_on_ppo("Ann").by_staff()
    (dan, mia) = (1, 2)
    _ = ann.report("marriage", "2026-09-01", spouse_named("Dan"))
    _ = ann.list(kid("Mia", "2026-12-20"))
    expect ann.report("death", "2026-12-19", member(mia)).status() == 400
    expect ann.report("death", "2026-12-20").status() == 400
    expect ann.report("death", "2026-12-20", member(9)).status() == 404
    expect refusal(ann.report("divorce", "2026-12-20", member(mia))) == "409 bad_event"
    expect refusal(ann.report("divorce", "2026-08-31", member(dan))) == "409 bad_event"
    expect ann.report("divorce", "2026-09-01", member(dan)).status() == 201
    expect refusal(ann.report("death", "2026-10-01", member(dan))) == "409 bad_event"
    expect refusal(ann.report("marriage", "2026-10-01", spouse_named("Dan")))
      == "409 already_listed"
    expect charges(ann) == months(2, "100.00") + ["300.00"] + months(9, "100.00")

    // The old routes apply to all of an entry's days.
    expect refusal(ann.try_to_list(adult("Eli"), "spouse")) == "409 second_partner"
    expect refusal(ann.correct(mia, `{"relationship":"spouse"}`)) == "409 second_partner"
    expect ann.correct(dan, `{"name":"Daniel"}`).text_at("statement.family.0.until") == "2026-09-01"
    expect messages(ann.choose(ppo))[0]
      == "Daniel was taken off PPO. That applies from 2026-09-01 through 2026-09-01."
  })
}

test "a child stays with whoever covers them on each day, until staff choose" {
  in_plan_year(() => {
    (ann, bo) = (alone_on_ppo("Ann"), alone_on_ppo("Bo"))
    close_window()
    tim = newcomer(kid("Tim Lee", "2015-04-02", "219-09-1111"), "child")
    expect bo.by_staff().report("new_child", "2026-11-01", tim).status() == 201
    expect ann.by_staff().report("new_child", "2026-08-10", tim).status() == 201

    dates = ["2026-08-09", "2026-08-10", "2026-10-31", "2026-11-01"]
    expect dates.map(on => ann.coverage(on: on).ends_with("Tim Lee")) == [false, true, true, false]
    expect dates.map(on => bo.coverage(on: on).ends_with("Tim Lee")) == [false, false, false, true]
    expect ann.statement_on("2026-11-01").text_at("health.0.covered_elsewhere.0.name") == "Tim Lee"
    expect ann.year_total() == "1400.00" and bo.year_total() == "2000.00"
    expect conflict_list() == ["open listed_twice Ann/Tim Lee Bo/Tim Lee"]
    expect [0, 1].map(i => events().int_at("items.{i}.employee_id")) == [bo.id, ann.id]

    expect resolve(1, ann.id).status() == 200
    expect ann.year_total() == "2200.00" and bo.year_total() == "1200.00"
  })
}

test "a divorce on one form lets a later marriage on another take over" {
  in_plan_year(() => {
    (ann, bo) = (hire("Ann"), alone_on_ppo("Bo"))
    dan = ann.list(adult("Dan", ssn: "219-09-2222"), "spouse")
    _ = ann.choose(ppo, [dan])
    close_window()
    expect bo.by_staff()
        .report("marriage", "2026-12-01", spouse_named("Dan", "219-09-2222"))
        .text_at("statement.health.0.covered_elsewhere.0.name")
      == "Dan"
    expect conflict_list() == ["open listed_twice Ann/Dan Bo/Dan"]

    expect ann.by_staff().report("divorce", "2026-09-20", member(dan)).status() == 201
    dates = ["2026-09-20", "2026-09-21", "2026-11-30", "2026-12-01"]
    expect dates.map(on => ann.coverage(on: on).ends_with("Dan")) == [true, false, false, false]
    expect dates.map(on => bo.coverage(on: on).ends_with("Dan")) == [false, false, false, true]
    expect conflict_list().is_empty()
    expect ann.year_total() == "1800.00" and bo.year_total() == "2600.00"
  })
}

test "an event moves nobody's cover before its date, however tangled the forms" {
  kind = each("new_child", "death", "leave")
  with_server(() => {
    open_year(`{"shared_child":"earlier_birthday"}`)
    (ann, bo) = scene.married_couple()
    (ma, al) = (bo.list(adult("Ma", "1950-01-01"), "other"), bo.list(kid("Al")))
    _ = tangle_children(ann, bo)

    before = [ann, bo].map(each => each.coverage(on: "2027-09-30"))
    expect bo.by_staff().report("death", "2027-08-01", member(ma)).status() == 201
    expect [ann, bo].map(each => each.coverage(on: "2027-12-01")) == before  // She's an `other`.

    about = match kind {
      "new_child" => newcomer(kid("Mia"), "child", [])
      "death" => member(al)
      else => ""
    }

    expect bo.by_staff().report(kind, "2027-10-01", about).status() == 201
    expect [ann, bo].map(each => each.coverage(on: "2027-09-30")) == before
  })
}

test "when events for one child are reported at once, exactly one form covers them on each day" {
  in_plan_year(() => {
    parents = [alone_on_ppo("Ann"), alone_on_ppo("Bo"), alone_on_ppo("Cy")]
    dates = ["2027-02-10", "2027-02-20", "2027-03-01"]
    statuses = simulate(only: [], () => {
      tasks.map_index(
        3,
        i => parents[i].report("new_child", dates[i], newcomer(kid("Tim"), "child")).status(),
      )
    })

    expect statuses == [201, 201, 201]
    for on in dates {
      expect parents.count(parent => parent.coverage(on: on).ends_with("Tim")) == 1
    }
  })
}

// A death or a divorce reaches the employee's forms for later years.
import json
import random
import tasks
import server/scenarios
import ./scene {
  Employee, Entry, Plans, admin, adult, alone_on_ppo, close_window, event_id, hire, in_plan_year,
  kid, life, member, messages, newcomer, open_another_year, open_in_january, ppo, refusal, share,
}

with scenarios

const hal = 1

// Returns Ann's forms for this year and the next, which both cover Hal and pay him. The next year's
// window hasn't opened.
fn married_in_both_years() -> (Employee, Employee) {
  (ann, next_year) = (hire("Ann"), open_another_year(2028, "2027-07-01"))
  next = ann.in_year(2028)
  _ = ann.list(adult("Hal Lee", "1984-01-01", "219-09-2222"), "spouse")
  _ = next.list(adult("Hal Lee", "1984-01-01"), "spouse")
  for (form, plans) in [(ann, Plans { ppo, life }), (next, next_year)] {
    _ = (form.choose(plans.ppo, [hal]), form.designate([share(hal, "100")], plans.life))
    expect form.year_total() == "3690.00"
  }

  close_window()
  (ann, next)
}

test "a death removes the person from next year's form, and taking it back doesn't undo that" {
  in_plan_year(() => {
    (ann, next) = married_in_both_years()
    reply = ann.report("death", "2026-12-20", member(hal))
    expect reply.status() == 201 and reply.json_at("statement") == ann.statement().body
    expect reply.json_at("consequences") == ann.history().json_at("items.0.consequences")
    expect ann.year_total() == "2490.00"
    expect next.year_total() == "1290.00" and next.statement().json_at("family") == "[]"
    expect next.beneficiaries() == "the estate of Ann 100.00, to confirm"
    expect admin().get("/years/2028/unconfirmed").int_at("items.0.employee_id") == ann.id
    expect next.history().text_at("items.0.cause") == "employee"
    expect messages(next.history(), "items.0.consequences") == [
      "Hal Lee was removed.",
      "Hal Lee was taken off PPO.",
      "PPO changed from employee and spouse, at $300.00 a month, to employee only, at $100.00 a month.",
      "Life now pays 100.00% to the estate of Ann. Please confirm that, or change it.",
    ]

    before = next.statement_and_history()
    expect ann.by_staff().take_back(event_id(0)).status() == 200
    expect ann.year_total() == "3690.00"
    expect next.statement_and_history() == before
  })
}

test "a divorce takes the person off next year's health plans, and flags their shares" {
  in_plan_year(() => {
    (ann, next) = married_in_both_years()
    expect ann.report("divorce", "2026-12-20", member(hal)).status() == 201
    expect ann.year_total() == "2490.00"
    expect next.year_total() == "1290.00" and next.coverage() == "employee_only 100.00"
    expect next.statement().text_at("family.0.name") == "Hal Lee"
    expect next.beneficiaries() == "Hal Lee 100.00, to confirm"
    expect messages(next.history(), "items.0.consequences") == [
      "Hal Lee was taken off PPO.",
      "PPO changed from employee and spouse, at $300.00 a month, to employee only, at $100.00 a month.",
      "Life now pays 100.00% to Hal Lee. Please confirm that, or change it.",
    ]
  })
}

test "each year divides a dead person's share by its own rule" {
  in_plan_year(() => {
    next_year = open_another_year(2028, "2027-07-01", `{"redistribution":"equal"}`)
    open_in_january([2027, 2028])
    ann = alone_on_ppo("Ann")
    next = ann.in_year(2028)
    for (form, plan_id) in [(ann, life), (next, next_year.life)] {
      (_, tim) = (form.list(adult("Hal"), "spouse"), form.list(kid("Tim")))
      shares = [share(hal, "50"), share(tim, "30"), `{"payee":"estate","percent":20}`]
      expect form.designate(shares, plan_id).status() == 200
    }

    expect ann.report("death", "2026-12-20", member(hal)).status() == 201
    expect ann.beneficiaries() == "Tim 60.00, the estate of Ann 40.00, to confirm"
    expect next.beneficiaries() == "Tim 55.00, the estate of Ann 45.00, to confirm"
  })
}

test "a divorced spouse keeps a new one off next year's form, until that entry is corrected" {
  in_plan_year(() => {
    _ = open_another_year(2028, "2027-07-01")
    open_in_january([2027, 2028])
    ann = alone_on_ppo("Ann")
    next = ann.in_year(2028)
    for form in [ann, next] { _ = form.list(adult("Hal"), "spouse") }
    expect ann.report("divorce", "2026-12-20", member(hal)).status() == 201
    expect refusal(next.try_to_list(adult("Eli"), "spouse")) == "409 second_partner"
    expect next.correct(hal, `{"relationship":"other"}`).status() == 200
    expect next.try_to_list(adult("Eli"), "spouse").status() == 201
  })
}

test "a coworker who was waiting takes over next year, and is told" {
  kind = each("death", "divorce")
  in_plan_year(() => {
    (ann, _) = married_in_both_years()
    bo = hire("Bo").in_year(2028).by_staff()
    plan_id = admin().get("/years/2028").int_at("health_plans.0.id")
    _ = bo.choose(plan_id, [bo.list(adult("Hal Lee", "1984-01-01"), "spouse")])
    expect bo.year_total() == "1200.00"
      and admin().get("/years/2028/conflicts").int_at("items.size") == 1

    expect ann.report(kind, "2026-12-20", member(hal)).status() == 201
    expect bo.year_total() == "3600.00" and bo.history().text_at("items.0.cause") == "repair"
    expect admin().get("/years/2028/conflicts").int_at("items.size") == Int(kind == "divorce")
  })
}

test "someone who has left can enroll for next year, and can't be rehired in this one" {
  in_plan_year(() => {
    (ann, next_year) = (alone_on_ppo("Ann"), open_another_year(2028, "2027-07-01"))
    expect ann.by_staff().report("leave", "2026-09-15").status() == 201
    expect refusal(ann.by_staff().report("hire", "2027-01-04")) == "409 bad_event"
    expect ann.in_year(2028).choose(next_year.ppo).json_at("statement.year_total") == "1200.00"
  })
}

test "a report that's refused changes no later form" {
  in_plan_year(() => {
    (ann, next) = married_in_both_years()
    _ = ann.by_staff().correct(hal, `{"relationship":"other"}`)
    before = next.statement_and_history()
    expect ann.report("divorce", "2026-12-20", member(hal)).text_at("code") == "bad_event"
    expect ann.report("death", "2026-12-07", member(hal)).text_at("code") == "window_closed"
    expect next.statement_and_history() == before
  })
}

test "whatever fails, a death is saved in both years or in neither" {
  set_time_limit(5m)
  in_plan_year(() => {
    (ann, next) = married_in_both_years()
    reply = simulate(() => ann.report("death", "2026-12-20", member(hal)))
    scenarios.wait(31s)  // If its connection was reset, the report may run on for up to 30 s.
    totals = (ann.year_total(), next.year_total())
    expect totals == ("2490.00", "1290.00")
      or (totals == ("3690.00", "3690.00") and reply.end is not :status(201))
  })
}

test "a death that races with naming that person for next year leaves them no share" {
  in_plan_year(() => {
    (ann, next) = married_in_both_years()
    plan_id = next.statement().int_at("life.0.plan_id")
    (named, reported) = simulate(
      only: [],
      () => tasks.all(
        () => next.designate([share(hal, "100")], plan_id).status(),
        () => ann.report("death", "2026-12-20", member(hal)).status(),
      ),
    )

    expect named is 200 | 404 and reported == 201
    expect next.beneficiaries() == "the estate of Ann 100.00, to confirm"
  })
}

// ## Drawn forms

data OtherYear { number: Int, plans: Plans, is_later: Bool }

// The events are on 2026-12-20. Years may overlap, and needn't be numbered in order.
fn other_years() -> List<OtherYear> {
  [
    (2026, "2025-07-01", false),
    (2030, "2026-12-20", false),
    (2025, "2026-12-21", true),
    (2028, "2027-07-01", true),
  ].map(((number, starts_on, is_later)) => {
    OtherYear { number, plans: open_another_year(number, starts_on), is_later }
  })
}

// Each round has two names and two numbers of its own. They are young enough for any relationship.
fn draw_entry(edit rng: random.Rng, round: Int) -> Entry {
  name = ["Hal", "HAL", "Harold"][rng.below(3)]
  ssn = "{300 + round}-09-111{rng.below(2)}"
  Entry {
    name: "{name} {round}",
    birth_date: "2015-04-02",
    ssn: if rng.below(2) == 0 { ssn } else { none },
  }
}

fn do_match(a: Entry, b: Entry) -> Bool {
  if a.ssn is not none and b.ssn is not none { return a.ssn == b.ssn }
  a.name.lower_ascii() == b.name.lower_ascii()
}

// Returns the ids of the entries that match `person`. One that's refused lists nobody.
fn fill_in(
  edit rng: random.Rng,
  form: Employee,
  plans: Plans,
  round: Int,
  person: Entry,
) -> List<Int> {
  var last = 0, matching = List<Int>(), attached = List<Int>()
  for _ in 0..3 {
    (entry, relationship) =
      (draw_entry(edit rng, round), ["spouse", "child", "other"][rng.below(3)])
    if form.try_to_list(entry, relationship).status() != 201 { continue }
    last += 1
    if do_match(entry, person) { matching.push(last) }
    if relationship != "other" and rng.below(4) > 0 { attached.push(last) }
  }

  shares = [share(1 + rng.below(last), "60"), `{"payee":"estate","percent":40}`]
  expect form.choose(plans.ppo, attached).status() == 200
  expect form.designate(shares, plans.life).status() == 200
  matching
}

// What an employee has asked for, by member id, whoever then covers each person.
data Choices { listed: List<Int>, attached: List<Int>, paid: List<Int>, is_flagged: Bool }

fn choices(form: Employee) -> Choices {
  statement = json.parse(form.statement().body)
  (health, life_line) = (statement.at("health").item(0), statement.at("life").item(0))
  Choices {
    listed: member_ids(statement.at("family")),
    attached: (
      member_ids(health.at("covered_dependents")) + member_ids(health.at("covered_elsewhere"))
    ).sorted(),
    paid: life_line.at("beneficiaries")
      .items()
      .filter_map(each => each.at("payee").at("member").as_int()),
    is_flagged: life_line.at("needs_confirmation").bool(),
  }
}

fn member_ids(lines: json.Node) -> List<Int> { lines.list(line => line.at("member_id").int()) }

fn Choices.after(self, kind: Str, ended: [Int]) -> Choices {
  Choices {
    listed: @listed.filter(id => kind != "death" or not ended.has(id)),
    attached: @attached.filter(id => not ended.has(id)),
    paid: @paid.filter(id => kind != "death" or not ended.has(id)),
    is_flagged: @paid.any(id => ended.has(id)),
  }
}

test "a death or a divorce ends just that person's entries in later years, and nothing else does" {
  set_time_limit(5m)
  kind = each("death", "divorce", "leave", "new_child")
  in_plan_year(() => {
    years = other_years()
    var rng = random.new(u64(kind.size))
    for round in 0..if kind is "death" | "divorce" { 12 } else { 2 } {
      (ann, bo) = (hire("A".repeat(round + 1)), hire("B".repeat(round + 1)))
      person = draw_entry(edit rng, round)
      relationship = if kind == "death" and rng.below(3) == 0 { "other" } else { "spouse" }
      about = match kind {
        "leave" => ""
        "new_child" => newcomer(person, "child", [])
        else => member(ann.list(person, relationship))
      }

      var expected = List<(Employee, Choices)>(), untouched = List<(Employee, (Text, Text))>()
      for year in years {
        (own, coworkers) = (ann.in_year(year.number), bo.in_year(year.number))
        matching = fill_in(edit rng, own, year.plans, round, person)
        _ = fill_in(edit rng, coworkers, year.plans, round, person)
        expected.push((coworkers, choices(coworkers)))
        if year.is_later and kind is "death" | "divorce" and not matching.is_empty() {
          expected.push((own, choices(own).after(kind, matching)))
        } else {
          for form in [own, coworkers] { untouched.push((form, form.statement_and_history())) }
        }
      }

      expect ann.by_staff().report(kind, "2026-12-20", about).status() == 201
      for (form, wanted) in expected { expect choices(form) == wanted }
      for (form, before) in untouched { expect form.statement_and_history() == before }
    }
  })
}

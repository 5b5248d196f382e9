// An employee gives a missing number while the window is closed.
import json
import random
import tasks
import server/scenarios { Reply }
import ./scene {
  Employee, admin, adult, alone_on_ppo, close_window, conflict_list, hire, in_plan_year, kid,
  newcomer, pick, ppo, refusal, resolve, share, tangle_children,
}

with scenarios

fn give(employee: Employee, member_id: Int, ssn: Str) -> Reply {
  employee.correct(member_id, json.object().put("ssn", ssn).finish())
}

// The child is their member 1.
fn covering(name: Str, child: Str, ssn: Str? = none) -> Employee {
  employee = hire(name)
  expect employee.choose(ppo, [employee.list(kid(child, ssn: ssn))]).status() == 200
  employee
}

test "a parent gives a newborn's number, and sending it again changes nothing" {
  in_plan_year(() => {
    (ann, mia) = (alone_on_ppo("Ann"), 1)
    close_window()
    _ = ann.report("new_child", "2026-12-20", newcomer(kid("Mia", "2026-12-20"), "child"))
    reply = give(ann, mia, "219-09-3333")
    expect reply.status() == 200 and reply.int_at("consequences.size") == 1
    expect reply.text_at("consequences.0.kind") == "corrected"
    expect reply.text_at("statement.family.0.ssn_last_four") == "3333"
    expect reply.text_at("statement.family.0.from") == "2026-12-20"
    expect ann.year_total() == "1800.00"
    expect ann.history().text_at("items.0.cause") == "employee"
    expect ann.history().json_at("items.0.consequences") == reply.json_at("consequences")

    before = ann.statement_and_history()
    for ssn in ["219-09-3333", "219093333"] {
      again = give(ann, mia, ssn)
      expect again.status() == 200 and again.json_at("consequences") == "[]"
      expect again.json_at("statement") == reply.json_at("statement")
      expect ann.statement_and_history() == before
    }
  })
}

test "a late number is refused as it would be during the window" {
  in_plan_year(() => {
    (ann, bo, tim) = (covering("Ann", "Tim"), hire("Bo"), 1)
    expect admin().patch("/employees/{ann.id}", `{"ssn":"219-09-9999"}`).status() == 200
    nested = `{"ssn":` + "[".repeat(100) + "]".repeat(100) + "}"
    send_all = [
      (tim, `{"ssn":"123-45-6789"}`, 400),
      (tim, `{"ssn":219093333}`, 400),
      (tim, `{"ssn":""}`, 400),
      (tim, `{"ssn":{}}`, 400),
      (tim, `{"ssn":"null"}`, 400),
      (tim, nested[..], 400),
      (tim, `{"ssn":"219-09-9999"}`, 409),
      (99, `{"ssn":"219-09-3333"}`, 404),
      (99, `{"ssn":"123-45-6789"}`, 404),
    ]
    during = send_all.map(((id, body, _)) => ann.correct(id, body).body)
    close_window()
    before = ann.statement_and_history()
    for at, (id, body, status) in send_all {
      reply = ann.correct(id, body)
      expect reply.status() == status and reply.body == during[at]
    }

    expect refusal(give(ann, tim, "219-09-9999")) == "409 already_listed"
    expect give(Employee { ..copy ann, client: bo.client }, tim, "219-09-3333").status() == 404
    expect ann.statement_and_history() == before
      and not ann.statement().json_at("family").contains("ssn")
  })
}

test "any other correction still finds the window closed" {
  has_number = each(false, true)
  in_plan_year(() => {
    ann = covering("Ann", "Tim", if has_number { "219-09-3333" } else { none })
    close_window()
    before = ann.statement_and_history()
    for body in [
      `{"ssn": "219-09-3333", "name": "Timothy Lee"}`,
      `{"relationship": "other"}`,
      `{"ssn": null}`,
      `{}`,
      `{"ssn":"219-09-3333","name":"Tim"}`,
      `{"ssn":"219-09-3333","name":null}`,
      `{"ssn":"219-09-3333","x":1}`,
      `{"ssn":"219-09-3333","ssn":null}`,
      `{"ssn":null,"ssn":"219-09-3333"}`,
      `{"ssn" :  null }`,
      `{"SSN":"219-09-3333"}`,
      `["219-09-3333"]`,
      `{"ssn":"219-09-3333"`,
      "null",
      "",
    ] {
      for member_id in [1, 99] {
        expect refusal(ann.correct(member_id, body)) == "409 window_closed"
      }
    }

    expect ann.statement_and_history() == before
  })
}

test "a late number shows that two entries are one child, and lowers a price" {
  in_plan_year(() => {
    (ann, bo) = (covering("Ann", "Tim Lee"), covering("Bo", "Timothy Lee", "219-09-1111"))
    close_window()
    expect conflict_list().is_empty() and ann.year_total() == "2400.00"
    expect give(ann, 1, "219-09-1111").status() == 200
    expect ann.statement().text_at("health.0.covered_elsewhere.0.name") == "Tim Lee"
    expect ann.year_total() == "1200.00" and bo.year_total() == "2400.00"
    expect conflict_list() == ["open listed_twice Ann/Tim Lee Bo/Timothy Lee"]
  })
}

test "a late number shows that namesakes are two children, and raises a price" {
  in_plan_year(() => {
    (bo, ann) = (covering("Bo", "Tim Lee", "219-09-1111"), covering("Ann", "Tim Lee"))
    close_window()
    expect ann.statement().text_at("health.0.covered_elsewhere.0.name") == "Tim Lee"
    expect give(ann, 1, "219-09-4444").status() == 200
    for parent in [ann, bo] {
      expect parent.coverage() == "employee_and_children 200.00 Tim Lee"
      expect parent.year_total() == "2400.00"
    }

    expect conflict_list() == ["open possible_duplicate Bo/Tim Lee Ann/Tim Lee"]
  })
}

test "a late number for a beneficiary moves no share, and raises no flag" {
  in_plan_year(() => {
    ann = hire("Ann")
    rose = ann.list(adult("Rose", "1955-05-05"), "other")
    _ = ann.designate([share(rose, "100")])
    close_window()
    expect give(ann, rose, "219-09-5555").text_at("statement.family.0.ssn_last_four") == "5555"
    expect ann.beneficiaries() == "Rose 100.00"
  })
}

test "only staff and a new hire can replace or erase a number after the window" {
  in_plan_year(() => {
    (ann, cy) = (covering("Ann", "Tim", "219-09-3333"), covering("Cy", "Zoe", "219-09-4444"))
    close_window()
    before = ann.statement_and_history()
    for ssn in ["219-09-5555", "220-09-3333", ann.entry.ssn else panic("Ann has one")] {
      expect refusal(give(ann, 1, ssn)) == "409 window_closed"
    }

    expect ann.statement_and_history() == before

    _ = cy.by_staff().report("hire", "2026-12-08")
    for editor in [ann.by_staff(), cy] {
      expect give(editor, 1, "219-09-5555").text_at("statement.family.0.ssn_last_four") == "5555"
      expect editor.correct(1, `{"ssn":null}`).status() == 200
    }

    scenarios.move_clock(24h)
    expect give(cy, 1, "219-09-4444").status() == 200
    expect refusal(give(cy, 1, "219-09-5555")) == "409 window_closed"
  })
}

// The right number gets 200, so each refusal rules out a guess.
test "another number uses a try, and a repeat, a bad number or any other correction doesn't" {
  in_plan_year(() => {
    ann = covering("Ann", "Tim", "219-09-3333")
    close_window()
    for n in 300..400 {
      expect give(ann, 1, "219-09-3333").status() == 200
      expect give(ann, 1, "123-45-6789").status() == 400
      wrong = ann.correct(1, "\{\"ssn\":\"{n}-09-3333\",\"name\":\"Tim\"}")
      expect refusal(wrong) == "409 window_closed"
      expect ann.correct(1, `{"ssn":"219-09-3333","name":"Tim"}`).body == wrong.body
      expect refusal(give(ann, 1, "{n}-09-3333")) == "409 window_closed"
    }

    expect give(ann, 1, "400-09-3333").status() == 429
    expect give(ann, 1, "219-09-3333").status() == 429
  })
}

test "sending a number again moves nobody's cover, however tangled the forms" {
  scene.with_server(() => {
    scene.open_year(`{"shared_child":"earlier_birthday"}`)
    (ann, bo) = scene.married_couple()
    tim = tangle_children(ann, bo)
    scenarios.move_clock(24h * 31)
    before = (ann.statement_and_history(), bo.statement_and_history(), conflict_list())
    expect give(bo, tim, "219-09-9999").json_at("consequences") == "[]"
    expect (ann.statement_and_history(), bo.statement_and_history(), conflict_list()) == before
  })
}

test "of two numbers that are sent at once, one is kept and the other is refused" {
  in_plan_year(() => {
    ann = covering("Ann", "Tim")
    close_window()
    edits = ann.history().int_at("items.size")
    statuses = simulate(
      only: [],
      () => tasks.all(
        () => give(ann, 1, "219-09-3333").status(),
        () => give(ann, 1, "219-09-4444").status(),
      ),
    )

    kept = ann.statement().text_at("family.0.ssn_last_four")
    expect (statuses, kept) is ((200, 409), "3333") | ((409, 200), "4444")
    expect ann.history().int_at("items.size") == edits + 1
  })
}

// ## Rule 13

const numbers: List<Text> = ["219-09-1111", "219-09-2222", "219-09-3333", "219-09-4444"]

// Few names and numbers go around, so the forms are tangled. A request that's refused lists nobody.
fn fill_in(edit rng: random.Rng, employee: Employee) {
  staff = employee.by_staff()
  _ = employee.choose(ppo)
  for name in ["Tim", "Zoe", "Max"] {
    entry = kid(name, ssn: if rng.below(4) == 0 { pick(edit rng, numbers) } else { none })
    _ = match rng.below(4) {
      0 => staff.report("new_child", "2026-10-15", newcomer(entry, "child"))
      1 => employee.try_to_list(entry, "other")
      else => employee.try_to_list(entry, "child")
    }
  }

  statement = employee.statement()
  ids = List.filled_by(statement.int_at("family.size"), i => Int(i) + 1)
  _ = employee.choose(
    ppo,
    ids.filter(id => statement.text_at("family.{id - 1}.relationship") != "other"),
  )
  _ = employee.designate([share(ids[rng.below(ids.size)], "100")])
  _ = staff.report("death", "2026-12-01", scene.member(ids[rng.below(ids.size)]))
  if rng.below(4) == 0 { _ = staff.report("leave", "2026-12-15") }
}

fn has_number(employee: Employee, member_id: Int) -> Bool {
  employee.statement().json_at("family.{member_id - 1}").contains("ssn_last_four")
}

// Tries a number for each entry that has none, and returns all that's seen after each.
fn give_drawn_numbers(seed: u64, is_late: Bool) -> List<Text> {
  var rng = random.new(seed), seen = List<Text>()
  scene.with_server(() => {
    scene.open_year(
      if seed % 2 == 0 { `{"shared_child":"earlier_birthday"}` } else { `{}` },
      "2026-07-01",
    )
    (ann, bo) = scene.married_couple()
    everyone = [ann, bo, hire("Cy")]
    for employee in everyone { fill_in(edit rng, employee) }
    conflicts = admin().get("/years/2027/conflicts")
    last = "items.{conflicts.int_at("items.size") - 1}"
    _ = resolve(
      conflicts.int_at("{last}.id"),
      conflicts.int_at("{last}.conflict.second.employee_id"),
    )

    if is_late { scenarios.move_clock(24h * 31) }
    expect (ann.choose(99).status() == 409) == is_late
    for member_id in 1..=4 {
      for giver in everyone {
        if member_id > giver.statement().int_at("family.size") or has_number(giver, member_id) {
          continue
        }

        reply = give(giver, member_id, pick(edit rng, numbers))
        if reply.status() != 200 { expect refusal(reply) == "409 already_listed" }
        seen.push("{reply.status()} {conflict_list()}")
        for employee in everyone {
          for date in ["2026-07-01", "2026-10-15", "2026-12-02", "2026-12-16"] {
            seen.push(employee.statement_on(date).body)
          }

          seen.push(
            employee.history().json_at("items.0.cause")
              + employee.history().json_at("items.0.consequences")
          )
        }
      }
    }
  })

  seen
}

test "a number leads to the same statements, histories and conflicts, late or during the window" {
  set_time_limit(5m)
  seed = u64(each(0..12))
  (late, during) = (give_drawn_numbers(seed, true), give_drawn_numbers(seed, false))
  expect late == during
  expect late.any(text => text.starts_with("200"))
}

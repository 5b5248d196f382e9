import json
import random
import tasks
import server/db
import server/scenarios { Reply, TestClient }
import server/test_db
import ./scene {
  Employee, admin, adult, close_window, dental, hire, in_plan_year, kid, march, newcomer, open_year,
  ppo, refusal, with_server, with_token,
}

with scenarios

fn new_staff() -> TestClient {
  id = admin().post("/staff", `{"name":"Sam"}`).int_at("id")
  with_token("Sam {id}", admin().post("/accounts/{id}/token", "").text_at("token"))
}

// Each of these guesses has a second fault, so it saves nothing even if it's wrong.
test "nobody gets more than 100 guesses a day at a number without leaving a record" {
  route = each("list", "correct", "report", "hire", "correct employee")
  with_server(() => {
    open_year()
    (ann, bo) = (hire("Ann"), hire("Bo"))
    tim = ann.list(kid("Tim"))
    _ = ann.list(adult("Di"), "spouse")
    var statuses = List<Int>()
    for n in 300..401 {
      guess = adult("Al", ssn: "{n}-09-9999")
      as_spouse = json.object().put("ssn", "{n}-09-9999").put("relationship", "spouse").finish()
      reply = match route {
        "list" => ann.try_to_list(guess, "spouse")
        "correct" => admin().patch("{ann.form()}/family/{tim}", as_spouse)
        "report" => ann.by_staff().report("marriage", "2027-08-01", newcomer(guess, "spouse", []))
        "hire" => ann.client.post("/employees", json.encode(guess))
        else => admin().patch("/employees/{ann.id}", json.encode(kid("Tim", ssn: guess.ssn)))
      }

      statuses.push(reply.status())
    }

    expect statuses == List.filled(100, if route == "hire" { 403 } else { 409 }) + [429]
    expect bo.try_to_list(kid("Zoe"), "child").status() == 201
    expect ann.choose(ppo, [tim]).status() == 200
  })
}

test "the limit on guesses doesn't stop staff from running a long import, or running it again" {
  set_time_limit(120s)
  with_server(() => {
    open_year()
    for status in [201, 409] {
      for n in 0..150 {
        expect admin()
            .post("/employees", json.encode(adult("E {n}", "1980-01-01", "{300 + n}-09-9999")))
            .status()
          == status
        child = json.object()
          .put("name", "C {n}")
          .put("birth_date", "2015-04-02")
          .put("relationship", "child")
        expect admin().post("/years/2027/forms/{n + 2}/family", child.finish()).status() == status
      }
    }
  })
}

test "tries while the window is closed aren't guesses, and don't shut anyone out once it opens" {
  with_server(() => {
    open_year()
    ann = hire("Ann")
    expect admin().put("/years/2027/window", march.replace("03-01", "03-02")).status() == 200
    for _ in 0..101 {
      expect ann.try_to_list(kid("Tim"), "child").text_at("code") == "window_closed"
    }

    expect admin().put("/years/2027/window", march).status() == 200
    expect ann.try_to_list(kid("Tim"), "child").status() == 201
  })
}

test "a file of bad birth dates or placeholder numbers doesn't lock staff out" {
  with_server(() => {
    open_year()
    staff = new_staff()
    for n in 0..300 {
      entry = if n < 150 {
        adult("E {n}", "02/10/1986", "{300 + n}-09-9999")
      } else {
        adult("E {n}", "1986-02-10", "999-99-9999")
      }

      expect staff.post("/employees", json.encode(entry)).status() == 400
    }

    expect staff.post("/employees", json.encode(adult("Ann", "1986-02-10", "219-09-9999"))).status()
      == 201
  })
}

fn child_on(plans: [Int], ssn: Str) -> Text {
  json.object()
    .put("name", "Zoe")
    .put("birth_date", "2018-01-01")
    .put("ssn", ssn)
    .put("relationship", "child")
    .put("health_plans", plans)
    .finish()
}

test "a plan that the parent hasn't chosen uses no try, and hides whether the number matches" {
  with_server(() => {
    open_year()
    (dee, staff) = (hire("Dee"), new_staff())
    _ = (dee.choose(ppo), dee.list(kid("Tim", ssn: "219-09-4444")))
    numbers = List.filled_by(150, n => "{300 + n}-09-9999") + ["219-09-4444"]
    replies = numbers.map(ssn => staff.post("{dee.form()}/family", child_on([dental], ssn)))
    expect replies[0].text_at("code") == "not_enrolled"
    expect replies.count(reply => reply.status() == 409 and reply.body == replies[0].body) == 151
    expect staff.post("{dee.form()}/family", child_on([], "219-09-5555")).status() == 201
  })
}

test "a correction that's refused for its number still uses a try" {
  with_server(() => {
    open_year()
    (dee, staff) = (hire("Dee"), new_staff())
    tim = dee.list(kid("Tim", ssn: "219-09-4444"))
    _ = dee.list(kid("Zoe", ssn: "219-09-5555"))
    for _ in 0..100 {
      reply = staff.patch("{dee.form()}/family/{tim}", `{"ssn":"219-09-5555"}`)
      expect reply.status() == 409 and reply.text_at("code") == "already_listed"
    }

    expect staff.patch("{dee.form()}/family/{tim}", `{"ssn":"219-09-5555"}`).status() == 429
  })
}

// The right number gets `ssn_taken`, so this refusal rules out a guess.
test "a change of name that's refused as `still_listed` uses a try" {
  with_server(() => {
    open_year()
    (ann, staff) = (hire("Ann"), new_staff())
    _ = hire("Bo").list(adult("Ann", ann.entry.birth_date), "spouse")
    statuses = List.filled_by(
      101,
      n => staff.patch("/employees/{ann.id}", json.encode(adult("Al", ssn: "{300 + n}-09-9999")))
        .status(),
    )
    expect statuses == List.filled(100, 409) + [429]
  })
}

fn guess_by_spouse(caller: TestClient, form: Employee, ssn: Str) -> Reply {
  Employee { ..copy form, client: caller }.try_to_list(adult("Eli", ssn: ssn), "spouse")
}

test "staff share their tries, even with an account that's added later" {
  with_server(() => {
    open_year()
    (ann, first, second) = (hire("Ann"), new_staff(), new_staff())
    _ = (ann.list(adult("Dan"), "spouse"), ann.list(kid("Tim", ssn: "219-09-3333")))
    for n in 0..60 {
      expect guess_by_spouse(first, ann, "{300 + n}-09-3333").text_at("code") == "second_partner"
    }

    statuses = List.filled_by(60, n => guess_by_spouse(second, ann, "{400 + n}-09-3333").status())
    expect statuses == List.filled(40, 409) + List.filled(20, 429)
    expect guess_by_spouse(new_staff(), ann, "219-09-3333").status() == 429
    expect ann.by_staff().try_to_list(kid("Zoe"), "child").status() == 201
    expect ann.try_to_list(kid("Max"), "child").status() == 201
  })
}

// Each of these is refused in one way if its number is wrong, and in another if it's right. Ann has
// a spouse, a child who is member 2, and a coworker who lists her with no number.
fn guess_by_route(route: Int, caller: TestClient, ann: Employee, ssn: Str) -> Reply {
  form = Employee { ..copy ann, client: caller }
  match route {
    0 => guess_by_spouse(caller, ann, ssn)
    1 => form.correct(2, json.object().put("relationship", "spouse").put("ssn", ssn).finish())
    2 => form.report("marriage", "2027-08-01", newcomer(adult("Eli", ssn: ssn), "spouse", []))
    else => caller.patch("/employees/{ann.id}", json.encode(adult("Al", ssn: ssn)))
  }
}

test "however many accounts are added, staff rule out 100 guesses between them" {
  seed = each(1, 2)
  with_server(() => {
    open_year()
    ann = hire("Ann")
    _ = (
      ann.list(adult("Dan"), "spouse"),
      ann.list(kid("Zoe")),
      ann.list(kid("Tim", ssn: "219-09-3333")),
    )
    _ = hire("Bo").list(adult("Ann", ann.entry.birth_date), "spouse")

    var rng = random.new(u64(seed)), maker = new_staff(), ruled_out = 0
    var callers: List<TestClient> = [copy maker]
    for round in 0..40 {
      is_staff = rng.below(4) > 0
      added = if is_staff {
        maker.post("/staff", `{"name":"Sam"}`)
      } else {
        admin().post("/employees", json.encode(adult("Cy {round}", ssn: "{500 + round}-09-9999")))
      }

      token = maker.post("/accounts/{added.int_at("id")}/token", "").text_at("token")
      callers.push(with_token("Caller {round}", token))
      if is_staff { maker = callers[callers.size - 1] }

      guesses = List.filled_by(8, _ => (rng.below(4), rng.below(callers.size)))
      statuses = tasks.map_index(8, i => {
        (route, caller) = guesses[i]
        guess_by_route(route, callers[caller], ann, "{300 + round}-09-333{i}").status()
      })

      expect statuses.all(status => status is 403 | 404 | 409 | 429)
      ruled_out += statuses.count(status => status == 409)
    }

    expect ruled_out == 100
  })
}

// No request is known to get that far, so this narrows a column.
test "a value that only the database refuses uses a try, since its number has been compared" {
  with_server(() => {
    with db.Pool = db.new_pool(), db.Db = test_db.of_scene() {
      _ = db.execute("alter table employee alter column name type varchar(3)")
    }

    statuses = List.filled_by(
      101,
      n => admin()
        .post("/employees", json.encode(adult("Anne", ssn: "{300 + n}-09-9999")))
        .status(),
    )
    expect statuses == List.filled(100, 400) + [429]
  })
}

test "an event that adds nobody neither uses a try nor needs one" {
  with_server(() => {
    open_year()
    ann = hire("Ann").by_staff()
    (dan, tim) = (ann.list(adult("Dan"), "spouse"), ann.list(kid("Tim")))
    eli = newcomer(adult("Eli", ssn: "219-09-5555"), "spouse", [])
    for _ in 0..100 {
      expect ann.report("divorce", "2027-08-01", scene.member(tim)).text_at("code") == "bad_event"
      expect ann.report("marriage", "2027-08-01", eli).text_at("code") == "second_partner"
    }

    expect ann.report("marriage", "2027-08-01", eli).status() == 429
    expect ann.report("divorce", "2027-08-01", scene.member(dan)).status() == 201
  })
}

test "a divorce with a null `member` can be repeated without using a try" {
  in_plan_year(() => {
    bo = hire("Bo")
    _ = (bo.choose(ppo), bo.list(adult("Di"), "spouse"))
    close_window()
    divorce = `{"kind": "divorce", "date": "2026-12-20", "member_id": 1, "member": null}`
    expect bo.client.post("{bo.form()}/events", divorce).status() == 201
    for _ in 0..104 {
      expect refusal(bo.client.post("{bo.form()}/events", divorce)) == "409 bad_event"
    }

    mia = newcomer(kid("Mia", "2026-12-20"), "child")
    expect bo.report("new_child", "2026-12-20", mia).status() == 201
  })
}

// The same fields in either order, with spaces or a byte-order mark, and with escapes.
fn spellings(fields: [Text]) -> List<Text> {
  plain = "\{{fields.join(",")}}"
  [
    plain,
    " \{\n{fields.reversed().join(" ,\n")} } ",
    "\u{feff}{plain}",
    plain.replace("member", `m\u0065mber`).replace("marriage", `m\u0061rriage`),
  ]
}

// Each of these is refused, so none changes the form. Ann has a spouse, and a child who is
// member 2.
test "an event needs a try just if it adds someone, however it's written" {
  with_server(() => {
    open_year()
    (ann, staff) = (hire("Ann"), new_staff())
    _ = (ann.list(adult("Dan"), "spouse"), ann.list(kid("Tim")))
    _ = (ann.by_staff().report("hire", "2027-07-01"), ann.by_staff().report("leave", "2028-06-30"))
    _ = ann.by_staff().report("death", "2027-08-01", scene.member(2))
    for n in 0..100 { _ = guess_by_spouse(staff, ann, "{300 + n}-09-3333") }

    eli = newcomer(adult("Eli", ssn: "219-09-5555"), "spouse", []).trim_prefix(",")
    members: List<Text> = ["", `"member":null`, eli]
    extras: List<Text> = ["", `"member_id":2`, `"member_id":null`, `"note":null`]
    for kind in ["new_child", "marriage", "divorce", "death", "hire", "leave", "adoption"] {
      for member in members {
        for extra in extras {
          fields = ["\"kind\":\"{kind}\"", `"date":"2027-08-01"`, member, extra]
          for body in spellings(fields.filter(field => not field.is_empty())) {
            with_none = staff.post("{ann.form()}/events", body)
            if kind is "new_child" | "marriage" and member == eli {
              expect with_none.status() == 429
            } else {
              expect with_none.status() is 400 | 409
              expect with_none.body == admin().post("{ann.form()}/events", body).body
            }
          }
        }
      }
    }

    // A second `member` or `kind` can't hide a guess.
    for repeat in [`"member":null`, `"kind":"divorce"`] {
      for body in spellings([repeat, `"kind":"marriage"`, `"date":"2027-08-01"`, eli]) {
        expect staff.post("{ann.form()}/events", body).status() == 429
      }
    }
  })
}

// ## Drawn requests

// `has_fault` is for the faults that use no try, and is worked out without the server's code.
data Guess {
  method: Text = "POST",
  path: Text = "",
  fields: Map<Text, Text> = Map(),
  event: Text? = none,  // An event's own fields, if the others are those of its `member`.
  has_fault: Bool = false,
}

// Returns a bad choice one time in six.
fn Guess.draw(edit self, edit rng: random.Rng, good: [Text], bad: [Text]) -> Text {
  is_bad = rng.below(6) == 0
  if is_bad { @has_fault = true }
  choices = if is_bad { bad } else { good }
  choices[rng.below(choices.size)]
}

fn Guess.send(self, caller: TestClient, ssn: Str) -> Reply {
  members = @fields.map((name, value) => "\"{name}\":{value}") + ["\"ssn\":\"{ssn}\""]
  person = "\{{members.join(",")}}"
  caller.call(
    @method,
    @path,
    if @event is some(event) { "\{{event},\"member\":{person}}" } else { person },
  )
}

// Ann has PPO, a spouse and a child named Tim. Her member 1 is the one that's corrected.
fn draw_guess(edit rng: random.Rng, ann: Employee, full: Employee) -> Guess {
  var guess = Guess {}
  name = guess.draw(edit rng, ["Al", "Tim", "ﷺ".repeat(100)], ["", "a\u{0}", "a".repeat(101)])
  born = guess.draw(
    edit rng,
    ["2015-04-02", "0001-01-01"],
    ["02/10/1986", "2099-01-01", "0000-01-01", "0000-12-31"],
  )
  guess.fields["name"] = json.quote(name)
  guess.fields["birth_date"] = json.quote(born)

  (is_adding, is_employee) = (rng.below(2) == 0, rng.below(3) == 0)
  if not is_adding { guess.method = "PATCH" }
  if is_employee {
    guess.path = if is_adding {
      "/employees"
    } else {
      guess.draw(edit rng, ["/employees/{ann.id}"], ["/employees/999"])
    }

    return guess
  }

  relationship = guess.draw(edit rng, ["child", "spouse", "domestic_partner", "other"], ["cousin"])
  guess.fields["relationship"] = json.quote(relationship)
  missing: List<Text> = ["/years/2027/forms/999", "/years/2028/forms/{ann.id}"]
  if not is_adding {
    form = guess.draw(edit rng, [ann.form()], missing)
    member_id = guess.draw(edit rng, ["1"], ["99"])
    guess.path = "{form}/family/{member_id}"
    return guess
  }

  form = guess.draw(edit rng, [ann.form()], missing + [full.form()])
  plans = guess.draw(edit rng, ["[]", "[{ppo}]"], ["[{dental}]", "[{ppo},{dental}]", "[99]"])
  is_eligible = relationship == "spouse" or (relationship == "child" and born == "2015-04-02")
  if plans != "[]" and not is_eligible { guess.has_fault = true }
  guess.path = "{form}/family"
  guess.fields["health_plans"] = plans
  if rng.below(2) == 0 {
    (fits, misfits) = if relationship == "child" {
      ("new_child", "marriage")
    } else {
      ("marriage", "new_child")
    }

    kind = guess.draw(edit rng, [fits], [misfits, "death", "hire"])
    date = guess.draw(edit rng, ["2027-07-01", "2028-06-30"], ["2027-06-30", "2028-07-01"])
    if relationship == "other" { guess.has_fault = true }
    guess.path = "{form}/events"
    guess.event = "\"kind\":\"{kind}\",\"date\":\"{date}\""
  }

  guess
}

fn is_honest_mistake(reply: Reply) -> Bool {
  reply.status() is 400 | 404
    or (reply.status() == 409
      and reply.text_at("code") is "not_enrolled" | "not_eligible" | "too_many_members")
}

// Adding an employee again uses no try, but needs one.
fn has_a_try(staff: TestClient, hired: Employee) -> Bool {
  staff.post("/employees", json.encode(hired.entry)).status() != 429
}

test "a request that uses no try and saves nothing gets one reply, whoever's number it has" {
  set_time_limit(5m)
  seed = each(1, 2)
  with_server(() => {
    open_year()
    (ann, bo, full, staff) = (hire("Ann"), hire("Bo"), hire("Cy"), new_staff())
    _ = (ann.choose(ppo), ann.list(kid("Zoe")), ann.list(kid("Tim")))
    for employee in [ann, full] { _ = employee.list(adult("Di", ssn: "219-09-4444"), "spouse") }
    for n in 1..50 { _ = full.list(kid("Child {n}")) }
    hidden: List<Text> = [
      ann.entry.ssn else panic("Ann has one"),
      bo.entry.ssn else panic("Bo has one"),
      "219-09-4444",
    ]

    // This leaves one try, so that it shows when a request has used it.
    for _ in 0..99 {
      _ = staff.patch("/employees/{bo.id}", json.encode(ann.entry))
    }

    var rng = random.new(u64(seed))
    for n in 0..200 {
      guess = draw_guess(edit rng, ann, full)
      wrong = guess.send(staff, "{300 + n}-09-9999")
      expect is_honest_mistake(wrong) == guess.has_fault
      if wrong.status() < 400 {
        undo(guess, wrong, ann)
      } else if has_a_try(staff, bo) {
        for ssn in hidden {
          right = guess.send(staff, ssn)
          expect (right.status(), right.body) == (wrong.status(), wrong.body)
          expect has_a_try(staff, bo)
        }
      } else {
        expect not guess.has_fault
        scenarios.wait(24h / 100)
      }
    }
  })
}

fn undo(guess: Guess, saved: Reply, ann: Employee) {
  if guess.path == "/employees" { return }
  reply = if guess.method == "POST" {
    ann.remove(saved.int_at("statement.family.3.member_id"))
  } else if guess.path.starts_with("/employees") {
    admin().patch(guess.path, json.encode(ann.entry))
  } else {
    ann.correct(1, `{"name":"Zoe","birth_date":"2015-04-02","ssn":null,"relationship":"child"}`)
  }

  expect reply.status() == 200
}

import json
import server/scenarios
import ./scene { admin, adult, hire, kid, open_year, ppo, resolve, share, with_server }

with scenarios

// Returns all that Ann is sent, in a world where staff move her child to one of two coworkers'
// forms.
fn what_ann_sees(is_bo: Bool) -> List<Text> {
  var seen = List<Text>()
  with_server(() => {
    open_year()
    (ann, bo, cy) = (hire("Ann"), hire("Bo"), hire("Cy"))
    for parent in [ann, bo, cy] { _ = parent.choose(ppo, [parent.list(kid("Tim"))]) }

    (tim, winner) = (1, if is_bo { bo } else { cy })
    _ = resolve(3, winner.id)
    expect winner.coverage() == "employee_and_children 200.00 Tim"

    replies = [
      ann.statement(),
      ann.client.get("{bo.form()}/statement"),
      ann.client.get("{bo.form()}/history"),
      ann.client.get("/years/2027/conflicts"),
      ann.correct(tim, `{"ssn":"219-09-9999"}`),
      ann.try_to_list(kid("Tim"), "child"),
      ann.try_to_list(bo.entry, "spouse"),
      ann.drop(ppo),
      ann.choose(ppo, [tim, 2]),
      ann.designate([share(tim, "100")]),
      ann.client.get("{ann.form()}/family/{tim}/removal"),
      ann.remove(tim),
      ann.confirm(0),
    ]

    seen = replies.map(reply => "{reply.status()} {reply.body}")
    history = json.parse(ann.history().body)
    for item in history.at("items").items() {
      // The two worlds' clocks differ.
      seen.push("{item.json()}".replace(item.at("at").text(), ""))
    }
  })

  seen
}

test "an employee can't tell which coworker covers their child" {
  (with_bo, with_cy) = (what_ann_sees(is_bo: true), what_ann_sees(is_bo: false))
  expect with_bo == with_cy
  expect with_bo.any(text => text.contains(`"repair"`))
}

test "no reply has more of a number than its last four digits" {
  with_server(() => {
    open_year()
    (ann, bo) = (hire("Ann"), hire("Bo"))
    (entry, tim) = (kid("Tim", ssn: "731-58-9999"), 1)
    replies = [
      ann.try_to_list(entry, "child"),
      ann.try_to_list(entry, "other"),
      ann.try_to_list(ann.entry, "other"),
      ann.try_to_list(kid("Zoe", ssn: "731-58-999"), "child"),
      bo.try_to_list(entry, "child"),
      bo.try_to_list(ann.entry, "spouse"),
      ann.choose(ppo, [tim]),
      bo.choose(ppo, [1, 2]),
      ann.designate([share(tim, "100")]),
      admin().get("/years/2027/conflicts"),
      resolve(1, none),
      ann.correct(tim, `{"name":""}`),
      ann.correct(tim, `{"birth_date":"2099-01-01"}`),
      ann.correct(tim, `{"ssn":"731-58-9998"}`),
      admin().post("/employees", json.encode(ann.entry)),
      admin().patch("/employees/{bo.id}", json.encode(ann.entry)),
      admin().patch("/employees/{ann.id}", `{"name":""}`),
      admin().patch("/employees/{ann.id}", `{"name":"Anne"}`),
      admin().get("/employees"),
      ann.statement(),
      ann.client.get("{ann.form()}/family/{tim}/removal"),
      ann.remove(tim),
      ann.history(),
      bo.history(),
    ]

    expect replies.count(reply => reply.status() >= 400) == 8
    for hidden in ["73158", "731-58", (ann.entry.ssn else panic("Ann has a number"))[..5]] {
      expect not replies.any(reply => reply.body.contains(hidden))
    }
  })
}

// Each of these guesses has a second fault, so it saves nothing even if it's wrong.
test "nobody gets more than 100 guesses a day at a number without leaving a record" {
  route = each("list", "correct", "report", "hire", "correct employee")
  with_server(() => {
    open_year()
    (ann, bo) = (hire("Ann"), hire("Bo"))
    tim = ann.list(kid("Tim"))
    _ = ann.list(adult("Di"), "spouse")
    var statuses = List<Int>()
    for n in 300..401 {
      guess = adult("Al", ssn: "{n}-09-9999")
      as_spouse = json.object().put("ssn", "{n}-09-9999").put("relationship", "spouse").finish()
      reply = match route {
        "list" => ann.try_to_list(guess, "spouse")
        "correct" => admin().patch("{ann.form()}/family/{tim}", as_spouse)
        "report" =>
          ann.by_staff().report("marriage", "2027-08-01", scene.newcomer(guess, "spouse", []))
        "hire" => ann.client.post("/employees", json.encode(guess))
        else => admin().patch("/employees/{ann.id}", json.encode(kid("Tim", ssn: guess.ssn)))
      }

      statuses.push(reply.status())
    }

    expect statuses == List.filled(100, if route == "hire" { 403 } else { 409 }) + [429]
    expect bo.try_to_list(kid("Zoe"), "child").status() == 201
    expect ann.choose(ppo, [tim]).status() == 200
  })
}

test "the limit on guesses doesn't stop staff from running a long import, or running it again" {
  set_time_limit(120s)
  with_server(() => {
    open_year()
    for status in [201, 409] {
      for n in 0..150 {
        expect admin()
            .post("/employees", json.encode(adult("E {n}", "1980-01-01", "{300 + n}-09-9999")))
            .status()
          == status
        child = json.object()
          .put("name", "C {n}")
          .put("birth_date", "2015-04-02")
          .put("relationship", "child")
        expect admin().post("/years/2027/forms/{n + 2}/family", child.finish()).status() == status
      }
    }
  })
}

test "tries while the window is closed aren't guesses, and don't shut anyone out once it opens" {
  with_server(() => {
    open_year()
    ann = hire("Ann")
    expect admin().put("/years/2027/window", scene.march.replace("03-01", "03-02")).status() == 200
    for _ in 0..101 {
      expect ann.try_to_list(kid("Tim"), "child").text_at("code") == "window_closed"
    }

    expect admin().put("/years/2027/window", scene.march).status() == 200
    expect ann.try_to_list(kid("Tim"), "child").status() == 201
  })
}

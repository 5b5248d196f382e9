import json
import server/scenarios
import ./scene { admin, hire, kid, open_year, ppo, resolve, share, with_server }

with scenarios

// Returns all that Ann is sent, in a world where staff move her child to one of two coworkers'
// forms.
fn what_ann_sees(is_bo: Bool) -> List<Text> {
  var seen = List<Text>()
  with_server(() => {
    open_year()
    (ann, bo, cy) = (hire("Ann"), hire("Bo"), hire("Cy"))
    for parent in [ann, bo, cy] { _ = parent.choose(ppo, [parent.list(kid("Tim"))]) }

    (tim, winner) = (1, if is_bo { bo } else { cy })
    _ = resolve(3, winner.id)
    expect winner.coverage() == "employee_and_children 200.00 Tim"

    replies = [
      ann.statement(),
      ann.client.get("{bo.form()}/statement"),
      ann.client.get("{bo.form()}/history"),
      ann.client.get("/years/2027/conflicts"),
      ann.correct(tim, `{"ssn":"219-09-9999"}`),
      ann.try_to_list(kid("Tim"), "child"),
      ann.try_to_list(bo.entry, "spouse"),
      ann.drop(ppo),
      ann.choose(ppo, [tim, 2]),
      ann.designate([share(tim, "100")]),
      ann.client.get("{ann.form()}/family/{tim}/removal"),
      ann.remove(tim),
      ann.confirm(0),
    ]

    seen = replies.map(reply => "{reply.status()} {reply.body}")
    history = json.parse(ann.history().body)
    for item in history.at("items").items() {
      // The two worlds' clocks differ.
      seen.push("{item.json()}".replace(item.at("at").text(), ""))
    }
  })

  seen
}

test "an employee can't tell which coworker covers their child" {
  (with_bo, with_cy) = (what_ann_sees(is_bo: true), what_ann_sees(is_bo: false))
  expect with_bo == with_cy
  expect with_bo.any(text => text.contains(`"repair"`))
}

test "no reply has more of a number than its last four digits" {
  with_server(() => {
    open_year()
    (ann, bo) = (hire("Ann"), hire("Bo"))
    (entry, tim) = (kid("Tim", ssn: "731-58-9999"), 1)
    replies = [
      ann.try_to_list(entry, "child"),
      ann.try_to_list(entry, "other"),
      ann.try_to_list(ann.entry, "other"),
      ann.try_to_list(kid("Zoe", ssn: "731-58-999"), "child"),
      bo.try_to_list(entry, "child"),
      bo.try_to_list(ann.entry, "spouse"),
      ann.choose(ppo, [tim]),
      bo.choose(ppo, [1, 2]),
      ann.designate([share(tim, "100")]),
      admin().get("/years/2027/conflicts"),
      resolve(1, none),
      ann.correct(tim, `{"name":""}`),
      ann.correct(tim, `{"birth_date":"2099-01-01"}`),
      ann.correct(tim, `{"ssn":"731-58-9998"}`),
      admin().post("/employees", json.encode(ann.entry)),
      admin().patch("/employees/{bo.id}", json.encode(ann.entry)),
      admin().patch("/employees/{ann.id}", `{"name":""}`),
      admin().patch("/employees/{ann.id}", `{"name":"Anne"}`),
      admin().get("/employees"),
      ann.statement(),
      ann.client.get("{ann.form()}/family/{tim}/removal"),
      ann.remove(tim),
      ann.history(),
      bo.history(),
    ]

    expect replies.count(reply => reply.status() >= 400) == 8
    for hidden in ["73158", "731-58", (ann.entry.ssn else panic("Ann has a number"))[..5]] {
      expect not replies.any(reply => reply.body.contains(hidden))
    }
  })
}

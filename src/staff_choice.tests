// A choice that staff have replaced never decides cover again.
import json
import random
import sql
import server/scenarios
import ./form_rows
import ./scene {
  Employee, Entry, admin, alone_on_ppo, hire, kid, open_year, ppo, resolve, with_server,
}

with scenarios

// Resolves the conflict between these two employees.
fn choose_between(winner: Employee, loser: Employee) {
  list = json.parse(admin().get("/years/2027/conflicts").body)
  for item in list.at("items").items() {
    sides = ["first", "second"].map(side => item.at("conflict").at(side).at("employee_id").int())
    if not sides.has(winner.id) or not sides.has(loser.id) { continue }
    expect resolve(item.at("id").int(), winner.id).status() == 200
    return
  }

  panic("they have a conflict")
}

// Three coworkers who all attach one child. The first two are married.
data Family { parents: List<Employee>, child: Entry, child_ids: List<Int> }

fn Family.new(number: Int) -> Family {
  parents = [("Ann", "1986-02-10"), ("Bo", "1984-11-05"), ("Cy", "1990-01-31")].map(
    ((name, born)) => hire("{name}{"z".repeat(number)}", born)
  )
  for at in 0..2 { _ = parents[at].list(parents[1 - at].entry, "spouse") }
  child = kid("Tim {number}")
  child_ids = parents.map(parent => parent.list(child))
  for at, parent in parents { _ = parent.choose(ppo, [child_ids[at]]) }
  Family { parents, child, child_ids }
}

// Returns who covers the child afterward, early and late in the year.
fn Family.change(edit self, at: Int, action: Int) -> List<Bool> {
  (parent, id) = (copy @parents[at], @child_ids[at])
  match action {
    0 | 1 => _ =
      parent.correct(id, json.object().put("name", "{@child.name}{".".repeat(action)}").finish())
    2 => {
      _ = parent.remove(id)
      @child_ids[at] = parent.list(@child)
    }
    3 => _ = parent.choose(ppo)
    4 => _ = parent.by_staff().report("leave", "2027-12-15")
    else => _ = parent.choose(ppo, [id])
  }

  @parents.flat_map(
    each => ["2027-07-01", "2028-06-30"].map(
      on => each.statement_on(on).json_at("health").contains("employee_and_children")
    )
  )
}

test "whatever happens later, cover is as it would be if the replaced choice had never been made" {
  set_time_limit(5m)
  rule = each("first_attached", "earlier_birthday")
  with_server(() => {
    open_year(json.object().put("shared_child", rule).finish())
    var rng = random.new(u64(rule.size))
    for round in 0..12 {
      var overturned = Family(2 * round), plain = Family(2 * round + 1), order = [0, 1, 2]
      rng.shuffle(edit order)
      (first, last, third) = (order[0], order[1], order[2])

      // The last choice needn't be made in a conflict that the first is part of.
      loser = if rng.below(2) == 0 { first } else { third }
      choose_between(overturned.parents[first], overturned.parents[third])
      for family in [overturned, plain] {
        choose_between(family.parents[last], family.parents[loser])
      }

      for _ in 0..6 {
        (at, action) = (if rng.below(2) == 0 { last } else { rng.below(3) }, rng.below(7))
        expect overturned.change(at, action) == plain.change(at, action)
      }
    }
  })
}

test "a choice that had moved nobody is replaced too, and its form is otherwise as it was" {
  with_server(() => {
    open_year()
    (ann, bo, tim) = (hire("Ann"), alone_on_ppo("Bo"), 1)
    _ = (ann.choose(ppo, [ann.list(kid("Tim"))]), bo.list(kid("Tim")))
    choose_between(bo, ann)
    before = bo.statement_and_history()
    choose_between(ann, bo)
    expect bo.statement_and_history() == before

    expect ann.correct(tim, `{"ssn":"219-09-3333"}`).status() == 200  // That ends her choice.
    expect bo.choose(ppo, [tim]).status() == 200
    expect ann.year_total() == "2400.00" and bo.year_total() == "1200.00"
  })
}

test "a choice stands if a later one is about another child, or other days" {
  is_same_child = each(false, true)
  with_server(() => {
    open_year(`{"shared_child":"earlier_birthday"}`)
    (ann, bo) = scene.married_couple()
    cy = hire("Cy")
    for parent in [ann, bo] { _ = parent.choose(ppo, [parent.list(kid("Tim"))]) }
    choose_between(bo, ann)

    _ = bo.by_staff().report("leave", "2027-12-15")
    child = kid(if is_same_child { "Tim" } else { "Zoe" })
    _ = (cy.by_staff().report("hire", "2027-12-16"), cy.choose(ppo, [cy.list(child)]))
    _ = ann.try_to_list(child, "child")
    choose_between(cy, ann)
    expect bo.coverage(on: "2027-07-01") == "employee_and_children 200.00 Tim"
  })
}

// Ann and Bo are employees 2 and 3. Staff chose each in turn, and the last one covers Tim.
const bo_chosen_last: Sql = "update member set assigned_at = to_timestamp(employee_id)"

const ann_chosen_last: Sql = """
  update member set assigned_at = to_timestamp(5 - employee_id);
  update coverage set employee_id = 2 where member_id = 1
  """

test "a choice that was replaced before an upgrade doesn't come back after it" {
  (last, first) = each((2, 3), (3, 2))
  choices = if last == 2 { ann_chosen_last } else { bo_chosen_last }
  scene.with_upgraded_server(15, [form_rows.undated_rows, choices], () => {
    // The last choice still stands, so it takes Tim back.
    for dependents in ["[]", "[1]"] {
      _ = admin().put("/years/2027/forms/{last}/health/{ppo}", "\{\"dependents\":{dependents}}")
    }

    expect admin().patch("/years/2027/forms/{last}/family/1", `{"ssn":"219-09-3333"}`).status()
      == 200
    totals =
      [last, first].map(id => admin().get("/years/2027/forms/{id}/statement").json_at("year_total"))
    expect totals == ["2400.00", "1200.00"]
  })
}

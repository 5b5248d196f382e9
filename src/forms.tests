import tasks
import server/db
import server/scenarios
import server/test_db
import ./scene { Entry, dental, hire, kid, married_couple, open_year, ppo, spouse, with_server }

with scenarios

test "a child on two forms is covered once, and moves over when the first lets go" {
  with_server(() => {
    open_year()
    (ann, bo) = married_couple()
    (bos_tim, anns_tim) = (bo.list(kid("Tim Lee", ssn: "219-09-9999")), ann.list(kid("tim  lee")))
    _ = bo.choose(ppo, [bos_tim])
    expect ann.choose(ppo, [anns_tim]).text_at("statement.health.0.covered_elsewhere.0.name")
      == "tim  lee"
    expect ann.coverage() == "employee_only 100.00"
    expect bo.coverage() == "employee_and_children 200.00 Tim Lee"

    _ = ann.choose(dental, [anns_tim])
    expect ann.coverage(1) == "employee_and_children 20.00 tim  lee"

    _ = bo.remove(bos_tim)
    expect ann.coverage() == "employee_and_children 200.00 tim  lee"
    expect bo.coverage() == "employee_only 100.00"
  })
}

test "the birthday rule moves a child, and repairs both levels" {
  with_server(() => {
    open_year(`{"shared_child":"earlier_birthday"}`)
    (ann, bo) = married_couple()
    _ = bo.choose(ppo, [bo.list(kid("Tim"))])
    _ = ann.choose(ppo, [ann.list(kid("Tim"))])
    expect ann.coverage() == "employee_and_children 200.00 Tim"
    expect bo.coverage() == "employee_only 100.00"
  })
}

test "a spouse who enrolls as an employee stops being a dependent, until they drop the plan" {
  with_server(() => {
    open_year()
    (ann, bo) = married_couple()
    _ = ann.choose(ppo, [spouse, ann.list(kid("Tim"))])
    expect ann.coverage() == "family 400.00 Bo Tim"
    _ = bo.choose(ppo, [spouse])
    expect ann.coverage() == "employee_and_children 200.00 Tim"
    expect bo.coverage() == "employee_only 100.00"
    _ = bo.drop(ppo)
    expect ann.coverage() == "family 400.00 Bo Tim"
  })
}

test "correcting an entry into a coworker's child doesn't take the child" {
  with_server(() => {
    open_year()
    (ann, bo) = (hire("Ann"), hire("Bo"))
    zoe = ann.list(kid("Zoe"))
    _ = ann.choose(ppo, [zoe])
    _ = bo.choose(ppo, [bo.list(kid("Tim"))])
    _ = ann.correct(zoe, `{"name":"Tim"}`)
    expect ann.coverage() == "employee_only 100.00"
    expect bo.coverage() == "employee_and_children 200.00 Tim"

    _ = ann.correct(zoe, `{"name":"Zoe"}`)
    expect ann.coverage() == "employee_and_children 200.00 Zoe"
  })
}

// Ann's and Cy's entries have nothing in common, but Bo's has the name of one and the number of the
// other.
test "a repair follows a chain of forms" {
  with_server(() => {
    open_year()
    (ann, bo, cy) = (hire("Ann"), hire("Bo"), hire("Cy"))
    _ = ann.choose(ppo, [ann.list(kid("Tim"))])
    _ = cy.choose(ppo, [cy.list(kid("Timothy", ssn: "219-09-9999"))])
    bos_tim = bo.list(kid("Tim", ssn: "219-09-9999"))
    _ = bo.choose(ppo, [bos_tim])
    expect cy.coverage() == "employee_only 100.00"

    _ = (bo.choose(ppo), ann.drop(ppo))
    expect cy.coverage() == "employee_and_children 200.00 Timothy"
    _ = bo.choose(ppo, [bos_tim])
    expect bo.coverage() == "employee_only 100.00"
    _ = cy.drop(ppo)
    expect bo.coverage() == "employee_and_children 200.00 Tim"
  })
}

// The first and the last have nothing in common but the one between them.
fn three_tims() -> List<Entry> {
  [kid("Tim"), kid("Tim", ssn: "219-09-9999"), kid("Timothy", ssn: "219-09-9999")]
}

test "entries that are one child by way of a third are covered once, in any order" {
  order = each([0, 1, 2], [0, 2, 1], [1, 0, 2], [1, 2, 0], [2, 0, 1], [2, 1, 0])
  with_server(() => {
    open_year()
    parents = [hire("Ann"), hire("Bo"), hire("Cy")]
    for at, parent in parents {
      _ = parent.choose(ppo, [parent.list(three_tims()[order[at]])])
    }

    expect parents[0].coverage() == "employee_and_children 200.00 {three_tims()[order[0]].name}"
    expect parents[1..].all(parent => parent.coverage() == "employee_only 100.00")
  })
}

test "an entry ties two others together for as long as it's listed, even if it's on no plan" {
  relationship = each("child", "other")
  with_server(() => {
    open_year()
    (ann, bo, cy) = (hire("Ann"), hire("Bo"), hire("Cy"))
    tims = three_tims()
    _ = (ann.choose(ppo, [ann.list(tims[0])]), cy.choose(ppo, [cy.list(tims[2])]))
    link = bo.list(tims[1], relationship)
    expect cy.coverage() == "employee_only 100.00"
    _ = bo.remove(link)
    expect cy.coverage() == "employee_and_children 200.00 Timothy"
    expect ann.coverage() == "employee_and_children 200.00 Tim"
  })
}

test "an entry with no number doesn't keep two children with different numbers off a plan" {
  order = each([0, 1, 2], [0, 2, 1], [1, 0, 2], [1, 2, 0], [2, 0, 1], [2, 1, 0])
  with_server(() => {
    open_year()
    parents = [hire("Ann"), hire("Bo"), hire("Cy")]
    tims = [kid("Tim"), kid("Tim", ssn: "219-09-9998"), kid("Tim", ssn: "219-09-9999")]
    for at in order { _ = parents[at].choose(ppo, [parents[at].list(tims[at])]) }

    expect parents[1..].all(parent => parent.coverage() == "employee_and_children 200.00 Tim")
    expect parents[0].coverage() == "employee_only 100.00"

    _ = parents[0].correct(1, `{"ssn":"219-09-9997"}`)
    expect parents.all(parent => parent.coverage() == "employee_and_children 200.00 Tim")
  })
}

test "when three employees add the same child at once, exactly one covers them" {
  with_server(() => {
    open_year()
    parents = [hire("Ann"), hire("Bo"), hire("Cy")]
    for parent in parents { _ = parent.choose(ppo) }
    tim = `{"name":"Tim","birth_date":"2015-04-02","relationship":"child","health_plans":[1]}`
    statuses = simulate(only: [], () => {
      tasks.map_index(3, i => parents[i].client.post("{parents[i].form()}/family", tim).status())
    })

    expect statuses == [201, 201, 201]
    expect parents.count(parent => parent.coverage() == "employee_and_children 200.00 Tim") == 1
    expect parents.count(parent => parent.coverage() == "employee_only 100.00") == 2
  })
}

test "the database itself refuses to cover someone twice" {
  with_server(() => {
    open_year()
    (ann, bo) = (hire("Ann"), hire("Bo"))
    _ = ann.choose(ppo, [ann.list(kid("Tim", ssn: "219-09-9999")), ann.list(kid("Zoe"))])
    _ = bo.choose(ppo)
    with db.Pool = db.new_pool(), db.Db = test_db.of_scene() {
      expect cover(bo.id, "timothy", "219099999") fails error.Error { .. }
      expect cover(bo.id, "tim", none) fails error.Error { .. }
      expect cover(bo.id, "zoe", "219099998") fails error.Error { .. }
      cover(bo.id, "tim", "219099998")
    }
  })
}

fn cover(employee_id: Int, name_key: Str, ssn: Str?) {
  _ = db.execute(
    "insert into coverage values (2027, {employee_id}, {ppo}, 9, {name_key}, '2015-04-02', {ssn})"
  )
}

import tasks
import time
import server/db
import server/scenarios
import server/test_db
import ./scene {
  Employee, Entry, admin, adult, conflict_list, dental, hire, kid, married_couple, open_year, ppo,
  spouse, tangle_children, with_server,
}

with scenarios

test "a child on two forms is covered once, and moves over when the first lets go" {
  with_server(() => {
    open_year()
    (ann, bo) = married_couple()
    (bos_tim, anns_tim) = (bo.list(kid("Tim Lee", ssn: "219-09-9999")), ann.list(kid("tim  lee")))
    _ = bo.choose(ppo, [bos_tim])
    expect ann.choose(ppo, [anns_tim]).text_at("statement.health.0.covered_elsewhere.0.name")
      == "tim  lee"
    expect ann.coverage() == "employee_only 100.00"
    expect bo.coverage() == "employee_and_children 200.00 Tim Lee"

    _ = ann.choose(dental, [anns_tim])
    expect ann.coverage(1) == "employee_and_children 20.00 tim  lee"

    _ = bo.remove(bos_tim)
    expect ann.coverage() == "employee_and_children 200.00 tim  lee"
    expect bo.coverage() == "employee_only 100.00"
  })
}

test "the birthday rule moves a child, and repairs both levels" {
  with_server(() => {
    open_year(`{"shared_child":"earlier_birthday"}`)
    (ann, bo) = married_couple()
    _ = bo.choose(ppo, [bo.list(kid("Tim"))])
    _ = ann.choose(ppo, [ann.list(kid("Tim"))])
    expect ann.coverage() == "employee_and_children 200.00 Tim"
    expect bo.coverage() == "employee_only 100.00"
  })
}

test "a spouse who enrolls as an employee stops being a dependent, until they drop the plan" {
  with_server(() => {
    open_year()
    (ann, bo) = married_couple()
    _ = ann.choose(ppo, [spouse, ann.list(kid("Tim"))])
    expect ann.coverage() == "family 400.00 Bo Tim"
    _ = bo.choose(ppo, [spouse])
    expect ann.coverage() == "employee_and_children 200.00 Tim"
    expect bo.coverage() == "employee_only 100.00"
    _ = bo.drop(ppo)
    expect ann.coverage() == "family 400.00 Bo Tim"
  })
}

test "correcting an entry into a coworker's child doesn't take the child" {
  with_server(() => {
    open_year()
    (ann, bo) = (hire("Ann"), hire("Bo"))
    zoe = ann.list(kid("Zoe"))
    _ = ann.choose(ppo, [zoe])
    _ = bo.choose(ppo, [bo.list(kid("Tim"))])
    _ = ann.correct(zoe, `{"name":"Tim"}`)
    expect ann.coverage() == "employee_only 100.00"
    expect bo.coverage() == "employee_and_children 200.00 Tim"

    _ = ann.correct(zoe, `{"name":"Zoe"}`)
    expect ann.coverage() == "employee_and_children 200.00 Zoe"
  })
}

// Ann's and Cy's entries have nothing in common, but Bo's has the name of one and the number of the
// other.
test "a repair follows a chain of forms" {
  with_server(() => {
    open_year()
    (ann, bo, cy) = (hire("Ann"), hire("Bo"), hire("Cy"))
    _ = ann.choose(ppo, [ann.list(kid("Tim"))])
    _ = cy.choose(ppo, [cy.list(kid("Timothy", ssn: "219-09-9999"))])
    bos_tim = bo.list(kid("Tim", ssn: "219-09-9999"))
    _ = bo.choose(ppo, [bos_tim])
    expect cy.coverage() == "employee_only 100.00"

    _ = (bo.choose(ppo), ann.drop(ppo))
    expect cy.coverage() == "employee_and_children 200.00 Timothy"
    _ = bo.choose(ppo, [bos_tim])
    expect bo.coverage() == "employee_only 100.00"
    _ = cy.drop(ppo)
    expect bo.coverage() == "employee_and_children 200.00 Tim"
  })
}

// The first and the last have nothing in common but the one between them.
fn three_tims() -> List<Entry> {
  [kid("Tim"), kid("Tim", ssn: "219-09-9999"), kid("Timothy", ssn: "219-09-9999")]
}

test "entries that are one child by way of a third are covered once, in any order" {
  order = each([0, 1, 2], [0, 2, 1], [1, 0, 2], [1, 2, 0], [2, 0, 1], [2, 1, 0])
  with_server(() => {
    open_year()
    parents = [hire("Ann"), hire("Bo"), hire("Cy")]
    for at, parent in parents {
      _ = parent.choose(ppo, [parent.list(three_tims()[order[at]])])
    }

    expect parents[0].coverage() == "employee_and_children 200.00 {three_tims()[order[0]].name}"
    expect parents[1..].all(parent => parent.coverage() == "employee_only 100.00")
  })
}

test "a dependent ties two entries together for as long as it's listed, even if it's on no plan" {
  relationship = each("child", "spouse", "domestic_partner")
  with_server(() => {
    open_year()
    (ann, bo, cy) = (hire("Ann"), hire("Bo"), hire("Cy"))
    tims = three_tims()
    _ = (ann.choose(ppo, [ann.list(tims[0])]), cy.choose(ppo, [cy.list(tims[2])]))
    link = bo.list(tims[1], relationship)
    expect cy.coverage() == "employee_only 100.00"
    _ = bo.remove(link)
    expect cy.coverage() == "employee_and_children 200.00 Timothy"
    expect ann.coverage() == "employee_and_children 200.00 Tim"
  })
}

test "an entry with no number doesn't keep two children with different numbers off a plan" {
  order = each([0, 1, 2], [0, 2, 1], [1, 0, 2], [1, 2, 0], [2, 0, 1], [2, 1, 0])
  with_server(() => {
    open_year()
    parents = [hire("Ann"), hire("Bo"), hire("Cy")]
    tims = [kid("Tim"), kid("Tim", ssn: "219-09-9998"), kid("Tim", ssn: "219-09-9999")]
    for at in order { _ = parents[at].choose(ppo, [parents[at].list(tims[at])]) }

    expect parents[1..].all(parent => parent.coverage() == "employee_and_children 200.00 Tim")
    expect parents[0].coverage() == "employee_only 100.00"

    _ = parents[0].correct(1, `{"ssn":"219-09-9997"}`)
    expect parents.all(parent => parent.coverage() == "employee_and_children 200.00 Tim")
  })
}

// Cy's entry has the name of Ann's child and the number of Bo's. It's his member 1.
fn two_children_and_a_mix(relationship: Str) -> (Employee, Employee, Employee) {
  (ann, bo, cy) = (hire("Ann"), hire("Bo"), hire("Cy"))
  _ = ann.choose(ppo, [ann.list(kid("Tim Lee"))])
  _ = bo.choose(ppo, [bo.list(kid("Rosa Diaz", "2009-09-09", "219-09-1111"))])
  _ = cy.list(kid("Tim Lee", ssn: "219-09-1111"), relationship)
  (ann, bo, cy)
}

fn expect_both_covered(ann: Employee, bo: Employee) {
  expect ann.coverage() == "employee_and_children 200.00 Tim Lee"
  expect bo.coverage() == "employee_and_children 200.00 Rosa Diaz"
  expect conflict_list().is_empty()
}

test "an `other` ties no children together, and a correction to or from one repairs every form" {
  with_server(() => {
    open_year()
    (ann, bo, cy) = two_children_and_a_mix("other")
    expect_both_covered(ann, bo)

    expect cy.correct(1, `{"relationship":"child"}`).status() == 200
    expect bo.statement().text_at("health.0.covered_elsewhere.0.name") == "Rosa Diaz"
    expect bo.coverage() == "employee_only 100.00"
    expect conflict_list().sorted() == [
      "open listed_twice Ann/Tim Lee Bo/Rosa Diaz",
      "open listed_twice Ann/Tim Lee Cy/Tim Lee",
      "open listed_twice Bo/Rosa Diaz Cy/Tim Lee",
    ]

    expect cy.correct(1, `{"relationship":"other"}`).status() == 200
    expect_both_covered(ann, bo)
  })
}

test "an `other` makes no child a match for two people, but can't repeat someone on its own form" {
  with_server(() => {
    open_year()
    (ann, bo, cy) = (hire("Ann"), hire("Bo"), hire("Cy"))
    _ = ann.choose(ppo, [ann.list(kid("Max Lee"))])
    _ = bo.choose(ppo, [bo.list(kid("Max Lee", ssn: "219-09-2222"))])
    expect cy.try_to_list(kid("Max Lee", ssn: "219-09-3333"), "other")
        .text_at("statement.family.0.ssn_last_four")
      == "3333"
    expect ann.coverage() == "employee_and_children 200.00 Max Lee"
    expect bo.coverage() == "employee_only 100.00"
    expect conflict_list() == ["open listed_twice Ann/Max Lee Bo/Max Lee"]

    repeated = bo.try_to_list(adult("Pat Lee", "1960-01-01", "219-09-2222"), "other")
    expect repeated.status() == 409 and repeated.text_at("code") == "already_listed"
  })
}

test "listing, correcting or removing an `other` moves nobody's cover, however tangled the forms" {
  step = each("list", "correct", "remove")
  with_server(() => {
    open_year(`{"shared_child":"earlier_birthday"}`)
    (ann, bo) = married_couple()
    ma = bo.list(adult("Ma", "1950-01-01"), "other")
    _ = tangle_children(ann, bo)

    before = (ann.coverage(), bo.coverage())
    reply = match step {
      "list" => bo.try_to_list(adult("Pa", "1950-01-01"), "other")
      "correct" => bo.correct(ma, `{"name":"Pa"}`)
      else => bo.remove(ma)
    }

    expect reply.status() is 200 | 201
    expect (ann.coverage(), bo.coverage()) == before
  })
}

test "the upgrade step repairs forms and conflicts that were stored when an `other` tied entries" {
  order = each([0, 1, 2], [0, 2, 1], [1, 0, 2], [1, 2, 0], [2, 0, 1], [2, 1, 0])
  with_server(() => {
    open_year()
    (ann, bo, cy) = two_children_and_a_mix("child")
    with db.Pool = db.new_pool(), db.Db = test_db.of_scene() {
      _ = db.execute("update member set relationship = 'other' where employee_id = {cy.id}")
      _ = db.execute("""
        update conflict set conflict = jsonb_set(conflict, array['second', 'relationship'], '"other"')
        where (conflict -> 'second' ->> 'employee_id')::bigint = {cy.id}
        """)
    }

    expect bo.coverage() == "employee_only 100.00" and conflict_list().size == 3

    ids = [ann.id, bo.id, cy.id]
    for at in order {
      expect admin().patch("/employees/{ids[at]}", `{}`).status() == 200
    }

    expect_both_covered(ann, bo)
  })
}

test "when three employees add the same child at once, exactly one covers them" {
  with_server(() => {
    open_year()
    parents = [hire("Ann"), hire("Bo"), hire("Cy")]
    for parent in parents { _ = parent.choose(ppo) }
    tim = `{"name":"Tim","birth_date":"2015-04-02","relationship":"child","health_plans":[1]}`
    statuses = simulate(only: [], () => {
      tasks.map_index(3, i => parents[i].client.post("{parents[i].form()}/family", tim).status())
    })

    expect statuses == [201, 201, 201]
    expect parents.count(parent => parent.coverage() == "employee_and_children 200.00 Tim") == 1
    expect parents.count(parent => parent.coverage() == "employee_only 100.00") == 2
  })
}

test "the database itself refuses to cover someone twice" {
  with_server(() => {
    open_year()
    (ann, bo) = (hire("Ann"), hire("Bo"))
    _ = ann.choose(ppo, [ann.list(kid("Tim", ssn: "219-09-9999")), ann.list(kid("Zoe"))])
    _ = bo.choose(ppo)
    with db.Pool = db.new_pool(), db.Db = test_db.of_scene() {
      expect cover(bo.id, "timothy", "219099999") fails error.Error { .. }
      expect cover(bo.id, "tim", none) fails error.Error { .. }
      expect cover(bo.id, "zoe", "219099998") fails error.Error { .. }
      cover(bo.id, "tim", "219099998")
    }
  })
}

fn cover(employee_id: Int, name_key: Str, ssn: Str?, from: time.Date? = none) {
  _ = db.execute(
    "insert into coverage values (2027, {employee_id}, {ppo}, 9, {name_key}, '2015-04-02', {ssn}, {from})"
  )
}

test "the database lets two forms cover someone on different days, and not on the same one" {
  ssn: Str? = each(none, "219099999")
  with_server(() => {
    open_year()
    (ann, bo) = (hire("Ann"), hire("Bo"))
    _ = (ann.choose(ppo, [ann.list(kid("Tim", ssn: "219-09-9999"))]), bo.choose(ppo))
    with db.Pool = db.new_pool(), db.Db = test_db.of_scene() {
      _ = db.execute("update coverage set until_date = '2027-09-01' where member_id = 1")
      expect cover(bo.id, "tim", ssn, person.date("2027-09-01")) fails error.Error { .. }
      cover(bo.id, "tim", ssn, person.date("2027-09-02"))
    }
  })
}

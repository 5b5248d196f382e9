import server/scenarios
import server/test_db
import ./person { someone }
import ./scene { admin, adult, dental, hire, kid, march, open_year, ppo, share, with_server }

with scenarios

test "the database gives back each part of a form, and no other year's or employee's" {
  with_server(() => {
    open_year()
    _ = admin().post("/years", `{"year":2028,"starts_on":"2028-07-01","window":` + march + `}`)
    (ann, bo) = (hire("Ann"), hire("Bo"))
    _ = bo.choose(ppo, [bo.list(kid("Tim"))])
    next_year = `{"name":"Al","birth_date":"2015-04-02","relationship":"child"}`
    expect ann.client.post("/years/2028/forms/{ann.id}/family", next_year).status() == 201

    (tim, zoe) = (ann.list(kid("Tim", ssn: "219-09-9999")), ann.list(adult("Zoë"), "spouse"))
    _ = (ann.choose(ppo, [tim, zoe]), ann.choose(dental, [tim]), ann.designate([share(zoe, "100")]))
    saved = ann.client.post("{ann.form()}/life/{scene.life}/beneficiaries", share(tim, "0.01"))
    expect ann.statement().body == saved.json_at("statement")

    with db.Pool = db.new_pool(), db.Db = test_db.of_scene() {
      loaded = db.snapshot(tx => load(edit tx, 2027, [bo.id, ann.id]))
      expect loaded[0].family == [
        Member {
          id: tim,
          person: someone("Tim", "2015-04-02", "219-09-9999"),
          relationship: :child,
          attached: Set.of([ppo, dental]),
          covered: Set.of([Cover { plan_id: dental, days: Days {} }]),
        },
        Member {
          id: zoe,
          person: someone("Zoë", "1984-03-03"),
          relationship: :spouse,
          attached: Set.of([ppo]),
          covered: Set.of([Cover { plan_id: ppo, days: Days {} }]),
        },
      ]

      expect loaded[1].family.size == 1 and loaded[1].life_plans.is_empty()
    }
  })
}

// Every mix of two names, two birth dates, and two numbers or none.
fn small_world() -> List<Person> {
  numbers: List<person.Ssn?> = [none, "219-09-9998", "219-09-9999"]
  var people = List<Person>()
  for born in ["2005-04-02", "2005-04-03"] {
    for ssn in numbers {
      people.append([someone("Tim", born, ssn), someone("Zoë", born, ssn)])
    }
  }

  people
}

fn typed(entry: Person) -> scene.Entry {
  scene.Entry { name: entry.name, birth_date: "{entry.birth_date}", ssn: entry.whole_ssn() }
}

test "a search finds just the forms whose entry for a person could affect who is covered" {
  relationship = each("child", "spouse", "domestic_partner", "other")
  with_server(() => {
    open_year()
    var named = List<(Int, Person)>()
    for at, entry in small_world() {
      parent = hire("P".repeat(at + 1))
      _ = parent.list(typed(entry), relationship)
      if relationship != "other" { named.push((parent.id, entry)) }
    }

    hired = someone("Tim", "2005-04-02", "219-09-9998")
    named.push((admin().post("/employees", json.encode(typed(hired))).int_at("id"), hired))

    with db.Pool = db.new_pool(), db.Db = test_db.of_scene() {
      for first in small_world() {
        for second in small_world() {
          expected = named.filter(((_, entry)) => [first, second].any(sought => {
            person.is_same(sought, entry) or person.are_namesakes(sought, entry)
          }))

          found = db.snapshot(tx => find_forms_naming(edit tx, 2027, [first, second]))
          expect found.sorted() == expected.map(((id, _)) => id)
        }
      }
    }
  })
}

// Ann and Bo both attach Tim. Bo covers him, and staff have accepted that.
pub const undated_rows: Sql = """
  insert into account values (2, 'Ann', 'employee'), (3, 'Bo', 'employee');
  insert into employee select id, name, lower(name), '1985-06-15', '21909000' || id from account where id > 1;
  insert into plan_year values (2027, '2027-07-01', now(), now(), 26, false, 'first_attached', 'equal');
  insert into health_plan values (1, 2027, 'PPO', 'medical', 100, 300, 200, 400);
  insert into form select 2027, id, 2, 1 from employee;
  insert into member select 2027, id, 1, 'Tim', 'tim', '2015-04-02', null, 'child' from employee;
  insert into health_choice select 2027, id, 1 from employee;
  insert into attachment select 2027, id, 1, 1 from employee;
  insert into coverage select 2027, id, 1, 0, name_key, birth_date, ssn from employee;
  insert into coverage values (2027, 3, 1, 1, 'tim', '2015-04-02', null);
  insert into conflict (year, employee_id, status, conflict) select 2027, 2, 'resolved', jsonb_build_object(
    'kind', 'listed_twice', 'first', sides -> 0, 'second', sides -> 1,
    'plans', jsonb_build_array(jsonb_build_object('plan_id', 1, 'covered_by', array[3])))
  from (
    select jsonb_agg(jsonb_build_object(
      'employee_id', id, 'employee_name', name, 'member_id', 1, 'relationship', 'child',
      'name', 'Tim', 'birth_date', '2015-04-02') order by id) as sides
    from employee) pair
  """

test "forms that were stored before there were dates keep their cover, prices and conflicts" {
  scene.with_upgraded_server(15, [undated_rows], () => {
    for id in [2, 3] {
      totals =
        [2, 3].map(each => admin().get("/years/2027/forms/{each}/statement").json_at("year_total"))
      expect totals == ["1200.00", "2400.00"]
      expect admin().patch("/employees/{id}", `{}`).status() == 200
      expect scene.conflict_list() == ["resolved listed_twice Ann/Tim Bo/Tim"]
      expect admin().get("/years/2027/forms/{id}/history").json_at("items") == "[]"
    }
  })
}

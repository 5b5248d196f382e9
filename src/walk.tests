// Three employees make random edits, and after each one every statement is checked against a plain
// model. The model knows who each person really is, and calls none of the server's code.
import json
import random
import server/scenarios
import ./scene {
  Employee, Entry, admin, conflict_list, dental, hire, kid, open_year, ppo, share, with_server,
}

with scenarios

// What one employee has asked for. People are known by their real names.
data Wishes {
  employee: Employee,
  listed: Map<Text, Int> = Map(),  // with their member ids
  spouse: Text? = none,
  plans: Map<Int, Set<Text>> = Map(),
  beneficiaries: Set<Text>? = none,
  must_confirm: Bool = false,
}

fn pick<T: Copy + Owned>(edit rng: random.Rng, choices: [T]) -> T {
  choices[rng.below(choices.size)]
}

// The same person is typed in differently from one time to the next.
fn retyped(edit rng: random.Rng, entry: Entry) -> Entry {
  name = pick<Text>(edit rng, [entry.name, entry.name.upper_ascii(), "{entry.name}."])
  Entry {
    name,
    birth_date: entry.birth_date,
    ssn: if rng.below(2) == 0 { entry.ssn } else { none },
  }
}

fn Wishes.list(edit self, edit rng: random.Rng, entry: Entry, is_adult: Bool) {
  relationship = if is_adult { "spouse" } else { "child" }
  if entry.name == @employee.entry.name
      or @listed.has(entry.name)
      or (is_adult and @spouse is not none) {
    expect @employee.try_to_list(retyped(edit rng, entry), relationship).status() == 409
    return
  }

  @listed[entry.name] = @employee.list(retyped(edit rng, entry), relationship)
  if is_adult { @spouse = entry.name }
}

fn Wishes.remove(edit self, name: Str) {
  expect @employee.remove(@listed.swap_remove(name) else return).status() == 200
  if @spouse == name { @spouse = none }
  for _, edit attached in @plans { _ = attached.swap_remove(name) }
  if edit @beneficiaries is some(names) and names.swap_remove(name) { @must_confirm = true }
}

fn Wishes.choose(edit self, edit rng: random.Rng, plan_id: Int) {
  var names = List<Text>()
  for name, _ in @listed {
    if rng.below(4) > 0 { names.push(name) }
  }

  expect @employee.choose(plan_id, names.map(name => @listed[name])).status() == 200
  @plans[plan_id] = Set.of(names)
}

// The first has whatever the others, at 7.77 percent each, leave.
fn Wishes.designate(edit self) {
  ids = @listed.values()
  if ids.is_empty() { return }
  rest = 10_000 - 777 * (ids.size - 1)
  shares = [share(ids[0], "{rest / 100}.{(rest % 100).zero_pad(2)}")]
    + ids[1..].map(id => share(id, "7.77"))
  expect @employee.designate(shares).status() == 200
  @beneficiaries = Set.of(@listed.keys())
  @must_confirm = false
}

fn Wishes.name_of(self, member: json.Node) -> Text {
  id = member.int()
  @listed.keys().first_where(name => @listed[name] == id)
    else panic("the statement names a stranger")
}

// Returns each plan and person that this form covers.
fn Wishes.check_statement(self) -> List<(Int, Text)> {
  statement = json.parse(@employee.statement().body)
  var covered = List<(Int, Text)>()
  for line in statement.at("health").items() {
    plan_id = line.at("plan_id").int()
    var names = List<Text>()
    for dependent in line.at("covered_dependents").items() {
      names.push(@name_of(dependent.at("member_id")))
    }

    expect names.all(name => @plans[plan_id].has(name))

    has_spouse = names.any(name => @spouse == name)
    (level, multiple) = match (has_spouse, names.size > Int(has_spouse)) {
      (false, false) => ("employee_only", 1)
      (false, true) => ("employee_and_children", 2)
      (true, false) => ("employee_and_spouse", 3)
      (true, true) => ("family", 4)
    }

    expect line.at("level").text() == level
    expect line.at("monthly_price").float() == F64(multiple * if plan_id == ppo { 100 } else { 10 })
    for name in names + [@employee.entry.name] { covered.push((plan_id, name)) }
  }

  if @beneficiaries is some(expected) {
    line = statement.at("life").item(0)
    var hundredths = 0.0, paid = Set<Text>()
    for beneficiary in line.at("beneficiaries").items() {
      hundredths += (beneficiary.at("percent").float() * 100.0).round()
      if beneficiary.at("payee").as_text() != "estate" {
        paid.add(@name_of(beneficiary.at("payee").at("member")))
      }
    }

    expect hundredths == 10_000.0 and paid == expected
    expect line.at("needs_confirmation").bool() == @must_confirm
  }

  covered
}

fn check(everyone: [Wishes], children: [Entry]) {
  var wanted = Set<(Int, Text)>(), covered = List<(Int, Text)>()
  for wishes in everyone {
    covered.append(wishes.check_statement())
    for plan_id, names in wishes.plans {
      for name in names.keys() + [wishes.employee.entry.name] { wanted.add((plan_id, name)) }
    }
  }

  // Everyone who is wanted on a plan has it exactly once.
  expect covered.sorted() == wanted.keys().sorted()

  // Staff see each pair of forms that share a child.
  conflicts = conflict_list()
  for child in children {
    forms = everyone.count(wishes => wishes.listed.has(child.name))
    seen = conflicts.count(line => line.lower_ascii().count("/{child.name.lower_ascii()}") == 2)
    expect seen == forms * (forms - 1) / 2
  }
}

fn resolve_one(edit rng: random.Rng) {
  list = admin().get("/years/2027/conflicts")
  if list.int_at("items.size") == 0 { return }
  item = "items.{rng.below(list.int_at("items.size"))}"
  winner = list.int_at("{item}.conflict.{pick<Text>(edit rng, ["first", "second"])}.employee_id")
  reply = admin().post(
    "/years/2027/conflicts/{list.int_at("{item}.id")}/resolve",
    json.object().put("cover_with", winner).finish(),
  )
  is_assignable =
    list.text_at("{item}.conflict.kind") is "listed_twice" | "child_of_married_coworkers"
  expect reply.status() == if is_assignable { 200 } else { 409 }
}

test "the rules hold after each of many random edits" {
  set_time_limit(5m)
  (seed, rules) =
    each((1, `{}`), (2, `{"shared_child":"earlier_birthday","redistribution":"equal"}`))
  with_server(() => {
    open_year(rules)
    employees = [hire("Ann", "1986-02-10"), hire("Bo", "1984-11-05"), hire("Cy", "1990-01-31")]
    children = [
      kid("Tim", ssn: "219-09-9998"),
      kid("Zoe", ssn: "219-09-9999"),
      kid("Max", "2027-01-01"),
    ]
    var everyone = employees.map(employee => Wishes { employee }), rng = random.new(seed)
    for _ in 0..250 {
      edit wishes = everyone[rng.below(3)]
      (child, coworker) = (pick(edit rng, children), pick(edit rng, employees).entry)
      plan_id = pick(edit rng, [ppo, dental])
      match rng.below(14) {
        0..=2 => wishes.list(edit rng, child, is_adult: false)
        3 | 4 => wishes.list(edit rng, coworker, is_adult: true)
        5 => wishes.remove(child.name)
        6 => wishes.remove(coworker.name)
        7..=9 => wishes.choose(edit rng, plan_id)
        10 => {
          expect wishes.employee.drop(plan_id).status() == 200
          _ = wishes.plans.swap_remove(plan_id)
        }
        11 => wishes.designate()
        12 => {
          _ = wishes.employee.confirm(wishes.employee.statement().int_at("revision"))
          wishes.must_confirm = false
        }
        else => resolve_one(edit rng)
      }

      check(everyone, children)
    }
  })
}

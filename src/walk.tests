// Three employees make random edits, and after each one every statement is checked against a plain
// model. The model knows who each person really is, and calls none of the server's code.
import json
import random
import server/scenarios
import ./scene {
  Employee, Entry, admin, conflict_list, dental, hire, kid, life, march, open_year, pick, ppo,
  resolve, share, with_server,
}

with scenarios

data Listed {
  id: Int,
  typed: Entry,
  is_eligible: Bool = true,
  chosen_in: Int? = none,  // The step in which staff chose this form to cover them.
}

// What one employee has asked for. People are known by their real names.
data Wishes {
  employee: Employee,
  born: Text,  // As staff have it, which may be wrong.
  listed: Map<Text, Listed> = Map(),
  spouse: Text? = none,
  plans: Map<Int, Set<Text>> = Map(),
  covered: Set<(Int, Text)> = Set(),  // The attachments that should have won.
  beneficiaries: Set<Text>? = none,
  must_confirm: Bool = false,
}

// The same person is typed in differently from one time to the next.
fn retyped(edit rng: random.Rng, entry: Entry) -> Entry {
  name = pick<Text>(edit rng, [entry.name, entry.name.upper_ascii(), "{entry.name}."])
  Entry {
    name,
    birth_date: entry.birth_date,
    ssn: if rng.below(2) == 0 { entry.ssn } else { none },
  }
}

// In these, `editor` is the employee's form as they or staff call it.
fn Wishes.list(edit self, edit rng: random.Rng, editor: Employee, entry: Entry, is_adult: Bool) {
  relationship = if is_adult { "spouse" } else { "child" }
  is_self = entry.name == @employee.entry.name
  typed = retyped(edit rng, if is_self { Entry { ..entry, birth_date: @born } } else { entry })
  if is_self or @listed.has(entry.name) or (is_adult and @spouse is not none) {
    expect editor.try_to_list(typed, relationship).status() == 409
    return
  }

  @listed[entry.name] = Listed { id: editor.list(typed, relationship), typed }
  if is_adult { @spouse = entry.name }
}

fn Wishes.detach(edit self, name: Str) {
  if @spouse == name { @spouse = none }
  for _, edit attached in @plans { _ = attached.swap_remove(name) }
}

fn Wishes.remove(edit self, editor: Employee, name: Str) {
  removed = @listed.swap_remove(name) else return
  expect editor.remove(removed.id).status() == 200
  @detach(name)
  if edit @beneficiaries is some(names) and names.swap_remove(name) { @must_confirm = true }
}

fn Wishes.retype(edit self, editor: Employee, name: Str, typed: Entry, is_staff: Bool) {
  edit listed = @listed.get(name) else return
  ssn = typed.ssn.map(number => json.quote(number)) else "null"
  expect editor.correct(listed.id, "\{\"name\":{json.quote(typed.name)},\"ssn\":{ssn}}").status()
    == 200
  if typed == listed.typed { return }

  listed.typed = typed
  listed.chosen_in = none
  if is_staff and @beneficiaries is some(names) and names.has(name) { @must_confirm = true }
}

// Corrects a dependent into an `other`, or back again.
fn Wishes.reclassify(edit self, editor: Employee, name: Str, is_adult: Bool) {
  Listed { id, is_eligible, .. } = copy @listed.get(name) else return
  relationship = if is_eligible { "other" } else if is_adult { "spouse" } else { "child" }
  reply = editor.correct(id, json.object().put("relationship", relationship).finish())
  if relationship == "spouse" and @spouse is not none {
    expect reply.text_at("code") == "second_partner"
    return
  }

  expect reply.status() == 200
  @listed[name].is_eligible = not is_eligible
  if is_eligible { @detach(name) } else if is_adult { @spouse = name }
}

fn Wishes.choose(edit self, edit rng: random.Rng, editor: Employee, plan_id: Int) {
  var names = List<Text>()
  for name, listed in @listed {
    if not listed.is_eligible {
      expect editor.choose(plan_id, [listed.id]).text_at("code") == "not_eligible"
    } else if rng.below(4) > 0 {
      names.push(name)
    }
  }

  expect editor.choose(plan_id, names.map(name => @listed[name].id)).status() == 200
  @plans[plan_id] = Set.of(names)
}

// Staff get the employee's birth date wrong, or put it right. The wrong ones come before any of the
// right ones in the year, so this can change who wins by the birthday rule. Whoever recognized the
// employee has to go on doing so.
fn Wishes.correct_birth_date(edit self, everyone: [Wishes]) {
  right = @employee.entry.birth_date
  corrected = Wishes {
    ..copy self,
    born: if @born == right { "1980-01-0{@employee.id}" } else { right },
  }

  patch = json.object().put("birth_date", corrected.born).finish()
  reply = admin().patch("/employees/{@employee.id}", patch)
  if everyone.any(other => other.recognizes(self) and not other.recognizes(corrected)) {
    expect reply.status() == 409 and reply.text_at("code") == "still_listed"
  } else {
    expect reply.status() == 200
    self = corrected
  }
}

// The first has whatever the others, at 7.77 percent each, leave.
fn Wishes.designate(edit self, is_open: Bool) {
  ids = @listed.map((_, listed) => listed.id)
  if ids.is_empty() { return }
  rest = 10_000 - 777 * (ids.size - 1)
  shares = [share(ids[0], "{rest / 100}.{(rest % 100).zero_pad(2)}")]
    + ids[1..].map(id => share(id, "7.77"))
  if not is_open and @beneficiaries is none {
    expect @employee.designate(shares).text_at("code") == "window_closed"
    return
  }

  expect @employee.designate(shares).status() == 200
  @beneficiaries = Set.of(@listed.keys())
  @must_confirm = false
}

fn Wishes.add_beneficiary(edit self, name: Str) {
  id = @listed.get(name)?.id else return
  reply = @employee.client.post("{@employee.form()}/life/{life}/beneficiaries", share(id, "12.34"))
  if edit @beneficiaries is some(names) and not names.has(name) {
    expect reply.status() == 200
    names.add(name)
    @must_confirm = true
  } else {
    expect reply.status() == 409
  }
}

fn Wishes.drop_life(edit self, is_open: Bool) {
  expect @employee.client.delete("{@employee.form()}/life/{life}").status()
    == if is_open { 200 } else { 409 }
  if is_open { @beneficiaries = none }
}

fn Wishes.check_is_shut_out(self, plan_id: Int) {
  replies = [
    @employee.try_to_list(kid("Al"), "child"),
    @employee.correct(1, `{"name":"Al"}`),
    @employee.remove(1),
    @employee.choose(plan_id),
    @employee.drop(plan_id),
  ]

  expect replies.all(reply => reply.text_at("code") == "window_closed")
}

// ## Which form wins

fn Wishes.wants(self, plan_id: Int, name: Str) -> Bool {
  @plans.get(plan_id) is some(names) and names.has(name)
}

// If staff have a coworker's birth date wrong, only an entry with their number matches them. An
// `other` says nothing of who anyone is.
fn Wishes.recognizes(self, coworker: Wishes) -> Bool {
  @listed.get(coworker.employee.entry.name) is some(listed)
    and listed.is_eligible
    and (listed.typed.ssn is not none or listed.typed.birth_date == coworker.born)
}

fn Wishes.says_married(self, coworker: Wishes) -> Bool {
  @spouse == coworker.employee.entry.name and @recognizes(coworker)
}

// Returns the position of the form that should cover a dependent, by the order in NOTES.md.
fn winner(everyone: [Wishes], edited: Int, by_birthday: Bool, plan_id: Int, name: Text) -> Int? {
  if everyone.first_where(wishes => wishes.employee.entry.name == name) is some(own)
      and own.plans.has(plan_id)
      and everyone.any(wishes => wishes.recognizes(own)) {
    return none
  }

  wanting =
    List.filled_by(everyone.size, at => Int(at)).filter(at => everyone[at].wants(plan_id, name))
  by_staff = wanting.filter(at => everyone[at].listed[name].chosen_in is not none)
  if by_staff.max_by(at => everyone[at].listed[name].chosen_in else 0) is some(latest) {
    return latest
  }

  holder = wanting.first_where(at => everyone[at].covered.has((plan_id, name)))
    else try wanting.min_by(at => (at == edited, at))
  if not by_birthday or everyone[holder].spouse == name { return holder }

  wanting.first_where(at => {
    everyone[at].says_married(everyone[holder])
      and everyone[holder].says_married(everyone[at])
      and everyone[at].born[5..] < everyone[holder].born[5..]
  }) else holder
}

fn pick_winners(edit everyone: List<Wishes>, edited: Int, by_birthday: Bool) {
  before = copy everyone
  for at, edit wishes in everyone {
    wishes.covered = Set()
    for plan_id, names in before[at].plans {
      for name in names {
        if winner(before, edited, by_birthday, plan_id, name) == at {
          wishes.covered.add((plan_id, name))
        }
      }
    }
  }
}

// ## Checking the statements

fn Wishes.name_of(self, id: Int) -> Text {
  @listed.keys().first_where(name => @listed[name].id == id)
    else panic("the statement names a stranger")
}

// Returns each plan and person that this form covers.
fn Wishes.check_statement(self, own_name: Text) -> List<(Int, Text)> {
  statement = json.parse(@employee.statement().body)
  var covered = List<(Int, Text)>(), total = 0.0
  for line in statement.at("health").items() {
    plan_id = line.at("plan_id").int()
    var names = List<Text>()
    for dependent in line.at("covered_dependents").items() {
      names.push(@name_of(dependent.at("member_id").int()))
    }

    expect names.all(name => @plans[plan_id].has(name))
    expect names.sorted() == @listed.keys().filter(name => @covered.has((plan_id, name))).sorted()

    has_spouse = names.any(name => @spouse == name)
    (level, multiple) = match (has_spouse, names.size > Int(has_spouse)) {
      (false, false) => ("employee_only", 1)
      (false, true) => ("employee_and_children", 2)
      (true, false) => ("employee_and_spouse", 3)
      (true, true) => ("family", 4)
    }

    expect line.at("level").text() == level
    expect line.at("monthly_price").float() == F64(multiple * if plan_id == ppo { 100 } else { 10 })
    total += line.at("monthly_price").float()
    for name in names + [own_name] { covered.push((plan_id, name)) }
  }

  if @beneficiaries is some(expected) {
    line = statement.at("life").item(0)
    var hundredths = 0.0, paid = Set<Text>()
    for beneficiary in line.at("beneficiaries").items() {
      hundredths += (beneficiary.at("percent").float() * 100.0).round()
      if beneficiary.at("payee").as_text() != "estate" {
        paid.add(@name_of(beneficiary.at("payee").at("member").int()))
      }
    }

    expect hundredths == 10_000.0 and paid == expected
    expect line.at("needs_confirmation").bool() == @must_confirm
    total += 7.5
  }

  expect statement.at("monthly_total").float() == total
  covered
}

fn check(everyone: [Wishes], children: [Entry]) {
  var wanted = Set<(Int, Text)>(), covered = List<(Int, Text)>()
  for wishes in everyone {
    // With the wrong birth date, an employee is someone else until an entry has their number.
    own_name: Text = if everyone.any(other => other.recognizes(wishes)) {
      wishes.employee.entry.name
    } else {
      "employee {wishes.employee.id}"
    }

    covered.append(wishes.check_statement(own_name))
    for plan_id, names in wishes.plans {
      for name in names.keys() + [own_name] { wanted.add((plan_id, name)) }
    }
  }

  // Everyone who is wanted on a plan has it exactly once.
  expect covered.sorted() == wanted.keys().sorted()

  // Staff see each pair of forms that share a child.
  conflicts = conflict_list()
  for child in children {
    forms = everyone.count(wishes => wishes.listed.get(child.name)?.is_eligible == true)
    seen = conflicts.count(line => line.lower_ascii().count("/{child.name.lower_ascii()}") == 2)
    expect seen == forms * (forms - 1) / 2
  }
}

// ## The walk

fn resolve_one(edit rng: random.Rng, edit everyone: List<Wishes>, step: Int) {
  list = admin().get("/years/2027/conflicts")
  if list.int_at("items.size") == 0 { return }
  item = "items.{rng.below(list.int_at("items.size"))}"
  side = "{item}.conflict.{pick<Text>(edit rng, ["first", "second"])}"
  chosen = list.int_at("{side}.employee_id")
  reply = resolve(list.int_at("{item}.id"), chosen)
  can_choose = list.text_at("{item}.conflict.kind") is "listed_twice" | "child_of_married_coworkers"
  expect reply.status() == if can_choose { 200 } else { 409 }
  if not can_choose { return }

  winning = everyone.first_where(each => each.employee.id == chosen)
    else panic("the conflict names a stranger")
  name = winning.name_of(list.int_at("{side}.member_id"))

  // It replaces any earlier choice of who covers that dependent.
  for edit wishes in everyone {
    if edit wishes.listed.get(name) is some(listed) and listed.is_eligible {
      listed.chosen_in = if wishes.employee.id == chosen { step } else { none }
    }
  }
}

fn Wishes.edit_at_random(
  edit self,
  edit rng: random.Rng,
  child: Entry,
  coworker: Entry,
  everyone: [Wishes],
  is_open: Bool,
) {
  plan_id = pick(edit rng, [ppo, dental])
  if not is_open { @check_is_shut_out(plan_id) }

  is_staff = not is_open or rng.below(4) == 0
  editor = Employee { ..copy @employee, client: if is_staff { admin() } else { @employee.client } }
  is_adult = rng.below(5) < 2
  someone = if is_adult { coworker } else { child }
  match rng.below(25) {
    0..=6 => @list(edit rng, editor, someone, is_adult)
    7 | 8 => @remove(editor, someone.name)
    9..=14 => @choose(edit rng, editor, plan_id)
    15 => {
      expect editor.drop(plan_id).status() == 200
      _ = @plans.swap_remove(plan_id)
    }
    16 | 17 => @retype(editor, someone.name, retyped(edit rng, someone), is_staff)
    18 => @reclassify(editor, someone.name, is_adult)
    19 => @correct_birth_date(everyone)
    20 => if rng.below(4) > 0 { @designate(is_open) } else { @drop_life(is_open) }
    21 | 22 => @add_beneficiary(someone.name)
    else => {
      _ = @employee.confirm(@employee.statement().int_at("revision"))
      @must_confirm = false
    }
  }
}

const february: Str = `{"opens_at":"2027-02-01T00:00:00Z","closes_at":"2027-03-01T00:00:00Z"}`

test "the rules hold after each of many random edits" {
  set_time_limit(10m)
  seed = each(1, 2, 3, 4)
  by_birthday = seed % 2 == 0
  rules = if by_birthday {
    `{"shared_child":"earlier_birthday","redistribution":"equal"}`
  } else {
    `{}`
  }

  with_server(() => {
    open_year(rules)
    employees = [hire("Ann", "1986-02-10"), hire("Bo", "1984-11-05"), hire("Cy", "1990-01-31")]
    children = [
      kid("Tim", ssn: "219-09-9998"),
      kid("Zoe", ssn: "219-09-9999"),
      kid("Max", "2027-01-01"),
    ]
    var everyone = employees.map(employee => Wishes { employee, born: employee.entry.birth_date })
    var rng = random.new(u64(seed)), is_open = true
    for step in 0..600 {
      if rng.below(if is_open { 40 } else { 10 }) == 0 {
        is_open = not is_open
        window = if is_open { march } else { february }
        expect admin().put("/years/2027/window", window).status() == 200
      }

      // As if the steps went in turn to two servers, whose clocks differ.
      scenarios.move_clock(if step % 2 == 0 { 1h } else { -1h })

      edited = rng.below(3)
      (child, coworker) = (pick(edit rng, children), pick(edit rng, employees).entry)
      if rng.below(20) == 0 {
        resolve_one(edit rng, edit everyone, step)
      } else {
        everyone[edited].edit_at_random(edit rng, child, coworker, copy everyone, is_open)
      }

      pick_winners(edit everyone, edited, by_birthday)
      check(everyone, children)
    }
  })
}

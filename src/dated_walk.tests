// Staff report and take back random events, among other edits, and after each one the statements
// are checked against a plain model that decides each day by itself. It calls none of the server's
// code.
import json
import random
import server/scenarios { Reply }
import ./scene {
  Employee, Entry, admin, hire, kid, member, newcomer, open_year, pick, ppo, resolve, with_server,
}

with scenarios

// Dates are compared as text.
const event_dates: List<Text> = [
  "2027-07-01", "2027-09-30", "2027-10-01", "2028-02-01", "2028-06-30",
]

// There's one of these in each stretch of days that those events can make.
const shown_dates: List<Text> = [
  "2027-07-01", "2027-07-02", "2027-09-30", "2027-10-01", "2027-10-02", "2028-02-01", "2028-02-02",
  "2028-06-30",
]

fn firsts() -> List<Text> {
  List.filled_by(12, i => "{2027 + (i + 6) / 12}-{((i + 6) % 12 + 1).zero_pad(2)}-01")
}

data Span { from: Text = "0", until: Text = "9" }

fn Span.has(self, day: Str) -> Bool { @from <= day and day <= @until }

// Returns false if the event has to be refused.
fn Span.add(edit self, is_start: Bool, date: Text) -> Bool {
  if not @has(date) or (if is_start { @from != "0" } else { @until != "9" }) { return false }
  if is_start { @from = date } else { @until = date }
  true
}

data Listed {
  id: Int,
  is_spouse: Bool,
  span: Span,
  is_attached: Bool,
  chosen_in: Int? = none,  // The step in which staff chose this form to cover them.
}

data Household {
  employee: Employee,
  span: Span = Span {},
  has_ppo: Bool = true,
  listed: Map<Text, Listed> = Map(),
  covered: Set<(Text, Text)> = Set(),  // Each day and name.
}

fn Household.name(self) -> Text { @employee.entry.name }

fn Household.counts(self, name: Str, day: Str) -> Bool {
  @span.has(day) and @listed.get(name) is some(listed) and listed.span.has(day)
}

fn Household.has_spouse(self, name: Str, day: Str) -> Bool {
  @counts(name, day) and @listed[name].is_spouse
}

fn Household.has_two_spouses(self) -> Bool {
  shown_dates.any(day => @listed.count((name, _) => @has_spouse(name, day)) > 1)
}

fn Household.named(self, member_id: Int) -> Text {
  @listed.keys().first_where(name => @listed[name].id == member_id) else panic("that's a stranger")
}

// ## Edits

// Makes the change, unless it would give the form two spouses on one day.
fn Household.become(edit self, take changed: Household, reply: Reply) {
  if changed.has_two_spouses() {
    expect reply.text_at("code") == "second_partner"
  } else {
    expect reply.status() is 200 | 201
    self = changed
  }
}

fn Household.list(edit self, entry: Entry, is_spouse: Bool, date: Text?) {
  (kind, relationship) = if is_spouse { ("marriage", "spouse") } else { ("new_child", "child") }
  is_attached = @has_ppo and date is not none
  reply = if date is some(from) {
    @employee.report(
      kind,
      from,
      newcomer(entry, relationship, if is_attached { [ppo] } else { [] }),
    )
  } else {
    @employee.try_to_list(entry, relationship)
  }

  if entry.name == @name() or @listed.has(entry.name) {
    expect reply.text_at("code") == "already_listed"
    return
  }

  id = if reply.status() == 201 {
    reply.int_at("statement.family.{@listed.size}.member_id")
  } else {
    0
  }

  var changed = copy self
  changed.listed[entry.name] = Listed {
    id,
    is_spouse,
    span: Span { from: date else "0" },
    is_attached,
  }

  @become(changed, reply)
}

fn Household.end(edit self, name: Str, kind: Str, date: Text) {
  edit listed = @listed.get(name) else return
  reply = @employee.report(kind, date, member(listed.id))
  is_fine = (kind == "death" or listed.is_spouse) and listed.span.add(false, date)
  expect if is_fine { reply.status() == 201 } else { reply.text_at("code") == "bad_event" }
}

fn Household.date_form(edit self, kind: Str, date: Text) {
  reply = @employee.report(kind, date)
  is_fine = @span.add(kind == "hire", date)
  expect if is_fine { reply.status() == 201 } else { reply.text_at("code") == "bad_event" }
}

fn Household.take_back(edit self, edit rng: random.Rng) {
  list = admin().get("/years/2027/events")
  own = List
    .filled_by(list.int_at("items.size"), i => "items.{i}")
    .filter(item => list.int_at("{item}.employee_id") == @employee.id)
  spans = [copy @span] + @listed.map((_, listed) => copy listed.span)
  expect own.size == spans.sum(span => Int(span.from != "0") + Int(span.until != "9"))
  if own.is_empty() { return }

  item = pick(edit rng, own)
  var changed = copy self
  match list.text_at("{item}.kind") {
    "hire" => changed.span.from = "0"
    "leave" => changed.span.until = "9"
    "divorce" | "death" => changed.listed[@named(list.int_at("{item}.member_id"))].span.until = "9"
    else => _ = changed.listed.swap_remove(@named(list.int_at("{item}.member_id")))
  }

  @become(changed, @employee.take_back(list.int_at("{item}.id")))
}

fn Household.choose(edit self, edit rng: random.Rng) {
  @has_ppo = rng.below(4) > 0
  for _, edit listed in @listed { listed.is_attached = @has_ppo and rng.below(4) > 0 }
  ids = @listed.values().filter(listed => listed.is_attached).map(listed => listed.id)
  expect (if @has_ppo { @employee.choose(ppo, ids) } else { @employee.drop(ppo) }).status() == 200
}

// Returns whom it was about.
fn Household.win_a_conflict(edit self, step: Int) -> Text? {
  list = json.parse(admin().get("/years/2027/conflicts").body)
  for item in list.at("items").items() {
    if item.at("conflict").at("kind").text() == "employee_as_dependent" { continue }
    for side in [item.at("conflict").at("first"), item.at("conflict").at("second")] {
      if side.at("employee_id").int() != @employee.id { continue }
      expect resolve(item.at("id").int(), @employee.id).status() == 200
      @listed[side.at("name").text()].chosen_in = step
      return side.at("name").text()
    }
  }

  none
}

// A choice replaces any earlier one of an entry that it competes with.
fn replace_choices(edit all: List<Household>, chosen: Int, name: Text) {
  shared_days = shown_dates.filter(day => all[chosen].counts(name, day))
  for at, edit other in all {
    if at != chosen and shared_days.any(day => other.counts(name, day)) {
      other.listed[name].chosen_in = none
    }
  }
}

// ## Who covers whom

// Returns the position of the form that should cover someone on a day, by the order in NOTES.md.
fn winner(all: [Household], edited: Int, by_birthday: Bool, name: Text, day: Text) -> Int? {
  if all.any(own => own.name() == name and own.has_ppo and own.span.has(day)) { return none }

  wanting = List
    .filled_by(all.size, at => Int(at))
    .filter(at => all[at].counts(name, day) and all[at].listed[name].is_attached)
  by_staff = wanting.filter(at => all[at].listed[name].chosen_in is not none)
  if by_staff.max_by(at => all[at].listed[name].chosen_in else 0) is some(latest) { return latest }

  holder = wanting.first_where(at => all[at].covered.has((day, name)))
    else try wanting.min_by(at => (at == edited, at))
  if not by_birthday or all[holder].listed[name].is_spouse { return holder }

  wanting.first_where(at => {
    all[at].has_spouse(all[holder].name(), day)
      and all[holder].has_spouse(all[at].name(), day)
      and all[at].employee.entry.birth_date[5..] < all[holder].employee.entry.birth_date[5..]
  }) else holder
}

fn pick_winners(edit all: List<Household>, edited: Int, by_birthday: Bool) {
  before = copy all
  for at, edit household in all {
    household.covered = Set()
    for day in shown_dates + firsts() {
      for name, _ in before[at].listed {
        if winner(before, edited, by_birthday, name, day) == at {
          household.covered.add((day, name))
        }
      }
    }
  }
}

fn Household.covered_on(self, day: Text) -> List<Text> {
  @listed.keys().filter(name => @covered.has((day, name))).sorted()
}

fn Household.price_on(self, day: Text) -> F64 {
  if not @has_ppo or not @span.has(day) { return 0.0 }
  is_spouse = @covered_on(day).map(name => @listed[name].is_spouse)
  100.0 + F64(200 * Int(is_spouse.has(true)) + 100 * Int(is_spouse.has(false)))
}

// Returns everyone who has PPO through this form, going by its statement.
fn Household.check_statement(self, day: Text) -> List<Text> {
  statement = json.parse(@employee.statement_on(day).body)
  expect statement.at("monthly_total").float() == @price_on(day)
  for i, first in firsts() {
    expect statement.at("charges").item(i).at("amount").float() == @price_on(first)
  }

  var names = List<Text>()
  for line in statement.at("health").items() {
    for each in line.at("covered_dependents").items() { names.push(each.at("name").text()) }
    expect names.sorted() == @covered_on(day)
    names.push(@name())
  }

  names
}

// Everyone who is wanted on the plan that day has it exactly once.
fn check_day(all: [Household], day: Text) {
  wanted = all.filter(each => each.has_ppo and each.span.has(day)).flat_map(each => {
    [each.name()]
      + each.listed.keys().filter(name => each.counts(name, day) and each.listed[name].is_attached)
  })

  expect all.flat_map(each => each.check_statement(day)).sorted() == Set.of(wanted).keys().sorted()
}

// Staff see each pair of forms that list a child on the same day.
fn check_conflicts(all: [Household], child: Text) {
  expected = List.filled_by(all.size, at => all[..at].count(other => {
    shown_dates.any(day => all[at].counts(child, day) and other.counts(child, day))
  }))

  expect scene.conflict_list().count(line => line.count("/{child}") == 2) == expected.sum()
}

// ## The walk

test "the rules hold on each day, after each of many random events" {
  set_time_limit(10m)
  by_birthday = each(false, true)
  with_server(() => {
    open_year(if by_birthday { `{"shared_child":"earlier_birthday"}` } else { `{}` })
    employees = [hire("Ann", "1986-02-10"), hire("Bo", "1984-11-05"), hire("Cy", "1990-01-31")]
    children = [kid("Tim", ssn: "219-09-9998"), kid("Zoe")]
    for employee in employees { _ = employee.choose(ppo) }

    var all = employees.map(employee => Household { employee: employee.by_staff() })
    var rng = random.new(u64(Int(by_birthday)))
    for step in 0..300 {
      (edited, is_spouse, date) = (rng.below(3), rng.below(2) == 0, pick(edit rng, event_dates))
      someone = if is_spouse { pick(edit rng, employees).entry } else { pick(edit rng, children) }
      before = copy all
      action = rng.below(20)
      edit household = all[edited]
      match action {
        0..=4 => household.list(someone, is_spouse, date)
        5 | 6 => household.end(someone.name, pick<Text>(edit rng, ["divorce", "death"]), date)
        7 => household.date_form("leave", date)
        8 => household.date_form("hire", date)
        9..=12 => household.take_back(edit rng)
        13 | 14 => household.list(someone, is_spouse, none)
        15..=17 => household.choose(edit rng)
        18 => if household.win_a_conflict(step) is some(name) {
          replace_choices(edit all, edited, name)
        }
        else => if household.listed.swap_remove(someone.name) is some(removed) {
          expect household.employee.remove(removed.id).status() == 200
        }
      }

      pick_winners(edit all, edited, by_birthday)
      for day in shown_dates {
        if rng.below(3) == 0 { check_day(all, day) }

        // The model decides every day again, and still no event but a hire reaches back.
        if action <= 7 and day < date {
          expect all.map(each => each.covered_on(day)) == before.map(each => each.covered_on(day))
        }
      }

      for child in children { check_conflicts(all, child.name) }
    }
  })
}

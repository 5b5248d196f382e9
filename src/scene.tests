// Helpers for the tests that run the real server beside an empty database, on a simulated network
// and clock. The clock starts on 2027-03-01.
import json
import random
import sql
import server/db { Schema }
import server/scenarios { Reply, TestClient, as_user }
import server/test_db
import ./database
import ./main

const admin_token: Str = "the admin's token for tests"

pub fn with_server(scene: fn()) {
  test_db.run(main.main, database.Migrations.steps, settings: ["ADMIN_TOKEN={admin_token}"], scene)
}

// The server starts on rows that were saved when there were only this many migrations.
pub fn with_upgraded_server(migrations: Size, inserts: [Sql], scene: fn()) {
  steps = database.Migrations.steps[..migrations]
  test_db.run(main.main, steps, settings: ["ADMIN_TOKEN={admin_token}"], inserts: inserts, scene)
}

// ## Callers

pub fn with_token(name: Str, token: Str) -> TestClient {
  as_user(name).with_header("authorization", "Bearer {token}")
}

pub fn admin() -> TestClient { with_token("admin", admin_token) }

// A person as a test types them in.
pub data Entry { name: Text, birth_date: Text, ssn: Text? = none }
pub Entry is json.Json

pub fn kid(name: Str, born: Str = "2015-04-02", ssn: Str? = none) -> Entry {
  Entry { name, birth_date: born, ssn }
}

pub fn adult(name: Str, born: Str = "1984-03-03", ssn: Str? = none) -> Entry {
  Entry { name, birth_date: born, ssn }
}

pub data Employee { id: Int, client: TestClient, entry: Entry, year: Int = 2027 }

// Each name gets a number of its own.
pub fn hire(name: Str, born: Str = "1985-06-15") -> Employee {
  number = name.bytes.sum(byte => Int(byte)) * 1000 + Int(name[0])
  entry = Entry { name, birth_date: born, ssn: "2{number.zero_pad(8)}" }
  id = admin().post("/employees", json.encode(entry)).int_at("id")
  token = admin().post("/accounts/{id}/token", "").text_at("token")
  Employee { id, client: with_token(name, token), entry }
}

// ## Plan years

// The ids that `open_year` gives its plans.
pub const ppo = 1
pub const hmo = 2
pub const dental = 3
pub const life = 4

pub const march: Str = `{"opens_at":"2027-03-01T00:00:00Z","closes_at":"2027-04-01T00:00:00Z"}`

// Sets up the plan year that starts on 2027-07-01, whose window is open for March.
pub fn open_year(rules: Str = `{}`, starts_on: Str = "2027-07-01") {
  year =
    `{"year":2027,"starts_on":"` + starts_on + `","window":` + march + `,"rules":` + rules + `}`
  expect admin().post("/years", year).status() == 201
  expect add_health_plan("PPO", "medical", 100).int_at("id") == ppo
  expect add_health_plan("HMO", "medical", 50).int_at("id") == hmo
  expect add_health_plan("Dental", "dental", 10).int_at("id") == dental
  expect add_life_plan("Life").int_at("id") == life
}

// It costs 3 times `price` with a spouse, twice with children, and 4 times with both.
pub fn add_health_plan(name: Str, kind: Str, price: Int, year: Int = 2027) -> Reply {
  prices = json.object()
    .put("employee_only", price)
    .put("employee_and_spouse", price * 3)
    .put("employee_and_children", price * 2)
    .put("family", price * 4)
  plan = json.object().put("name", name).put("kind", kind).object("monthly_prices", prices)
  admin().post("/years/{year}/health-plans", plan.finish())
}

pub fn add_life_plan(name: Str, year: Int = 2027) -> Reply {
  plan = "\{\"name\":\"{name}\",\"payout\":100000,\"monthly_price\":7.50}"
  admin().post("/years/{year}/life-plans", plan)
}

pub data Plans { ppo: Int, life: Int }

// Sets up another plan year, with the same window and its own PPO and Life.
pub fn open_another_year(year: Int, starts_on: Str, rules: Str = `{}`) -> Plans {
  terms = "\{\"year\":{year},\"starts_on\":\"{starts_on}\",\"window\":{march},\"rules\":{rules}}"
  expect admin().post("/years", terms).status() == 201
  Plans {
    ppo: add_health_plan("PPO", "medical", 100, year).int_at("id"),
    life: add_life_plan("Life", year).int_at("id"),
  }
}

// The year starts on 2026-07-01, and its window is open until `close_window`.
pub fn in_plan_year(scene: fn()) {
  with_server(() => {
    open_year(starts_on: "2026-07-01")
    scene()
  })
}

// Makes today 2027-01-07.
pub fn close_window() {
  scenarios.move_clock(-24h * 53)
  june = `{"opens_at":"2026-06-01T00:00:00Z","closes_at":"2026-07-01T00:00:00Z"}`
  expect admin().put("/years/2027/window", june).status() == 200
}

// Makes today 2027-01-07, with these years' windows open.
pub fn open_in_january(years: [Int] = [2027]) {
  scenarios.move_clock(-24h * 53)
  january = `{"opens_at":"2027-01-01T00:00:00Z","closes_at":"2027-02-01T00:00:00Z"}`
  for year in years {
    expect admin().put("/years/{year}/window", january).status() == 200
  }
}

// ## Forms

pub fn Employee.in_year(self, year: Int) -> Employee { Employee { ..copy self, year } }

pub fn Employee.form(self) -> Text { "/years/{@year}/forms/{@id}" }

pub fn Employee.statement(self) -> Reply { @client.get("{@form()}/statement") }

pub fn Employee.statement_on(self, date: Str) -> Reply {
  @client.get("{@form()}/statement?on={date}")
}

pub fn Employee.year_total(self) -> Text { @statement().json_at("year_total") }

pub fn Employee.history(self) -> Reply { @client.get("{@form()}/history") }

// For showing that nothing was saved. The statement has the revision.
pub fn Employee.statement_and_history(self) -> (Text, Text) { (@statement().body, @history().body) }

pub fn Employee.try_to_list(self, entry: Entry, relationship: Str) -> Reply {
  var listing = json.object().put("name", entry.name).put("birth_date", entry.birth_date)
  if entry.ssn is some(ssn) { listing = listing.put("ssn", ssn) }
  @client.post("{@form()}/family", listing.put("relationship", relationship).finish())
}

// Returns the new member's id.
pub fn Employee.list(self, entry: Entry, relationship: Str = "child") -> Int {
  reply = @try_to_list(entry, relationship)
  reply.int_at("statement.family.{reply.int_at("statement.family.size") - 1}.member_id")
}

pub fn Employee.correct(self, member_id: Int, patch: Str) -> Reply {
  @client.patch("{@form()}/family/{member_id}", patch)
}

pub fn Employee.remove(self, member_id: Int) -> Reply {
  @client.delete("{@form()}/family/{member_id}")
}

pub fn Employee.choose(self, plan_id: Int, dependents: [Int] = []) -> Reply {
  @client.put("{@form()}/health/{plan_id}", json.object().put("dependents", dependents).finish())
}

pub fn Employee.drop(self, plan_id: Int) -> Reply { @client.delete("{@form()}/health/{plan_id}") }

// Sums up a health plan on the statement, as in "family 400.00 Bo Tim".
pub fn Employee.coverage(self, at: Int = 0, on: Str? = none) -> Text {
  (statement, line) =
    (if on is some(date) { @statement_on(date) } else { @statement() }, "health.{at}")
  var summary = "{statement.text_at("{line}.level")} {statement.json_at("{line}.monthly_price")}"
  for i in 0..statement.int_at("{line}.covered_dependents.size") {
    summary.add(" {statement.text_at("{line}.covered_dependents.{i}.name")}")
  }

  summary
}

pub fn alone_on_ppo(name: Str) -> Employee {
  employee = hire(name)
  expect employee.choose(ppo).status() == 200
  employee
}

// Two coworkers who list each other. Ann's birthday comes first in the year.
pub fn married_couple() -> (Employee, Employee) {
  (ann, bo) = (hire("Ann", "1986-02-10"), hire("Bo", "1984-11-05"))
  _ = ann.list(bo.entry, "spouse")
  _ = bo.list(ann.entry, "spouse")
  (ann, bo)
}

// The member id that each of that couple gives the other.
pub const spouse = 1

// Tangles that couple's children so that, under the birthday rule, settling their forms once more
// would move a child. Ann's Tim could be either of Bo's two, and her Rosa has the number of one.
// Returns the id of Bo's other Tim, who is on no plan, and whose number is 219-09-9999.
pub fn tangle_children(ann: Employee, bo: Employee) -> Int {
  _ = ann.choose(ppo, [ann.list(kid("Tim")), ann.list(kid("Rosa", ssn: "219-09-9998"))])
  _ = bo.choose(ppo, [bo.list(kid("Tim", ssn: "219-09-9998"))])
  bo.list(kid("Tim", ssn: "219-09-9999"))
}

pub fn share(member_id: Int, percent: Str) -> Text {
  "\{\"payee\":\{\"member\":{member_id}},\"percent\":{percent}}"
}

pub fn Employee.designate(self, shares: [Text], plan_id: Int = life) -> Reply {
  @client.put("{@form()}/life/{plan_id}", `{"beneficiaries":[` + shares.join(",") + `]}`)
}

pub fn Employee.confirm(self, revision: Int) -> Reply {
  @client.post("{@form()}/life/{life}/confirm", json.object().put("revision", revision).finish())
}

// Sums up the life plan on the statement, as in "Bo 60.00, Tim 40.00, to confirm".
pub fn Employee.beneficiaries(self) -> Text {
  statement = @statement()
  var parts = List.filled_by(statement.int_at("life.0.beneficiaries.size"), i => {
    line = "life.0.beneficiaries.{i}"
    "{statement.text_at("{line}.name")} {statement.json_at("{line}.percent")}"
  })

  if statement.json_at("life.0.needs_confirmation") == "true" { parts.push("to confirm") }
  parts.join(", ")
}

// The same form, as staff call it.
pub fn Employee.by_staff(self) -> Employee { Employee { ..copy self, client: admin() } }

// ## Life events

// `about` is the rest of the body, from `newcomer` or `member`.
pub fn Employee.report(self, kind: Str, date: Str, about: Str = "") -> Reply {
  @client.post("{@form()}/events", "\{\"kind\":\"{kind}\",\"date\":\"{date}\"{about}}")
}

pub fn Employee.take_back(self, event_id: Int) -> Reply {
  @client.delete("{@form()}/events/{event_id}")
}

pub fn newcomer(entry: Entry, relationship: Str, plans: [Int] = [ppo]) -> Text {
  var listing = json.object().put("name", entry.name).put("birth_date", entry.birth_date)
  if entry.ssn is some(ssn) { listing = listing.put("ssn", ssn) }
  `,"member":` + listing.put("relationship", relationship).put("health_plans", plans).finish()
}

pub fn member(id: Int) -> Text { ",\"member_id\":{id}" }

pub fn events() -> Reply { admin().get("/years/2027/events") }

pub fn event_id(at: Int) -> Int { events().int_at("items.{at}.id") }

// ## Conflicts

// `cover_with` is the employee whom staff choose. Without one, they accept the conflict as it is.
pub fn resolve(
  conflict_id: Int,
  cover_with: Int?,
  year: Int = 2027,
  caller: TestClient = admin(),
) -> Reply {
  body = if cover_with is some(id) { json.object().put("cover_with", id) } else { json.object() }
  caller.post("/years/{year}/conflicts/{conflict_id}/resolve", body.finish())
}

// Sums up each conflict, as in "open listed_twice Ann/Tim Bo/Tim".
pub fn conflict_list(query: Str = "") -> List<Text> {
  reply = admin().get("/years/2027/conflicts{query}")
  List.filled_by(reply.int_at("items.size"), i => {
    at = "items.{i}.conflict"
    sides = ["first", "second"].map(side => {
      "{reply.text_at("{at}.{side}.employee_name")}/{reply.text_at("{at}.{side}.name")}"
    })

    "{reply.text_at("items.{i}.status")} {reply.text_at("{at}.kind")} {sides.join(" ")}"
  })
}

// ## Replies and random choices

pub fn refusal(reply: Reply) -> Text { "{reply.status()} {reply.text_at("code")}" }

pub fn messages(reply: Reply, path: Str = "consequences") -> List<Text> {
  List.filled_by(reply.int_at("{path}.size"), i => reply.text_at("{path}.{i}.message"))
}

pub fn pick<T: Copy + Owned>(edit rng: random.Rng, choices: [T]) -> T {
  choices[rng.below(choices.size)]
}

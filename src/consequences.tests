import ./days { Days }
import ./form { Cover, dated, list_on }
import ./offer { Prices, Window, Year }
import ./person { Employee, date, someone }
import ./shares { Share }

const ppo = 1
const life = 2

fn offered() -> Offer {
  window = Window { opens_at: Moment.epoch(), closes_at: Moment.epoch() }
  monthly_prices = Prices {
    employee_only: 100,
    employee_and_spouse: 300,
    employee_and_children: 200,
    family: 400,
  }

  Offer {
    terms: Year { year: 2026, starts_on: date("2026-07-01"), window },
    health_plans: [HealthPlan { id: ppo, name: "PPO", kind: :medical, monthly_prices }],
    life_plans: [LifePlan { id: life, name: "Life", payout: 1000, monthly_price: 5 }],
  }
}

fn day(text: Str) -> days.Day { date(text).day_number() }

// Tim is attached to PPO, and covered on these days.
fn ann_with_tim(covered: [Days]) -> Form {
  employee = Employee { id: 2, person: someone("Ann", "1986-02-10", "219-09-9999") }
  var form = Form { employee, health_plans: Set.of([ppo]) }
  list_on(edit form, someone("Tim", "2015-04-02"), :child)
  form.family[0].attached.add(ppo)
  form.family[0].covered = Set.of(covered.map(days => Cover { plan_id: ppo, days }))
  form
}

fn summary(before: Form, after: Form) -> List<Text> {
  between(before, after, offered()).map(each => match (each.from, each.until) {
    (some(from), some(until)) => "{each.kind} {from} {until}"
    else => "{each.kind}"
  })
}

test "a change in cover or price gives its dates, unless it's for the whole year" {
  (waiting, always) = (ann_with_tim([]), ann_with_tim([Days {}]))
  autumn = ann_with_tim([Days { from: day("2026-09-01"), until: day("2026-11-30") }])
  expect summary(waiting, always) == ["covered", "level_changed"]
  expect between(waiting, autumn, offered())[0].message
    == "You cover Tim under PPO. That applies from 2026-09-01 through 2026-11-30."
  expect summary(autumn, always) == [
    "covered 2026-07-01 2026-08-31",
    "level_changed 2026-07-01 2026-08-31",
    "covered 2026-12-01 2027-06-30",
    "level_changed 2026-12-01 2027-06-30",
  ]

  var dropped = copy autumn
  dropped.drop_health(ppo)
  expect summary(autumn, dropped) == ["dropped"]
}

test "a life plan is taken for the days that its form counts, and its shares have no dates" {
  before = Form { ..ann_with_tim([]), dates: dated(from: day("2026-12-15")) }
  var after = copy before
  after.choose_life(life, [Share { payee: :estate, percent: 100 }])
  expect summary(before, after) == ["enrolled 2026-12-15 2027-06-30", "shares_set"]
}

// A death or a divorce reaches the employee's forms for later years.
import server/scenarios { Reply }
import ./life_events { close_window, event_id, in_plan_year, messages, year_total }
import ./scene { Employee, Plans, admin, hire, kid, life, member, open_another_year, ppo, share }

with scenarios

const hal = 1

// Returns Ann's forms for this year and the next, which both cover Hal and pay him. The next year's
// window hasn't opened.
fn married_in_both_years() -> (Employee, Employee) {
  (ann, next_year) = (hire("Ann"), open_another_year(2028, "2027-07-01"))
  next = ann.in_year(2028)
  _ = ann.list(kid("Hal Lee", "1984-01-01", "219-09-2222"), "spouse")
  _ = next.list(kid("Hal Lee", "1984-01-01"), "spouse")
  for (form, plans) in [(ann, Plans { ppo, life }), (next, next_year)] {
    _ = (form.choose(plans.ppo, [hal]), form.designate([share(hal, "100")], plans.life))
    expect year_total(form) == "3690.00"
  }

  close_window()
  (ann, next)
}

fn history(employee: Employee) -> Reply { employee.client.get("{employee.form()}/history") }

test "a death removes the person from next year's form, and taking it back doesn't undo that" {
  in_plan_year(() => {
    (ann, next) = married_in_both_years()
    reply = ann.report("death", "2026-12-20", member(hal))
    expect reply.status() == 201 and reply.json_at("statement") == ann.statement().body
    expect reply.json_at("consequences") == history(ann).json_at("items.0.consequences")
    expect year_total(ann) == "2490.00"
    expect year_total(next) == "1290.00" and next.statement().json_at("family") == "[]"
    expect next.beneficiaries() == "the estate of Ann 100.00, to confirm"
    expect admin().get("/years/2028/unconfirmed").int_at("items.0.employee_id") == ann.id
    expect history(next).text_at("items.0.cause") == "employee"
    expect messages(history(next), "items.0.consequences") == [
      "Hal Lee was removed.",
      "Hal Lee was taken off PPO.",
      "PPO changed from employee and spouse, at $300.00 a month, to employee only, at $100.00 a month.",
      "Life now pays 100.00% to the estate of Ann. Please confirm that, or change it.",
    ]

    before = (next.statement().body, history(next).body)
    expect ann.by_staff().take_back(event_id(0)).status() == 200
    expect year_total(ann) == "3690.00"
    expect (next.statement().body, history(next).body) == before
  })
}

test "a divorce takes the person off next year's health plans, and flags their shares" {
  in_plan_year(() => {
    (ann, next) = married_in_both_years()
    expect ann.report("divorce", "2026-12-20", member(hal)).status() == 201
    expect year_total(ann) == "2490.00"
    expect year_total(next) == "1290.00" and next.coverage() == "employee_only 100.00"
    expect next.statement().text_at("family.0.name") == "Hal Lee"
    expect next.beneficiaries() == "Hal Lee 100.00, to confirm"
    expect messages(history(next), "items.0.consequences") == [
      "Hal Lee was taken off PPO.",
      "PPO changed from employee and spouse, at $300.00 a month, to employee only, at $100.00 a month.",
      "Life now pays 100.00% to Hal Lee. Please confirm that, or change it.",
    ]
  })
}

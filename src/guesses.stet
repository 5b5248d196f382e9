// Limits guesses at a hidden Social Security number. The way in which a request is refused shows
// whether its number matched, and a refusal leaves nothing in the history or the quota of edits.
import error
import json
import server/http
import server/rate
import ./access
import ./life_events
import ./offer

const refusals = rate.Rate { name: "guesses", n: 100, per: 24h, burst: 100 }

const events_route = "/years/:year/forms/:employee_id/events"

const routes_with_numbers: List<Text> = [
  "/employees",
  "/employees/:id",
  "/years/:year/forms/:employee_id/family",
  "/years/:year/forms/:employee_id/family/:member_id",
  events_route,
]

// This counts outside the route, since a change that's refused can keep nothing.
pub data Limited { max_body: Size }

pub Limited is http.Order<Text> {
  fn answer(self, edit arrived: http.Arrived<Text>, steps: http.OrderSteps<Text>) -> http.Response {
    arrived.require_path()
    route = arrived.require_route()
    if route.method is not "POST" | "PATCH" or not routes_with_numbers.has(arrived.pattern(route)) {
      return arrived.run(steps, route)
    }

    caller = arrived.caller() else return arrived.run(steps, route)
    if arrived.pattern(route) == events_route {
      arrived.read_body(steps, @max_body)
      if adds_nobody(arrived.body()) { return arrived.run(steps, route) }
    }

    (allowance, is_adding) = (access.allowance_of(caller), route.method == "POST")

    // It's charged first, so that guesses which come together can't all get in.
    receipt =
      rate.try_charge(refusals, allowance, 1) else fail rate.over_limit_error(refusals, allowance)
    reply = arrived.run(steps, route) catch e {
      if is_free(e, is_adding) { rate.refund(refusals, receipt) } else { rate.commit(receipt) }
      fail e
    }

    rate.refund(refusals, receipt)
    reply
  }
}

// A body that can't be read is taken to have a number. So is one that repeats a field.
fn adds_nobody(body: [u8]) -> Bool {
  event = json.parse(body) catch _ { return false }

  // The route refuses an unknown kind before it compares any number.
  kind = event.at("kind").decode<life_events.Kind>() catch _ { return true }
  not kind.adds_member or not event.at("member").has_value()
}

// The refusal of a late number for an entry that has another. Unlike the other `window_closed`
// refusals, it rules out a guess, and so uses a try.
pub fn wrong_late_number() -> error.Error {
  error.with_field(offer.window_closed("Only the benefits staff can replace it now."), "ssn")
}

// A refusal that's free whatever the number is has to be made before the number is compared.
fn is_free(refusal: error.Error, is_adding: Bool) -> Bool {
  // The database only sees a value afterward, so its 400 would show that a guess was wrong.
  if refusal.status is 400 | 404 { return refusal.source is not :store }

  match refusal.client_code() {
    "window_closed" => refusal.public_message() != wrong_late_number().public_message()
    "not_enrolled" | "not_eligible" | "too_many_members" => true
    "already_listed" | "ssn_taken" => is_adding  // An import can be run again.
    else => false
  }
}

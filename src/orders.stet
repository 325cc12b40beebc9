// Turns what a skipper asks for into their boat's plan, and says why if it's refused.
import error
import json { Json }
import server/http { Request, Response }
import ./boat { Boat, Litres, Plan, Refusal }
import ./day
import ./pattern { Legs, Pattern }

pub data Search { pattern: Pattern }
pub type Order = search(Search) | return_home | hold
pub Order is Json { tag = :member("action") }

pub fn give(edit ordered: Boat, order: Order) {
  carry_out(edit ordered, order) catch refusal {
    if order is :search(asked) and legs_that_fit(ordered, asked.pattern) is some(legs) {
      fail error.with_attachment(refusal, legs_key, "{legs}".into_bytes())
    }

    fail refusal
  }
}

fn carry_out(edit ordered: Boat, order: Order) {
  plan = plan_for(order)
  ordered.order(plan) catch refusal { fail explain(refusal) }
}

// The most legs with which the boat would take this pattern, or 0 if no number would do.
fn legs_that_fit(ordered: Boat, asked: Pattern) -> Int? {
  claim (result is not none) == (asked is :parallel_track(_) | :expanding_square(_))
  claim if result is some(most) {
    (most == 0 or (1 <= most <= 100 and takes(ordered, asked, most)))
      and every more in most + 1..=100 { not takes(ordered, asked, more) }
  }

  if asked.with_legs(1) is none { return none }
  for legs in reverse 1..=pattern.max_legs {
    if takes(copy ordered, asked, legs) { return legs }
  }

  0
}

// This gives the order to a copy of the boat, so it can't disagree with a real one.
fn takes(take stand_in: Boat, asked: Pattern, legs: Legs) -> Bool {
  resized = asked.with_legs(legs) else return false
  carry_out(edit stand_in, :search(Search { pattern: resized })) catch _ { return false }
  true
}

fn plan_for(order: Order) -> Plan {
  match order {
    :hold => :hold
    :return_home => :return_home
    :search(asked) => :search(
      asked.pattern.track()
        else fail error.new(422, "The pattern leaves the chart.", code: "off_chart")
    )
  }
}

fn explain(refusal: Refusal) -> error.Error {
  match refusal {
    :no_area => error.new(422, "The coordinator hasn't given this boat an area.", code: "no_area")
    :outside_area => error.new(422, "The pattern leaves this boat's area.", code: "outside_area")
    :short_of_fuel(needed_ml, aboard_ml) => error.new(
      422,
      "It takes {Litres.units(needed_ml)} litres to sail the pattern and get home, and the boat has {Litres.units(aboard_ml)}.",
      code: "short_of_fuel",
    )
    :too_long(minutes) => error.new(
      422,
      "It takes {minutes} minutes to reach and sail the pattern, and a round has {day.round_minutes}.",
      code: "too_long",
    )
  }
}

// An error's own message can't hold a name, and it has no field for the legs. So these are attached
// to it, for `respond_to`.
const legs_key = "legs_that_fit"
const boat_key = "boat"

pub fn naming_boat(refusal: error.Error, number: Int, name: Str) -> error.Error {
  error.with_attachment(refusal, boat_key, "Boat {number} ({name})".into_bytes())
}

fn attached(failure: error.Error, key: Str) -> Text? {
  (_, value) = try failure.attachments().first_where(((name, _)) => name == key)
  copy try value.utf8()
}

data RefusalView is Json { error: Text, message: Text, legs_that_fit: Int? }

// The usual response to a failure, with whatever was attached to a refused pattern.
pub fn respond_to(request: Request, failure: error.Error) -> Response {
  if failure.attachments().is_empty() { return http.coded_errors(request, failure) }
  reason = failure.public_message()
  shown = RefusalView {
    error: failure.client_code(),
    message: if attached(failure, boat_key) is some(which) { "{which}: {reason}" } else { reason },
    legs_that_fit: attached(failure, legs_key)?.to_int(),
  }

  http.json(failure.status, json.encode(shown))
}

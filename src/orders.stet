// Turns what a skipper asks for into their boat's plan, and says why if it's refused.
import error
import json { Json }
import ./boat { Boat, Litres, Plan, Refusal }
import ./day
import ./pattern { Pattern }

pub data Search { pattern: Pattern }
pub type Order = search(Search) | return_home | hold
pub Order is Json { tag = :member("action") }

pub fn give(edit ordered: Boat, order: Order) {
  plan = plan_for(order)
  ordered.order(plan) catch refusal { fail explain(refusal) }
}

fn plan_for(order: Order) -> Plan {
  match order {
    :hold => :hold
    :return_home => :return_home
    :search(asked) => :search(
      asked.pattern.track()
        else fail error.new(422, "The pattern leaves the chart.", code: "off_chart")
    )
  }
}

fn explain(refusal: Refusal) -> error.Error {
  match refusal {
    :no_area => error.new(422, "The coordinator hasn't given this boat an area.", code: "no_area")
    :outside_area => error.new(422, "The pattern leaves this boat's area.", code: "outside_area")
    :short_of_fuel(needed_ml, aboard_ml) => error.new(
      422,
      "It takes {Litres.units(needed_ml)} litres to sail the pattern and get home, and the boat has {Litres.units(aboard_ml)}.",
      code: "short_of_fuel",
    )
    :too_long(minutes) => error.new(
      422,
      "It takes {minutes} minutes to reach and sail the pattern, and a round has {day.round_minutes}.",
      code: "too_long",
    )
  }
}

// Turns what a skipper asks for into their boat's plan, and says why if it's refused.
import json { Json }
import ./boat { Boat, Plan, Refusal }
import ./pattern { Legs, Pattern }
import ./person { Name }

pub data Search { pattern: Pattern }
pub type Order = search(Search) | return_home | hold
pub Order is Json { tag = :member("action") }

// A refused order. `legs_that_fit` is none if its pattern has no legs, and `boat` is none unless
// the order was in a trial.
pub data Refused { reason: Refusal, legs_that_fit: Int?, boat: NamedBoat? = none }
pub data NamedBoat { number: Int, name: Name }

pub fn give(edit ordered: Boat, order: Order) {
  carry_out(edit ordered, order) catch reason {
    most = if order is :search(asked) { legs_that_fit(ordered, asked.pattern) } else { none }
    fail Refused { reason, legs_that_fit: most }
  }
}

fn carry_out(edit ordered: Boat, order: Order) {
  plan: Plan = match order {
    :hold => :hold
    :return_home => :return_home
    :search(asked) => :search(asked.pattern.track() else fail Refusal.off_chart)
  }

  ordered.order(plan)
}

// The most legs with which the boat would take this pattern, or 0 if no number would do.
fn legs_that_fit(ordered: Boat, asked: Pattern) -> Int? {
  claim (result is not none) == (asked is :parallel_track(_) | :expanding_square(_))
  claim if result is some(most) {
    (most == 0 or (1 <= most <= 100 and takes(ordered, asked, most)))
      and every more in most + 1..=100 { not takes(ordered, asked, more) }
  }

  if asked.with_legs(1) is none { return none }
  for legs in reverse 1..=pattern.max_legs {
    if takes(copy ordered, asked, legs) { return legs }
  }

  0
}

// This gives the order to a copy of the boat, so it can't disagree with a real one.
fn takes(take stand_in: Boat, asked: Pattern, legs: Legs) -> Bool {
  resized = asked.with_legs(legs) else return false
  carry_out(edit stand_in, :search(Search { pattern: resized })) catch _ { return false }
  true
}

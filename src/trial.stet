// Areas and orders that are only tried, on a copy of an exercise.
import error
import json { Json }
import ./exercise { Exercise }
import ./orders { Order }
import ./sea { Area }

pub data Change { number: Int, area: Area?, order: Order? }
pub data Trial is Json { boats: List<Change> }

// The exercise as it would be, had each area been assigned and then each order given.
pub fn Trial.applied_to(self, take planned: Exercise) -> Exercise {
  for i, change in @boats {
    _ = planned.boat(change.number)
    if @boats[..i].any(earlier => earlier.number == change.number) {
      fail error.bad_request("Boat {change.number} is listed twice.")
    }
  }

  for Change { number, area, order } in @boats {
    edit tried = planned.boat(number)
    if area is some(assigned) { tried.assign(assigned) }
    if order is some(given) {
      orders.give(edit tried, given) catch refusal {
        fail orders.naming_boat(refusal, number, tried.name)
      }
    }
  }

  planned
}

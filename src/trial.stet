// Areas and orders that are only tried, on a copy of an exercise.
import error
import json { Json }
import ./boat { Boat }
import ./exercise { Exercise }
import ./orders { NamedBoat, Order, Refused }
import ./sea { Area }

pub data Change { number: Int, area: Area?, order: Order? }
pub data Trial is Json { boats: List<Change> }

// The exercise as it would be, had each area been assigned and then each order given.
pub fn Trial.applied_to(self, actual: Exercise) -> Exercise {
  // Each listed boat has its own change, and all else is as it was.
  claim if succeeds {
    result == Exercise { ..actual, boats: result.boats } and result.boats.size == actual.boats.size
  }

  claim if succeeds {
    every change in @boats {
      1 <= change.number <= actual.boats.size
        and result.boats[change.number - 1] == change.made_to(actual.boats[change.number - 1])
    }
  }

  claim if succeeds {
    every i in 0..actual.boats.size {
      result.boats[i] == actual.boats[i] or any change in @boats { change.number == i + 1 }
    }
  }

  @check_numbers(actual)
  var tried = actual
  for change in @boats {
    tried.boats[change.number - 1] = change.made_to(actual.boats[change.number - 1])
  }

  tried
}

fn Trial.check_numbers(self, actual: Exercise) {
  claim succeeds == every i in 0..@boats.size {
    1 <= @boats[i].number <= actual.boats.size
      and every j in 0..i { @boats[j].number != @boats[i].number }
  }

  for i, change in @boats {
    _ = actual.boat(change.number)
    if @boats[..i].any(earlier => earlier.number == change.number) {
      fail error.bad_request("Boat {change.number} is listed twice.")
    }
  }
}

pub fn Change.made_to(self, actual: Boat) -> Boat {
  var tried = actual
  if @area is some(area) { tried.assign(area) }
  if @order is some(order) {
    orders.give(edit tried, order) catch refused {
      fail Refused { ..refused, boat: NamedBoat { number: @number, name: actual.name } }
    }
  }

  tried
}

// An exercise, as its crew knows it.
import error
import ./boat { Boat }
import ./logbook { Logbook }
import ./person { Name, Person }

const max_boats = 8

// Boats are numbered from 1, and are never removed.
pub data Exercise {
  title: Name,
  coordinator: Person,
  is_seed_chosen: Bool,
  log: Logbook,
  boats: List<Boat> = [],
}

pub fn Exercise.has_in_crew(self, member_id: Str) -> Bool {
  @coordinator.id == member_id or @boats.any(boat => boat.has_skipper(member_id))
}

pub fn Exercise.boat(self, number: Int) -> edit Boat fails error.Error {
  if not 1 <= number <= @boats.size { fail error.not_found("There's no such boat.") }
  @boats[number - 1]
}

// An order names its round, so that one planned from an old chart isn't sailed by mistake.
pub fn Exercise.check_open(self, round: Int) {
  open = @log.rounds.size + 1
  if round != open {
    fail error.conflict("The open round is {open}.", code: "wrong_round")
  }
}

// Returns the boat's number.
pub fn Exercise.add_boat(edit self, take added: Boat) -> Int {
  if @boats.size >= max_boats {
    fail error.conflict("An exercise has at most {max_boats} boats.", code: "too_many_boats")
  }

  @boats.push(added)
  @boats.size
}

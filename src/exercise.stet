// An exercise, as its crew knows it.
import error
import json { Json }
import ./boat { Boat }
import ./day
import ./logbook { Find, Fix, Logbook, Round }
import ./person { Name, Person }
import ./report { Report }
import ./sweep { Sweep }
import ./truth { Truth }

const max_boats = 8

// Boats are numbered from 1, and are never removed.
pub data Exercise {
  title: Name,
  coordinator: Person,
  is_seed_chosen: Bool,
  log: Logbook,
  boats: List<Boat> = [],
  is_called_off: Bool = false,
}

pub type Status = searching | found | out_of_daylight | called_off
pub Status is Json

pub fn Exercise.status(self) -> Status {
  if @log.find() is not none { return :found }
  if @is_called_off { return :called_off }
  if @log.rounds.size >= day.round_count { :out_of_daylight } else { :searching }
}

pub fn Exercise.check_searching(self) {
  if @status() is not :searching { fail error.conflict("The exercise is over.", code: "over") }
}

pub fn Exercise.has_in_crew(self, member_id: Str) -> Bool {
  @coordinator.id == member_id or @boats.any(boat => boat.has_skipper(member_id))
}

pub fn Exercise.boat(self, number: Int) -> edit Boat fails error.Error {
  if not 1 <= number <= @boats.size { fail error.not_found("There's no such boat.") }
  @boats[number - 1]
}

// A request names its round, so that an order planned from an old chart isn't sailed by mistake,
// and a round that's closed twice doesn't take the next one with it.
pub fn Exercise.check_open(self, round: Int) {
  @check_searching()
  open = @log.rounds.size + 1
  if round != open {
    fail error.conflict("The open round is {open}.", code: "wrong_round")
  }
}

// The same search from the launch, with the same boats and their present skippers.
pub fn Exercise.afresh(self, title: Name) -> Exercise {
  Exercise {
    title,
    coordinator: @coordinator,
    is_seed_chosen: true,
    log: Logbook { briefing: @log.briefing },
    boats: @boats.map(used => Boat(used.name, used.class, used.skipper)),
  }
}

// Returns the boat's number.
pub fn Exercise.add_boat(edit self, take added: Boat) -> Int {
  @check_searching()
  if @boats.size >= max_boats {
    fail error.conflict("An exercise has at most {max_boats} boats.", code: "too_many_boats")
  }

  @boats.push(added)
  @boats.size
}

// The sweeps that the boats' plans make in the open round.
pub fn Exercise.planned_sweeps(self) -> List<Sweep> {
  // Each boat that searches has one, along its own track, and there are no others.
  claim result.size == @boats.count(each_boat => each_boat.plan is :search(_))
  claim every i in 0..@boats.size {
    if @boats[i].plan is :search(track) {
      any sailed in result { sailed.boat == i + 1 and sailed.track == track }
    }
  }

  var sweeps = List<Sweep>()
  for i, each_boat in @boats {
    if each_boat.planned_sweep(i + 1, @log.minute(), @log.briefing.visibility) is some(sailed) {
      sweeps.push(sailed)
    }
  }

  sweeps
}

// Sails every boat's plan, and logs what came of it.
pub fn Exercise.play(edit self, round: Int, real: Truth) {
  // The log gains the round's own sweeps, report and find.
  claim if succeeds {
    @log.rounds.last() is some(played)
      and played.sweeps == (old self).planned_sweeps()
      and played.report == real.report_in(@log.rounds.size, played.find)
      and played.find == real.find_in(@log.rounds.size, played.sweeps)
  }

  // Every boat sails its plan, and the log has the place and the fuel that it's left with.
  claim if succeeds {
    @log.rounds.last() is some(played)
      and played.boats.size == @boats.size == (old self).boats.size
      and every i in 0..@boats.size {
        @boats[i].has_sailed((old self).boats[i])
          and played.boats[i] == Fix { position: @boats[i].position, fuel_ml: @boats[i].fuel_ml }
      }
  }

  @check_open(round)
  sweeps = @planned_sweeps()
  find = real.find_in(round, sweeps)
  @sail_and_log(sweeps, real.report_in(round, find), find)
}

fn Exercise.sail_and_log(edit self, sweeps: List<Sweep>, report: Report?, find: Find?) {
  for i in 0..@boats.size {
    invariant @boats.size == (old self).boats.size and @log == old @log
    invariant every j in 0..i { @boats[j].is_round_after((old self).boats[j]) }
    invariant every j in i..@boats.size { @boats[j] == (old self).boats[j] }

    @boats[i].sail()
  }

  boats = @boats.map(sailed => Fix { position: sailed.position, fuel_ml: sailed.fuel_ml })
  @log.rounds.push(Round { sweeps, report, find, boats })
}

pub fn Exercise.call_off(edit self) {
  @check_searching()
  @is_called_off = true
  for edit each_boat in @boats { each_boat.cancel_order() }
}

// What really happens to the dinghy. It's all settled by the seed before any boat exists, and no
// function here can change it.
import server/store
import ./briefing { Briefing }
import ./day
import ./drift { Course, Drifter }
import ./logbook { Find, Round }
import ./report { Report, Sighting }
import ./seed { Seed }
import ./sweep { Sweep, Weight }

// Both lists have an item for each round. The lookouts spot the dinghy as soon as their chance of
// having missed it in a round falls below that round's `luck`.
pub type Truth { seed: Seed, course: Course, luck: List<Weight>, sightings: List<Sighting?> }
pub Truth is store.Row

pub fn Truth.new(from: Seed) -> Truth uses nothing {
  claim result.seed == from

  truth_within(briefing.invent(from), from)
}

fn truth_within(known: Briefing, from: Seed) -> Truth {
  var rng = seed.generator(from, :dinghy)
  drifter = Drifter(known)
  course = drifter.release(edit rng)
  var luck = List<Weight>(), sightings = List<Sighting?>()
  for round in 1..=day.round_count {
    luck.push(rng.between(1, sweep.full_weight))
    sightings.push(report.invent(edit rng, round, course, drifter))
  }

  Truth { seed: from, course, luck, sightings }
}

// Whether this is the dinghy that its own seed gives.
pub spec fn Truth.is_from_its_seed(self) -> Bool { self == Truth(@seed) }

// Whether its seed gives this briefing.
pub fn Truth.goes_with(self, known: Briefing) -> Bool { known == briefing.invent(@seed) }

// The report that comes in during this round, which has this find. The search ends at the find.
pub fn Truth.report_in(self, round: Int, find: Find?) -> Report? {
  // It's only ever the seed's report. That comes in wherever the boats are, unless they found the
  // dinghy in an earlier minute.
  claim result is none or result == @sightings[round - 1]?.report
  claim if result is none and @sightings[round - 1] is some(missed) {
    find is some(found) and found.minute < missed.report.minute
  }

  heard = try @sightings[round - 1]?.report
  if find is some(found) and heard.minute > found.minute { none } else { heard }
}

// Returns the first look of this round's sweeps that spots the dinghy.
pub fn Truth.find_in(self, round: Int, sweeps: [Sweep]) -> Find? {
  // It's only ever found where it was going to be anyway.
  claim if result is some(find) { find.at == @course.at(find.minute) }

  // And only by a lookout who had it in sight, so an empty sweep elsewhere tells nothing.
  claim if result is some(find) {
    any look in sweep.all_looks(sweeps) {
      look.boat == find.boat
        and look.minute == find.minute
        and find.at.is_within(look.sight, look.from)
    }
  }

  first_find(@course, @luck[round - 1], sweeps)
}

fn first_find(course: Course, luck: Weight, sweeps: [Sweep]) -> Find? {
  var unseen: Weight = sweep.full_weight
  for look in sweep.all_looks(sweeps) {
    unseen = look.discount(unseen, course)
    if unseen < luck {
      return Find { boat: look.boat, minute: look.minute, at: course.at(look.minute) }
    }
  }

  none
}

// A round's report and find give away nothing of the seed, of another round's luck or report, or of
// whether the report was true.
pub proof fn news_is_of_its_own_round(a: Truth, b: Truth, round: Int, sweeps: [Sweep]) {
  require 1 <= round <= a.sightings.size,
    round <= b.sightings.size,
    round <= a.luck.size,
    round <= b.luck.size
  claim if a.sightings[round - 1]?.report == b.sightings[round - 1]?.report {
    every find: Find? { a.report_in(round, find) == b.report_in(round, find) }
  }

  claim if a.course == b.course and a.luck[round - 1] == b.luck[round - 1] {
    a.find_in(round, sweeps) == b.find_in(round, sweeps)
  }
}

// The truth, for a crew whose exercise is over.
pub data Debrief { seed: Text, course: Course, sightings: List<Sighting> }

// The reports are taken from the rounds, since not all of the seed's come in.
pub fn Truth.debrief(self, rounds: [Round]) -> Debrief {
  claim result.seed == @seed and result.course == @course

  var sightings = List<Sighting>()
  for i, played in rounds {
    heard = played.report else continue
    seen = @sightings[i] else panic("a round's report is its seed's")
    sightings.push(Sighting { report: heard, was_dinghy: seen.was_dinghy })
  }

  Debrief { seed: @seed, course: @course, sightings }
}

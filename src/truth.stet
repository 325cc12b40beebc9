// What really happens to the dinghy. It's all settled by the seed before any boat exists, and no
// function here can change it.
import server/store
import ./briefing { Briefing }
import ./day
import ./drift { Course, Drifter }
import ./logbook { Find }
import ./report { Report, Sighting }
import ./seed { Seed }
import ./sweep { Sweep, Weight }

// Both lists have an item for each round. The lookouts spot the dinghy as soon as their chance of
// having missed it in a round falls below that round's `luck`.
pub type Truth { seed: Seed, course: Course, luck: List<Weight>, sightings: List<Sighting?> }
pub Truth is store.Row

pub fn Truth.new(from: Seed) -> Truth uses nothing {
  claim result.seed == from

  truth_within(briefing.invent(from), from)
}

fn truth_within(known: Briefing, from: Seed) -> Truth {
  var rng = seed.generator(from, :dinghy)
  drifter = Drifter(known)
  course = drifter.release(edit rng)
  var luck = List<Weight>(), sightings = List<Sighting?>()
  for round in 1..=day.round_count {
    luck.push(rng.between(1, sweep.full_weight))
    sightings.push(report.invent(edit rng, round, course, drifter))
  }

  Truth { seed: from, course, luck, sightings }
}

// Whether this is the dinghy that its own seed gives.
pub spec fn Truth.is_from_its_seed(self) -> Bool { self == Truth(@seed) }

// Whether its seed gives this briefing.
pub fn Truth.goes_with(self, known: Briefing) -> Bool { known == briefing.invent(@seed) }

// The report that comes in during this round, wherever the boats are.
pub fn Truth.report_in(self, round: Int) -> Report? { @sightings[round - 1]?.report }

// Returns the first look of this round's sweeps that spots the dinghy.
pub fn Truth.find_in(self, round: Int, sweeps: [Sweep]) -> Find? {
  // It's only ever found where it was going to be anyway.
  claim if result is some(find) { find.at == @course.at(find.minute) }

  // And only by a lookout who had it in sight, so an empty sweep elsewhere tells nothing.
  claim if result is some(find) {
    any look in sweep.all_looks(sweeps) {
      look.boat == find.boat
        and look.minute == find.minute
        and find.at.is_within(look.sight, look.from)
    }
  }

  first_find(@course, @luck[round - 1], sweeps)
}

fn first_find(course: Course, luck: Weight, sweeps: [Sweep]) -> Find? {
  var unseen: Weight = sweep.full_weight
  for look in sweep.all_looks(sweeps) {
    unseen = look.discount(unseen, course)
    if unseen < luck {
      return Find { boat: look.boat, minute: look.minute, at: course.at(look.minute) }
    }
  }

  none
}

// A round's report and find give away nothing of the seed, of another round's luck or report, or of
// whether the report was true.
pub proof fn news_is_of_its_own_round(a: Truth, b: Truth, round: Int, sweeps: [Sweep]) {
  require 1 <= round <= a.sightings.size,
    round <= b.sightings.size,
    round <= a.luck.size,
    round <= b.luck.size
  claim if a.sightings[round - 1]?.report == b.sightings[round - 1]?.report {
    a.report_in(round) == b.report_in(round)
  }

  claim if a.course == b.course and a.luck[round - 1] == b.luck[round - 1] {
    a.find_in(round, sweeps) == b.find_in(round, sweeps)
  }
}

// The truth, for a crew whose exercise is over.
pub data Debrief { seed: Text, course: Course, sightings: List<Sighting> }

pub fn Truth.debrief(self, rounds_played: Int) -> Debrief {
  claim result.seed == @seed and result.course == @course

  Debrief {
    seed: @seed,
    course: @course,
    sightings: @sightings[..rounds_played].filter_map(heard => heard),
  }
}

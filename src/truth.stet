// What really happens to the dinghy. It's all settled by the seed before any boat exists, and no
// function here can change it.
import server/store
import ./briefing { Briefing }
import ./day
import ./drift { Course, Drifter }
import ./logbook { Find }
import ./report { Report, Sighting }
import ./seed { Seed }
import ./sweep { Sweep, Weight }

// Both lists have an item for each round. The lookouts spot the dinghy as soon as their chance of
// having missed it in a round falls below that round's `luck`.
pub type Truth { seed: Seed, course: Course, luck: List<Weight>, sightings: List<Sighting?> }
pub Truth is store.Row

pub fn Truth.new(from: Seed) -> Truth uses nothing {
  claim result.seed == from

  truth_within(briefing.invent(from), from)
}

fn truth_within(known: Briefing, from: Seed) -> Truth {
  var rng = seed.generator(from, :dinghy)
  drifter = Drifter(known)
  course = drifter.release(edit rng)
  var luck = List<Weight>(), sightings = List<Sighting?>()
  for round in 1..=day.round_count {
    luck.push(rng.between(1, sweep.full_weight))
    sightings.push(report.invent(edit rng, round, course, drifter))
  }

  Truth { seed: from, course, luck, sightings }
}

// Whether this is the dinghy that its own seed gives.
pub spec fn Truth.is_from_its_seed(self) -> Bool { self == Truth(@seed) }

// Whether its seed gives this briefing.
pub fn Truth.goes_with(self, known: Briefing) -> Bool { known == briefing.invent(@seed) }

// The report that comes in during this round, wherever the boats are.
pub fn Truth.report_in(self, round: Int) -> Report? { @sightings[round - 1]?.report }

// Returns the first look of this round's sweeps that spots the dinghy.
pub fn Truth.find_in(self, round: Int, sweeps: [Sweep]) -> Find? {
  // It's only ever found where it was going to be anyway.
  claim if result is some(find) { find.at == @course.at(find.minute) }

  var unseen: Weight = sweep.full_weight
  for look in sweep.all_looks(sweeps) {
    unseen = look.discount(unseen, @course)
    if unseen < @luck[round - 1] {
      return Find { boat: look.boat, minute: look.minute, at: @course.at(look.minute) }
    }
  }

  none
}

// The truth, for a crew whose exercise is over.
pub data Debrief { seed: Text, course: Course, sightings: List<Sighting> }

pub fn Truth.debrief(self, rounds_played: Int) -> Debrief {
  claim result.seed == @seed and result.course == @course

  Debrief {
    seed: @seed,
    course: @course,
    sightings: @sightings[..rounds_played].filter_map(heard => heard),
  }
}

// What really happens to the dinghy. It's all settled by the seed before any boat exists, and no
// function here can change it.
import server/store
import ./briefing
import ./day
import ./drift { Course, Drifter }
import ./logbook { Find }
import ./seed { Seed }
import ./sweep { Sweep, Weight }

// `luck` has a number for each round. The lookouts spot the dinghy as soon as their chance of
// having missed it in that round falls below the number.
pub type Truth { seed: Seed, course: Course, luck: List<Weight> }
pub Truth is store.Row

pub fn Truth.new(from: Seed) -> Truth {
  var rng = seed.generator(from, :dinghy)
  course = Drifter(briefing.invent(from)).release(edit rng)
  var luck = List<Weight>()
  for _ in 0..day.round_count { luck.push(rng.between(1, sweep.full_weight)) }
  Truth { seed: from, course, luck }
}

// Returns the first look of this round's sweeps that spots the dinghy.
pub fn Truth.find_in(self, round: Int, sweeps: [Sweep]) -> Find? {
  // It's only ever found where it was going to be anyway.
  claim if result is some(find) { find.at == @course.at(find.minute) }

  var unseen: Weight = sweep.full_weight
  for look in sweep.all_looks(sweeps) {
    unseen = look.discount(unseen, @course)
    if unseen < @luck[round - 1] {
      return Find { boat: look.boat, minute: look.minute, at: @course.at(look.minute) }
    }
  }

  none
}

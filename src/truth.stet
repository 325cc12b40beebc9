// What really happens to the dinghy. It's all settled by the seed before any boat exists, and no
// function here can change it.
import server/store
import ./briefing
import ./drift { Course, Drifter }
import ./seed { Seed }

pub type Truth { seed: Seed, course: Course }
pub Truth is store.Row

pub fn Truth.new(from: Seed) -> Truth {
  var rng = seed.generator(from, :dinghy)
  Truth { seed: from, course: Drifter(briefing.invent(from)).release(edit rng) }
}

test "the seed fixes the dinghy's drift" {
  expect Truth("gull") == Truth("gull")
  expect Truth("gull").course != Truth("tern").course
}

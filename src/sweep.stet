// A pattern that was sailed, and what its lookouts could have seen. The real dinghy and the chart's
// possible ones are both judged by `Look.discount`.
import ./drift { Course }
import ./sea { Point }
import ./track { Track }

// `began` is the minute at which the boat reached its track, and `sight` is the farthest that its
// lookouts could spot a dinghy.
pub data Sweep { boat: Int, began: Int, speed: Int, sight: Int, track: Track }

// One minute's scan of the sea.
pub data Look { boat: Int, minute: Int, from: Point, sight: Int }

// A chance is a number of ten-thousandths.
pub const certain = 10_000
pub type Chance = Int where 0 <= it <= certain

// Even alongside, a small boat is hidden by the swell for most of any minute.
const best_chance = 3000

// The chance that this look misses a dinghy that's at `target`.
fn Look.miss_chance(self, target: Point) -> Chance {
  claim result > 0
  claim if not target.is_within(@sight, @from) { result == certain }

  (squared, squared_sight) = (target.squared_distance(@from), @sight * @sight)
  if squared >= squared_sight { return certain }
  certain - best_chance * (squared_sight - squared) / squared_sight
}

// A chance with enough digits to be multiplied by many others.
pub const full_weight = 100_000_000_000_000
pub type Weight = Int where 1 <= it <= full_weight

// It's rounded up, so that no run of bad luck rules a dinghy out.
pub fn scale(weight: Weight, chance: Chance) -> Weight {
  require chance > 0
  claim result <= weight
  claim if chance == certain { result == weight }

  (weight * chance).ceil_div(certain)
}

// What's left of `weight` once this look has missed a dinghy on `course`.
pub fn Look.discount(self, weight: Weight, course: Course) -> Weight {
  claim result <= weight
  claim if not course.at(@minute).is_within(@sight, @from) { result == weight }

  chance = @miss_chance(course.at(@minute))
  if chance == certain { weight } else { scale(weight, chance) }
}

pub fn Sweep.looks(self) -> List<Look> {
  var looks = List<Look>(), sailed = 0
  for i in 1..@track.waypoints.size {
    (from, to) = (@track.waypoints[i - 1], @track.waypoints[i])
    leg = from.distance(to)
    while looks.size * @speed < sailed + leg {
      at = from.point().toward(to.point(), looks.size * @speed - sailed, leg)
      looks.push(Look { boat: @boat, minute: @began + looks.size, from: at, sight: @sight })
    }

    sailed += leg
  }

  looks
}

// Every look of these sweeps, in order of time.
pub fn all_looks(sweeps: [Sweep]) -> List<Look> {
  sweeps.flat_map(each_sweep => each_sweep.looks()).sorted_by(look => look.minute)
}

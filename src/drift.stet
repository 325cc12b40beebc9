// How a dinghy drifts. The real one and the chart's possible ones all come from one Drifter, which
// is what makes the chart's odds fair.
import random { Rng }
import ./briefing { Briefing, Knots, LastSeen }
import ./day
import ./sea { Point }

pub const step_minutes = 10

// Eddies move a dinghy by up to this many metres each way in a step.
const eddy = 150

// Where a dinghy is at each step from midnight to dusk. Until it's last seen, it stays put.
pub data Course { points: List<Point> }

pub fn Course.at(self, minute: Int) -> Point {
  require 0 <= minute <= day.dusk
  claim if minute / step_minutes + 1 < @points.size {
    result.is_between(@points[minute / step_minutes], @points[minute / step_minutes + 1])
  }

  (step, part) = (minute / step_minutes, minute % step_minutes)
  from = @points[step]
  if part == 0 { from } else { from.toward(@points[step + 1], part, step_minutes) }
}

// How far the water and the air move in one step.
data Flow { tide: Point, wind: Point }

pub type Drifter { last_seen: LastSeen, hours: List<Flow> }

pub fn Drifter.new(known: Briefing) -> Drifter {
  hours = known.forecast.map(hour => Flow {
    tide: sea.offset(hour.tide_toward, metres_per_step(hour.tide_knots)),
    wind: sea.offset(hour.wind_from + 180, metres_per_step(hour.wind_knots)),
  })

  Drifter { last_seen: known.last_seen, hours }
}

fn metres_per_step(speed: Knots) -> Int {
  sea.nearest(F64(speed) * 1852.0 * F64(step_minutes) / 60.0)
}

// How one dinghy answers the sea, in thousandths of the tide's speed or the wind's. A hull lies at
// an angle to the wind, so it also slips to one side, and nobody knows which.
data Hull { with_tide: Int, downwind: Int, to_the_right: Int }

fn any_hull(edit rng: Rng) -> Hull {
  side = if rng.chance(0.5) { 1 } else { -1 }
  Hull {
    with_tide: rng.between(800, 1200),
    downwind: rng.between(20, 50),
    to_the_right: side * rng.between(4, 16),
  }
}

fn Hull.carried_by(self, flow: Flow) -> Point {
  Flow { tide, wind } = flow
  Point {
    x: (tide.x * @with_tide + wind.x * @downwind + wind.y * @to_the_right) / 1000,
    y: (tide.y * @with_tide + wind.y * @downwind - wind.x * @to_the_right) / 1000,
  }
}

// All that's unknown about a dinghy, apart from the eddies that it meets.
pub type Dinghy { first_step: Int, hull: Hull, start: Point }

// Draws one dinghy that fits the briefing.
pub fn Drifter.any_dinghy(self, edit rng: Rng) -> Dinghy {
  LastSeen { near, radius, earliest, latest } = @last_seen
  first_step = rng.between(earliest / step_minutes, latest / step_minutes)
  hull = any_hull(edit rng)
  Dinghy { first_step, hull, start: sea.somewhere_within(edit rng, radius, near) }
}

// How far `vary` may move a dinghy's start, in metres.
const nudge = 2500

// Draws a dinghy that's much like this one, and also fits the briefing. Every change is exactly as
// likely as the one that undoes it, or the chart would be biased.
pub fn Drifter.vary(self, edit rng: Rng, like: Dinghy) -> Dinghy {
  other = @any_dinghy(edit rng)
  var varied = like
  if rng.chance(0.5) { varied.first_step = other.first_step }
  if rng.chance(0.5) { varied.hull.with_tide = other.hull.with_tide }
  if rng.chance(0.25) { varied.hull.downwind = other.hull.downwind }
  if rng.chance(0.25) { varied.hull.to_the_right = other.hull.to_the_right }

  moved = sea.somewhere_within(edit rng, nudge, like.start)
  if moved.is_within(@last_seen.radius, @last_seen.near) { varied.start = moved }
  varied
}

// Drifts a dinghy all day. If it's washed ashore, it stays.
pub fn Drifter.drift(self, edit rng: Rng, dinghy: Dinghy) -> Course {
  Dinghy { first_step, hull, start } = dinghy
  var at = start, points = List.filled(day.dusk / step_minutes + 1, start)
  for step in first_step..day.dusk / step_minutes {
    if at.x > 0 {
      swirl = Point { x: rng.between(-eddy, eddy), y: rng.between(-eddy, eddy) }
      at = at.plus(hull.carried_by(@hours[step * step_minutes / 60])).plus(swirl)
      at.x = max(at.x, 0)
    }

    points[step + 1] = at
  }

  Course { points }
}

// The course of any dinghy that fits the briefing.
pub fn Drifter.release(self, edit rng: Rng) -> Course {
  dinghy = @any_dinghy(edit rng)
  @drift(edit rng, dinghy)
}

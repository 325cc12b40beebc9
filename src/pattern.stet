// The search patterns that a skipper can ask for, and the track that each one makes.
import json { Json }
import ./sea { Point, Position }
import ./track { Track, Waypoints }

type Heading = Int where 0 <= it <= 360
type Metres = Int where 1 <= it <= sea.longest_distance
pub const max_legs = 100
pub type Legs = Int where 1 <= it <= max_legs

pub table Turn | degrees: Int {
  left         | -90
  right        | 90
}

// Up and down like a plough. The first leg runs along `heading`, and the rest lie to the `turn`
// side.
pub data ParallelTrack {
  start: Position,
  heading: Heading,
  leg: Metres,
  spacing: Metres,
  legs: Legs,
  turn: Turn,
}

// Outward from `start`, turning right. Each pair of legs is one `spacing` longer than the last.
pub data ExpandingSquare { start: Position, heading: Heading, spacing: Metres, legs: Legs }

// Three triangles that meet at `start`, turning right. It makes nine legs of `radius`.
pub data Sector { start: Position, heading: Heading, radius: Metres }

pub data Route { waypoints: Waypoints }

pub type Pattern =
  | parallel_track(ParallelTrack)
  | expanding_square(ExpandingSquare)
  | sector(Sector)
  | route(Route)

pub Pattern is Json { tag = :member("type") }

// Returns none if the pattern would leave the chart.
pub fn Pattern.track(self) -> Track? {
  match self {
    :parallel_track(shape) => laid_from(shape.start, shape.corners())
    :expanding_square(shape) => laid_from(shape.start, shape.corners())
    :sector(shape) => laid_from(shape.start, shape.corners())
    :route(shape) => Track { waypoints: shape.waypoints }
  }
}

// Returns none for a kind of pattern that has no `legs`.
pub fn Pattern.with_legs(self, legs: Legs) -> Pattern? {
  match self {
    :parallel_track(shape) => :parallel_track(ParallelTrack { ..shape, legs })
    :expanding_square(shape) => :expanding_square(ExpandingSquare { ..shape, legs })
    :sector(_) | :route(_) => none
  }
}

// `corners` are the offsets from `start` of each later waypoint.
fn laid_from(start: Position, corners: [Point]) -> Track? {
  var waypoints: List<Position> = [start]
  for corner in corners { waypoints.push(try start.point().plus(corner).on_chart()) }
  Track { waypoints }
}

fn ParallelTrack.corners(self) -> List<Point> {
  along = sea.offset(@heading, @leg)
  var corners: List<Point> = [along]
  for lane in 1..@legs {
    near = sea.offset(@heading + @turn.degrees, lane * @spacing)
    far = near.plus(along)
    corners.extend(if lane % 2 == 1 { [far, near] } else { [near, far] })
  }

  corners
}

fn ExpandingSquare.corners(self) -> List<Point> {
  var at = Point { x: 0, y: 0 }, corners = List<Point>()
  for leg in 0..@legs {
    at = at.plus(sea.offset(@heading + 90 * leg, (leg / 2 + 1) * @spacing))
    corners.push(at)
  }

  corners
}

fn Sector.corners(self) -> List<Point> {
  var corners = List<Point>()
  for turned in [0, 240, 120] {
    out = @heading + turned
    corners.extend([sea.offset(out, @radius), sea.offset(out + 60, @radius), Point { x: 0, y: 0 }])
  }

  corners
}

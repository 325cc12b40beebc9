// A few minutes of one sweep. Most of the chart's possible dinghies are nowhere near it, and one
// test passes over all of its looks for those.
import ./day
import ./drift { Course, step_minutes }
import ./sea { Point }
import ./sweep { Look, Sweep, Weight }

// Its looks are all in one step of the drift, and see nothing outside its rectangle.
pub type Stretch { pub readonly looks: List<Look>, step: Int, south_west: Point, north_east: Point }
  claim every look in @looks {
    0 <= look.minute < day.dusk
      and look.minute / step_minutes == @step
      and @south_west.x <= look.from.x - look.sight.abs()
      and @south_west.y <= look.from.y - look.sight.abs()
      and @north_east.x >= look.from.x + look.sight.abs()
      and @north_east.y >= look.from.y + look.sight.abs()
  }

fn Stretch.new(first: Look) -> Stretch {
  require 0 <= first.minute < day.dusk

  (south_west, north_east) = corners_of_view(first)
  Stretch { looks: [first], step: first.minute / step_minutes, south_west, north_east }
}

fn corners_of_view(look: Look) -> (Point, Point) {
  sight = look.sight.abs()
  (look.from.plus(Point { x: -sight, y: -sight }), look.from.plus(Point { x: sight, y: sight }))
}

fn Stretch.add(edit self, look: Look) {
  require 0 <= look.minute < day.dusk, look.minute / step_minutes == @step

  (low, high) = corners_of_view(look)
  @south_west = Point { x: min(@south_west.x, low.x), y: min(@south_west.y, low.y) }
  @north_east = Point { x: max(@north_east.x, high.x), y: max(@north_east.y, high.y) }
  @looks.push(look)
}

// Every look of these sweeps is in one of the stretches.
pub fn all_of(sweeps: [Sweep]) -> List<Stretch> {
  var stretches = List<Stretch>()
  for sailed in sweeps {
    for looks in sailed.looks().chunks_by(look => look.minute / step_minutes) {
      var stretch = Stretch(looks[0])
      for look in looks[1..] { stretch.add(look) }
      stretches.push(stretch)
    }
  }

  stretches
}

// A dinghy goes straight within a step, so it's clear if both ends are off to the same side.
fn Stretch.is_clear_of(self, course: Course) -> Bool {
  claim if result {
    every look in @looks {
      if course.at(look.minute) returns there
          and there.is_within(look.sight, look.from) returns seen {
        not seen
      }
    }
  }

  (from, to) = (course.points[@step], course.points[@step + 1])
  max(from.x, to.x) < @south_west.x
    or min(from.x, to.x) > @north_east.x
    or max(from.y, to.y) < @south_west.y
    or min(from.y, to.y) > @north_east.y
}

// What's left of `weight` once these looks have missed a dinghy on `course`.
pub fn Stretch.discount(self, weight: Weight, course: Course) -> Weight {
  claim result <= weight
  claim if @looks.all(look => not course.at(look.minute).is_within(look.sight, look.from)) {
    result == weight
  }

  if @is_clear_of(course) { return weight }
  var left = weight
  for look in @looks { left = look.discount(left, course) }
  left
}

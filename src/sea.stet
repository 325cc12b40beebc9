// Places and distances, in whole metres. x runs east from the shore, and y runs north.
import json { Json }
import random { Rng }

// The chart is a square with this side, and the shore is its western edge.
pub const chart_size = 48_000

// Any place. A dinghy may drift off the chart.
pub data Point is Json { x: Int, y: Int }

pub fn Point.plus(self, offset: Point) -> Point { Point { x: @x + offset.x, y: @y + offset.y } }

// The point that's `part / whole` of the way to `other`.
pub fn Point.toward(self, other: Point, part: Int, whole: Int) -> Point {
  Point { x: @x + (other.x - @x) * part / whole, y: @y + (other.y - @y) * part / whole }
}

// Whether it's in the rectangle that has these two corners.
pub spec fn Point.is_between(self, a: Point, b: Point) -> Bool {
  min(a.x, b.x) <= @x <= max(a.x, b.x) and min(a.y, b.y) <= @y <= max(a.y, b.y)
}

pub fn Point.squared_distance(self, other: Point) -> Int {
  (dx, dy) = (other.x - @x, other.y - @y)
  dx * dx + dy * dy
}

pub fn Point.is_within(self, radius: Int, centre: Point) -> Bool {
  claim if result {
    (@x - centre.x).abs() <= radius.abs() and (@y - centre.y).abs() <= radius.abs()
  }

  @squared_distance(centre) <= radius * radius
}

pub type Coordinate = Int where 0 <= it <= chart_size

// A place on the chart. Lifeboats never leave it.
pub data Position is Json { x: Coordinate, y: Coordinate }

pub const station = Position { x: 0, y: 24_000 }

pub fn Position.point(self) -> Point { Point { x: @x, y: @y } }

pub fn Point.on_chart(self) -> Position? {
  Position { x: try Coordinate.of(@x), y: try Coordinate.of(@y) }
}

// A rectangle of the chart, including its edges.
pub data Area { west: Coordinate, south: Coordinate, east: Coordinate, north: Coordinate }
  where west < east and south < north, "needs west less than east, and south less than north"

pub Area is Json

pub fn Area.contains(self, at: Position) -> Bool {
  @west <= at.x <= @east and @south <= at.y <= @north
}

// The chart's diagonal.
pub const longest_distance = 67_883

// It's rounded up, so that fuel is never underestimated.
pub fn Position.distance(self, other: Position) -> Int {
  claim 0 <= result <= longest_distance
  claim result * result >= squared_gap(self, other)
  claim result == 0 or (result - 1) * (result - 1) < squared_gap(self, other)

  squared = @point().squared_distance(other.point())
  root = squared.isqrt()
  if root * root == squared { root } else { root + 1 }
}

// The square of the exact distance.
pub spec fn squared_gap(a: Position, b: Position) -> Int {
  (a.x - b.x) * (a.x - b.x) + (a.y - b.y) * (a.y - b.y)
}

// The offset of `metres` along a compass bearing, where 0 is north and 90 is east.
pub fn offset(degrees: Int, metres: Int) -> Point {
  angle = F64(degrees).to_radians()
  Point { x: nearest(F64(metres) * angle.sin()), y: nearest(F64(metres) * angle.cos()) }
}

pub fn nearest(number: F64) -> Int { number.round().to_int() else panic("the number is finite") }

// Every point of the circle is equally likely.
pub fn somewhere_within(edit rng: Rng, radius: Int, centre: Point) -> Point {
  loop {
    point = centre.plus(Point { x: rng.between(-radius, radius), y: rng.between(-radius, radius) })
    if point.is_within(radius, centre) { return point }
  }
}

expect offset(0, 1000) == Point { x: 0, y: 1000 }
expect offset(90, 1000) == Point { x: 1000, y: 0 }
expect offset(225, 1000) == Point { x: -707, y: -707 }

expect station.distance(Position { x: 3000, y: 28_000 }) == 5000
expect station.distance(Position { x: 1, y: 24_001 }) == 2

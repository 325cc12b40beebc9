const start = Position { x: 10_000, y: 10_000 }

// A pattern's waypoints, as offsets from `start`.
fn offsets(shape: Pattern) -> List<(Int, Int)> {
  laid = shape.track() else panic("it's on the chart")
  laid.waypoints.map(at => (at.x - start.x, at.y - start.y))
}

test "a parallel track ploughs to the side that it's told" {
  turn = each(Turn.all)
  side = if turn is :right { 1 } else { -1 }
  shape = ParallelTrack { start, heading: 0, leg: 5000, spacing: 800, legs: 3, turn }
  expect offsets(:parallel_track(shape)) == [
    (0, 0),
    (0, 5000),
    (side * 800, 5000),
    (side * 800, 0),
    (side * 1600, 0),
    (side * 1600, 5000),
  ]
}

test "an expanding square grows every second leg" {
  shape = ExpandingSquare { start, heading: 90, spacing: 100, legs: 5 }
  expect offsets(:expanding_square(shape))
    == [(0, 0), (100, 0), (100, -100), (-100, -100), (-100, 100), (200, 100)]
}

test "a sector search runs straight through its centre" {
  expect offsets(:sector(Sector { start, heading: 0, radius: 1000 })) == [
    (0, 0),
    (0, 1000),
    (866, 500),
    (0, 0),
    (-866, -500),
    (-866, 500),
    (0, 0),
    (866, -500),
    (0, -1000),
    (0, 0),
  ]
}

test "a pattern may touch the shore, but not cross it" {
  radius = each(10_000, 10_001)
  laid = Pattern.sector(Sector { start, heading: 270, radius }).track()
  expect (laid is not none) == (radius == 10_000)
}

test "the longest patterns fit in a track" {
  ploughed = ParallelTrack { start, heading: 0, leg: 1, spacing: 1, legs: 100, turn: :right }
  expect offsets(:parallel_track(ploughed)).size == 200
  expect offsets(:expanding_square(ExpandingSquare {
    start,
    heading: 0,
    spacing: 1,
    legs: 100,
  })).size == 101
}

test "any pattern is either laid or off the chart" (shape: Pattern) {
  if shape.track() is some(laid) { expect laid.length() >= 0 }
}

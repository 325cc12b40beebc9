import ./pattern { ExpandingSquare, ParallelTrack }
import ./person { Person }
import ./sea { Area, Position }

type Spacing = Int where 1 <= it <= 3000

test "the legs that fit are taken as an order, and any more are refused" (
  start: Position,
  spacing: Spacing,
  class: boat.Class,
  is_square: Bool,
) {
  var ordered = Boat("Puffin", class, Person { id: "bo", name: "bo" })
  ordered.assign(Area { west: 0, south: 0, east: 40_000, north: 48_000 })
  most = legs_that_fit(ordered, shape(start, spacing, is_square, 1)) else panic("it has legs")
  for legs in 1..=100 {
    order = Order.search(Search { pattern: shape(start, spacing, is_square, legs) })
    if legs <= most { give(edit ordered, order) } else { expect give(edit ordered, order) fails _ }
  }
}

fn shape(start: Position, spacing: Spacing, is_square: Bool, legs: Legs) -> Pattern {
  if is_square {
    return :expanding_square(ExpandingSquare { start, heading: 30, spacing, legs })
  }

  :parallel_track(ParallelTrack { start, heading: 30, leg: 2000, spacing, legs, turn: :right })
}

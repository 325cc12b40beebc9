import ./chart
import ./grid { Percent }
import ./logbook { Logbook, Round }
import ./pattern { ExpandingSquare, Pattern }
import ./sea { Point }

test "the seed fixes the dinghy's drift" {
  expect Truth("gull") == Truth("gull")
  expect Truth("gull").course != Truth("tern").course
}

fn square_around(centre: Point, boat: Int, began: Int) -> Sweep {
  start = centre.on_chart() else panic("it's on the chart")
  shape = Pattern.expanding_square(ExpandingSquare { start, heading: 0, spacing: 900, legs: 10 })
  Sweep { boat, began, speed: 370, sight: 1200, track: shape.track() else panic("it fits") }
}

test "the boat that gets there first finds the dinghy, within sight of its track" {
  truth = Truth { ..Truth("gull"), luck: [sweep.full_weight] }
  there = truth.course.at(365)
  sweeps = [square_around(there, 1, 366), square_around(there, 2, 365)]
  expect truth.find_in(1, sweeps) == Find { boat: 2, minute: 365, at: there }
}

test "no luck finds a dinghy that's out of sight" {
  truth = Truth { ..Truth("gull"), luck: [sweep.full_weight] }
  far_off = truth.course.at(365).plus(Point { x: 0, y: 10_000 })
  expect truth.find_in(1, [square_around(far_off, 1, 365)]) is none
}

// Many real dinghies that fit one briefing, which the chart knows nothing about.
fn many_truths(known: briefing.Briefing) -> List<Truth> {
  var rng = seed.generator("many", :dinghy), truths = List<Truth>()
  drifter = Drifter(known)
  for number in 0..2000 {
    truths.push(Truth { ..Truth("{number}"), course: drifter.release(edit rng) })
  }

  truths
}

// With 2,000 dinghies and the chart's 5,000, chance alone makes a gap of about one point.
fn is_near(percent: Percent, count: Int, out_of: Int) -> Bool {
  (F64(percent) - 100.0 * F64(count) / F64(out_of)).abs() < 3.5
}

test "sweeps find dinghies as often as the chart says, and the rest are where it says" {
  var log = Logbook { briefing: briefing.invent(each("gull", "tern")) }
  var unfound = many_truths(log.briefing), chances = chart.draw(log)
  for round in 1..=3 {
    best = chances.cells[0]
    sweeps = [square_around(Point { x: best.x, y: best.y }, 1, log.minute())]
    log.rounds.push(Round { sweeps })
    chances = chart.draw(log)

    sought = unfound.size
    unfound.retain(truth => truth.find_in(round, sweeps) is none)
    expect chances.swept_percent > 5
      and is_near(chances.swept_percent, sought - unfound.size, sought)

    likeliest = chances.cells[..40]
    there = unfound.count(truth => {
      at = truth.course.at(log.minute())
      likeliest.any(
        cell => cell.x - 500 <= at.x < cell.x + 500 and cell.y - 500 <= at.y < cell.y + 500
      )
    })

    expect is_near(likeliest.sum(cell => cell.percent), there, unfound.size)
  }
}

import codec
import sha256
import ./briefing { Hour, LastSeen }
import ./chart
import ./grid { Cell, Percent }
import ./logbook { Logbook, Round }
import ./pattern { ExpandingSquare, Pattern }
import ./sea { Point }

test "the seed fixes the dinghy's drift" {
  expect Truth("gull") == Truth("gull")
  expect Truth("gull").course != Truth("tern").course
}

// A running exercise keeps its dinghy, but its next chart is drifted by the code of the day, and a
// crew may come back to a seed years later. So if one of the next two tests fails, don't update its
// numbers: keep the old drift for the exercises and seeds that exist.
test "the seed gull always gives this briefing and this dinghy" {
  known = briefing.invent("gull")
  expect known.visibility == :poor
  expect known.last_seen
    == LastSeen { near: Point { x: 30_160, y: 20_810 }, radius: 7000, earliest: 70, latest: 150 }
  expect known.forecast[9]
    == Hour { wind_from: 98, wind_knots: 16, tide_toward: 157, tide_knots: 1.4 }

  truth = Truth("gull")
  expect [0, 360, 720, 1080].map(minute => truth.course.at(minute)).map(at => (at.x, at.y))
    == [(31_642, 16_515), (25_673, 28_281), (24_003, 23_980), (12_931, 31_417)]
  expect truth.luck[0] == 43_961_795_388_134
  expect truth.sightings
      .filter_map(heard => heard)
      .map(heard => (heard.report.witness.name, heard.report.minute, heard.was_dinghy))
    == [("trawler", 519, true), ("trawler", 683, false), ("aircraft", 909, true)]
}

// Every number that a seed decides.
fn numbers_of(from: Seed) -> Text {
  (known, truth) = (briefing.invent(from), Truth(from))
  LastSeen { near, radius, earliest, latest } = known.last_seen
  var text = "{near.x} {near.y} {radius} {earliest} {latest} {known.visibility.name} {truth.luck}"
  for Hour { wind_from, wind_knots, tide_toward, tide_knots } in known.forecast {
    text.add(" {wind_from} {wind_knots} {tide_toward} {tide_knots}")
  }

  for at in truth.course.points { text.add(" {at.x} {at.y}") }
  for Sighting { report: heard, was_dinghy } in truth.sightings.filter_map(heard => heard) {
    text.add(" {heard.witness.name} {heard.minute} {heard.near.x} {heard.near.y} {was_dinghy}")
  }

  text
}

test "500 other seeds always give the same numbers, to the metre" {
  numbers = List.filled_by(500, number => numbers_of("night {number}")).join("\n")
  expect codec.hex(sha256.sha256(numbers)).first_bytes(16) == "7e6eb5365102c8f0"
}

// A dinghy that no crew could tell from this one in the first `rounds`, unless they found it. It
// drifts elsewhere, the lookouts' luck is reversed, each report so far is true only if this one's
// is false, and later reports differ.
pub fn twin_of(real: Truth, rounds: Int) -> Truth {
  var twin = Truth { ..truth_within(briefing.invent(real.seed), "twin"), seed: real.seed }
  twin.luck = real.luck.map(luck => sweep.full_weight + 1 - luck)
  for i in 0..rounds {
    twin.sightings[i] =
      real.sightings[i].map(heard => Sighting { ..heard, was_dinghy: not heard.was_dinghy })
  }

  twin
}

fn square_around(centre: Point, boat: Int, began: Int) -> Sweep {
  start = centre.on_chart() else panic("it's on the chart")
  shape = Pattern.expanding_square(ExpandingSquare { start, heading: 0, spacing: 900, legs: 10 })
  Sweep { boat, began, speed: 370, sight: 1200, track: shape.track() else panic("it fits") }
}

test "the boat that gets there first finds the dinghy, within sight of its track" {
  truth = Truth { ..Truth("gull"), luck: [sweep.full_weight] }
  there = truth.course.at(365)
  sweeps = [square_around(there, 1, 366), square_around(there, 2, 365)]
  expect truth.find_in(1, sweeps) == Find { boat: 2, minute: 365, at: there }
}

test "no luck finds a dinghy that's out of sight" {
  truth = Truth { ..Truth("gull"), luck: [sweep.full_weight] }
  far_off = truth.course.at(365).plus(Point { x: 0, y: 10_000 })
  expect truth.find_in(1, [square_around(far_off, 1, 365)]) is none
}

// Many real dinghies that fit one briefing, which the chart knows nothing about.
fn many_truths(known: Briefing) -> List<Truth> {
  List.filled_by(20_000, number => truth_within(known, "{number}"))
}

fn is_in(cells: [Cell], at: Point) -> Bool {
  cells.any(cell => cell.x - 500 <= at.x < cell.x + 500 and cell.y - 500 <= at.y < cell.y + 500)
}

// The chart and these tests both draw samples, so chance alone makes a gap of about one point.
fn is_near(percent: Percent, count: Int, out_of: Int) -> Bool {
  (F64(percent) - 100.0 * F64(count) / F64(out_of)).abs() < 3.5
}

test "sweeps find dinghies as often as the chart says, and the rest are where it says" {
  var log = Logbook { briefing: briefing.invent(each("gull", "tern")) }
  var unfound = many_truths(log.briefing), chances = chart.draw(log)
  for round in 1..=3 {
    best = chances.cells[0]
    sweeps = [square_around(Point { x: best.x, y: best.y }, 1, log.minute())]
    log.rounds.push(Round { sweeps })
    chances = chart.draw(log)

    sought = unfound.size
    unfound.retain(truth => truth.find_in(round, sweeps) is none)
    expect chances.swept_percent > 5
      and is_near(chances.swept_percent, sought - unfound.size, sought)

    likeliest = chances.cells[..40]
    there = unfound.count(truth => is_in(likeliest, truth.course.at(log.minute())))
    expect is_near(likeliest.sum(cell => cell.percent), there, unfound.size)
  }
}

// The chart is given a report, and the real dinghies are those that caused one much like it.
test "after a report, the dinghy is in its circle as often as the chart says" {
  log = Logbook { briefing: briefing.invent("gull") }
  best = chart.draw(log).cells[0]
  heard = Report { witness: :ferry, minute: 400, near: Point { x: best.x + 2000, y: best.y } }
  chances = chart.draw(Logbook { ..log, rounds: [Round { sweeps: [], report: heard }] })

  drifter = Drifter(log.briefing)
  var rng = seed.generator("reports", :dinghy), ends = List<Point>()
  while ends.size < 2000 {
    course = drifter.release(edit rng)
    for _ in 0..20 {
      like = report.invent(edit rng, 1, course, drifter)?.report else continue
      if like.witness is :ferry and like.near.is_within(700, heard.near) {
        ends.push(course.at(450))
      }
    }
  }

  circle = chances.cells.filter(cell => Point { x: cell.x, y: cell.y }.is_within(4000, heard.near))
  expect is_near(circle.sum(cell => cell.percent), ends.count(at => is_in(circle, at)), ends.size)
}

test "each report is about its own round, and a true one fits the dinghy" (from: Seed) {
  truth = Truth(from)
  for round in 1..=day.round_count {
    Sighting { report: heard, was_dinghy } = truth.sightings[round - 1] else continue
    expect day.end_of_round(round - 1) <= heard.minute < day.end_of_round(round)
    if was_dinghy { expect heard.fits(truth.course) }
  }
}

// Compares charts with a plain model, which weighs a great many dinghies one by one, in floating
// point. Of the chart's code, it shares only how one dinghy drifts and where a boat looks from.
import random
import ./briefing
import ./chart { Chart }
import ./drift { Course, Drifter }
import ./logbook { Logbook, Round }
import ./pattern { ParallelTrack, Pattern }
import ./report { Report }
import ./sea { Point }
import ./sweep { Look, Sweep }
import ./truth { Truth }
import ./seed

// In percent. A square is named by its centre.
data Odds { squares: Map<(Int, Int), F64>, swept: F64 }

fn gap(a: Point, b: Point) -> F64 {
  F64((a.x - b.x) * (a.x - b.x) + (a.y - b.y) * (a.y - b.y)).sqrt()
}

fn chance_of_missing(looks: [Look], course: Course) -> F64 {
  var chance = 1.0
  for look in looks {
    off = gap(course.at(look.minute), look.from) / F64(look.sight)
    if off < 1.0 { chance *= 1.0 - 0.3 * (1.0 - off * off) }
  }

  chance
}

fn is_in_circle(heard: Report, course: Course) -> Bool {
  gap(course.at(heard.minute), heard.near) <= F64(heard.witness.radius)
}

// The odds after the log's last round.
fn plain_odds(log: Logbook, dinghies: Int) -> Odds {
  drifter = Drifter(log.briefing)
  var rng = random.new(1), flotsam_there = List.filled(log.rounds.size, 0.0)
  for _ in 0..dinghies {
    flotsam = drifter.release(edit rng)
    for i, round in log.rounds {
      if round.report is some(heard) and is_in_circle(heard, flotsam) {
        flotsam_there[i] += 1.0 / F64(dinghies)
      }
    }
  }

  looks = log.rounds.map(round => round.sweeps.flat_map(sailed => sailed.looks()))
  var squares = Map<(Int, Int), F64>(), sought = 0.0, seen = 0.0
  for _ in 0..dinghies {
    course = drifter.release(edit rng)
    var weight = 1.0
    for i, round in log.rounds {
      missed = chance_of_missing(looks[i], course)
      if i == log.rounds.size - 1 {
        sought += weight
        seen += weight * (1.0 - missed)
      }

      weight *= missed
      heard = round.report else continue
      right = F64(heard.witness.percent_right) / 100.0
      weight *= (1.0 - right) * flotsam_there[i]
        + if is_in_circle(heard, course) { right } else { 0.0 }
    }

    at = course.at(360 + 90 * log.rounds.size)
    centre = (at.x.floor_div(1000) * 1000 + 500, at.y.floor_div(1000) * 1000 + 500)
    squares.get_or_insert(centre, 0.0) += weight
  }

  total = squares.values().sum()
  Odds {
    squares: Map.of_pairs(squares.map((centre, weight) => (centre, 100.0 * weight / total))),
    swept: 100.0 * seen / sought,
  }
}

// How many points the chart is out by at worst: on its top 10, 40 or 100 squares, or on the chance
// that the last sweeps had.
fn worst_error(log: Logbook, dinghies: Int) -> F64 {
  (drawn, plain) = (chart.draw(log), plain_odds(log, dinghies))
  var worst = (F64(drawn.swept_percent) - plain.swept).abs()
  for count in [10, 40, 100] {
    top = drawn.cells.first_items(count)
    error = top.sum(cell => F64(cell.percent) - (plain.squares.get((cell.x, cell.y)) else 0.0))
    worst = max(worst, error.abs())
  }

  worst
}

// Each boat ploughs a 5 km square around the best cell that's clear of the other boats.
fn sweeps_for(chances: Chart, minute: Int, boats: Int) -> List<Sweep> {
  var sweeps = List<Sweep>(), taken = List<Point>()
  for cell in chances.cells {
    if sweeps.size == boats { break }
    centre = Point { x: cell.x, y: cell.y }
    if taken.any(other => other.is_within(5000, centre)) { continue }

    to_corner = Point { x: chances.drift_ahead.x / 2 - 2200, y: chances.drift_ahead.y / 2 - 2500 }
    start = centre.plus(to_corner).on_chart() else continue
    shape = ParallelTrack { start, heading: 0, leg: 5000, spacing: 1500, legs: 4, turn: :right }
    track = Pattern.parallel_track(shape).track() else continue
    taken.push(centre)
    sweeps.push(Sweep { boat: sweeps.size + 1, began: minute + 20, speed: 370, sight: 1000, track })
  }

  sweeps
}

// The log of a seed's exercise in which these boats follow the chart, and see nothing. Every
// sweep can miss, so a crew could have any such log.
fn fruitless_search(from: seed.Seed, boats: Int, rounds: Int) -> Logbook {
  truth = Truth(from)
  var log = Logbook { briefing: briefing.invent(from) }
  for round in 1..=rounds {
    var sweeps = List<Sweep>()
    if boats > 0 { sweeps = sweeps_for(chart.draw(log), log.minute(), boats) }
    log.rounds.push(Round { sweeps, report: truth.report_in(round, find: none) })
  }

  log
}

// Night 6's top 40 squares were once given 9 points too many.
test "the odds are honest late in the day, after several reports" {
  log = fruitless_search("night 6", boats: 0, rounds: each(5, 8))
  expect log.reports().size >= 3
  expect worst_error(log, 100_000) < 3.5
}

// About one dinghy in 400 fits these seeds' reports, and the odds were once 40 points out.
test "the odds are honest after reports that hardly any dinghy fits" {
  set_time_limit(5m)
  log = fruitless_search(each("night 173", "night 192"), boats: 0, rounds: 8)
  expect worst_error(log, 1_000_000) < 5.0
}

// With only 5,000 possible dinghies, night 73 was 8 points out.
test "the odds are honest late in the day, after many boats have swept the likely places" {
  set_time_limit(3m)
  log = fruitless_search(each("night 73", "night 21"), boats: 8, rounds: 8)
  expect worst_error(log, 50_000) < 5.0
}

test "the odds are honest at dusk on ordinary days" {
  log = fruitless_search("night {each(10..20)}", boats: 0, rounds: 8)
  expect worst_error(log, 100_000) < 5.0
}

// The chart of chances. It drifts thousands of possible dinghies and adds up where they are. It's
// given only what the crew knows: neither the seed nor the real dinghy comes near it.
import json { Json }
import ./possibles { Possible, total_weight }
import ./day
import ./grid { Cell, Grid, Percent }
import ./logbook { Logbook }
import ./report { Report }
import ./sea { Point }
import ./stretch
import ./sweep { Chance }

// `cells` has the likeliest first, and leaves out those whose chance rounds to nothing.
// `swept_percent` is the chance that the last round's sweeps had of finding the dinghy, and
// `drift_ahead` is how far it's expected to move in the next round.
pub data Chart is Json {
  cells: List<Cell>,
  off_chart_percent: Percent,
  swept_percent: Percent,
  drift_ahead: Point,
}

pub fn draw(log: Logbook) -> Chart uses nothing {
  claim result.cells.sum(cell => cell.percent.units) + result.off_chart_percent.units
    == Percent(100).units

  reports = log.rounds.filter_map(round => round.report)
  var cloud = possibles.release(log.briefing, log.rounds.size, reports), swept_percent = Percent(0)
  doubts =
    log.rounds.map(round => round.report.map(heard => (heard, possibles.doubt(cloud, heard))))
  for i, round in log.rounds {
    before = total_weight(cloud)
    stretches = stretch.all_of(round.sweeps)
    for edit possible in cloud { possible.discount(stretches) }
    swept_percent = Percent(100).mul_div(before - total_weight(cloud), before, :half_even)
      else panic("no dinghy is ever ruled out")
    if doubts[i] is some((heard, doubt)) { allow_for(edit cloud, heard, doubt) }
  }

  var places = Grid {}, drift_ahead = Point { x: 0, y: 0 }
  if log.find() is some(find) {
    places.add(find.at, 1)
  } else {
    for possible in cloud {
      places.spread(possible.course.at(log.minute()), possible.weight)
    }

    drift_ahead = mean_drift(cloud, log.minute())
  }

  (cells, off_chart_percent) = places.shares()
  Chart { cells, off_chart_percent, swept_percent, drift_ahead }
}

fn allow_for(edit cloud: [Possible], heard: Report, doubt: Chance) {
  for edit possible in cloud {
    if not heard.fits(possible.course) { possible.weight = sweep.scale(possible.weight, doubt) }
  }
}

fn mean_drift(cloud: [Possible], minute: Int) -> Point {
  later = min(minute + day.round_minutes, day.dusk)
  var east = 0.0, north = 0.0, total = 0.0
  for Possible { course, weight, dinghy: _ } in cloud {
    (from, to) = (course.at(minute), course.at(later))
    east += F64(weight) * F64(to.x - from.x)
    north += F64(weight) * F64(to.y - from.y)
    total += F64(weight)
  }

  Point { x: sea.nearest(east / total), y: sea.nearest(north / total) }
}

// The chart of chances. It drifts thousands of possible dinghies and adds up where they are. It's
// given only what the crew knows: neither the seed nor the real dinghy comes near it.
import json { Json }
import ./possibles { Doubt, Possible, Stock, total_weight }
import ./day
import ./grid { Cell, Grid, Percent }
import ./logbook { Logbook, Round }
import ./sea { Point }
import ./stretch
import ./sweep { Sweep, Weight }

// `cells` has the likeliest first, and leaves out those whose chance rounds to nothing.
// `swept_percent` is the chance that the last round's sweeps had of finding the dinghy, and
// `drift_ahead` is how far it's expected to move in the next round.
pub data Chart is Json {
  cells: List<Cell>,
  off_chart_percent: Percent,
  swept_percent: Percent,
  drift_ahead: Point,
}

pub fn draw(log: Logbook) -> Chart uses nothing {
  claim result.cells.sum(cell => cell.percent.units) + result.off_chart_percent.units
    == Percent(100).units

  // The last round's sweeps had just the chance that was promised, whatever that round brought.
  claim if log.rounds.last() is some(played) {
    result.swept_percent == Prospect(log.as_of(log.rounds.size - 1)).chance_of(played.sweeps)
  }

  (cloud, swept_percent) = match log.rounds.last() {
    some(played) => after_round(log, played)
    none => (weighed(Stock(log.briefing, 0, []), log), Percent(0))
  }

  var places = Grid {}, drift_ahead = Point { x: 0, y: 0 }
  if log.find() is some(find) {
    places.add(find.at, 1)
  } else {
    places = places_at(cloud, log.minute())
    drift_ahead = mean_drift(cloud, log.minute())
  }

  (cells, off_chart_percent) = places.shares()
  Chart { cells, off_chart_percent, swept_percent, drift_ahead }
}

fn places_at(cloud: [Possible], minute: Int) -> Grid {
  var places = Grid {}
  for possible in cloud { places.spread(possible.course.at(minute), possible.weight) }
  places
}

// The possible dinghies once the log's last round is `played`, and the chance that its sweeps had.
fn after_round(log: Logbook, played: Round) -> (List<Possible>, Percent) {
  earlier = log.as_of(log.rounds.size - 1)
  stock = next_stock(earlier)

  // With no report, the round's dinghies are those of its prospect. Weighing is slow, so they go on
  // from there.
  if played.report is none {
    return Prospect { cloud: weighed(stock, earlier) }.after_empty(played.sweeps)
  }

  // A report adds dinghies that the prospect didn't have, so they're all weighed again.
  promised = Prospect { cloud: weighed(stock, earlier) }.chance_of(played.sweeps)
  (weighed(stock, log), promised)
}

// The possible dinghies of the round after a log's last, before anything happens in it.
pub type Prospect { cloud: List<Possible> }

pub fn Prospect.new(log: Logbook) -> Prospect uses nothing {
  Prospect { cloud: weighed(next_stock(log), log) }
}

fn next_stock(log: Logbook) -> Stock { Stock(log.briefing, log.rounds.size + 1, log.reports()) }

// A chart's squares for this minute, and the share that's off the chart.
pub fn Prospect.shares_at(self, minute: Int) -> (List<Cell>, Percent) {
  places_at(@cloud, minute).shares()
}

// The chance that these sweeps find the dinghy.
pub fn Prospect.chance_of(self, sweeps: [Sweep]) -> Percent { @share_lost(@weights_after(sweeps)) }

// Its dinghies once these sweeps have seen nothing, and the chance that the sweeps had. Both come
// from one pass over the sweeps.
fn Prospect.after_empty(take self, sweeps: [Sweep]) -> (List<Possible>, Percent) {
  left = @weights_after(sweeps)
  chance = @share_lost(left)
  for i, weight in left { @cloud[i].weight = weight }
  (take @cloud, chance)
}

fn Prospect.weights_after(self, sweeps: [Sweep]) -> List<Weight> {
  stretches = stretch.all_of(sweeps)
  @cloud.map(possible => possible.weight_after(stretches))
}

fn Prospect.share_lost(self, left: [Weight]) -> Percent {
  before = total_weight(@cloud)
  Percent(100).mul_div(before - left.sum(weight => Int(weight)), before, :half_even)
    else panic("no dinghy is ever ruled out")
}

// The stock's dinghies, weighed by every sweep and report in the log.
fn weighed(take stock: Stock, log: Logbook) -> List<Possible> {
  var cloud = stock.into_cloud(log.reports())
  doubts = log.rounds.map(played => played.report.map(heard => Doubt(cloud, heard)))
  for i, played in log.rounds {
    stretches = stretch.all_of(played.sweeps)
    for edit possible in cloud { possible.discount(stretches) }
    doubt = doubts[i] else continue
    for edit possible in cloud {
      possible.weight = doubt.discount(possible.weight, possible.course)
    }
  }

  cloud
}

fn mean_drift(cloud: [Possible], minute: Int) -> Point {
  later = min(minute + day.round_minutes, day.dusk)
  var east = 0.0, north = 0.0, total = 0.0
  for Possible { course, weight, dinghy: _ } in cloud {
    (from, to) = (course.at(minute), course.at(later))
    east += F64(weight) * F64(to.x - from.x)
    north += F64(weight) * F64(to.y - from.y)
    total += F64(weight)
  }

  Point { x: sea.nearest(east / total), y: sea.nearest(north / total) }
}

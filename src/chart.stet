// The chart of chances. It drifts thousands of possible dinghies and adds up where they are. It's
// given only what the crew knows: neither the seed nor the real dinghy comes near it.
import json { Json }
import random
import ./briefing { Briefing }
import ./day
import ./drift { Course, Drifter }
import ./grid { Cell, Grid, Percent }
import ./logbook { Logbook }
import ./report { Report }
import ./sea { Point }
import ./stretch { Stretch }
import ./sweep { Weight }

const possible_dinghies = 5000

// `cells` has the likeliest first, and leaves out those whose chance rounds to nothing.
// `swept_percent` is the chance that the last round's sweeps had of finding the dinghy, and
// `drift_ahead` is how far it's expected to move in the next round.
pub data Chart is Json {
  cells: List<Cell>,
  off_chart_percent: Percent,
  swept_percent: Percent,
  drift_ahead: Point,
}

data Possible { course: Course, weight: Weight }

pub fn draw(log: Logbook) -> Chart uses nothing {
  claim result.cells.sum(cell => cell.percent.units) + result.off_chart_percent.units
    == Percent(100).units

  var cloud = release_all(log.briefing), swept_percent = Percent(0)
  for round in log.rounds {
    before = total_weight(cloud)
    stretches = stretch.all_of(round.sweeps)
    for edit possible in cloud { possible.discount(stretches) }
    swept_percent = Percent(100).mul_div(before - total_weight(cloud), before, :half_even)
      else panic("no dinghy is ever ruled out")
    if round.report is some(heard) { allow_for(edit cloud, heard) }
  }

  var places = Grid {}, drift_ahead = Point { x: 0, y: 0 }
  if log.find() is some(find) {
    places.add(find.at, 1)
  } else {
    for possible in cloud {
      places.spread(possible.course.at(log.minute()), possible.weight)
    }

    drift_ahead = mean_drift(cloud, log.minute())
  }

  (cells, off_chart_percent) = places.shares()
  Chart { cells, off_chart_percent, swept_percent, drift_ahead }
}

fn total_weight(cloud: [Possible]) -> Int { cloud.sum(possible => Int(possible.weight)) }

// Allows for looks that saw nothing.
fn Possible.discount(edit self, stretches: [Stretch]) {
  claim 0 < @weight <= old @weight and @course == old @course
  claim if stretches.all(
    part => part.looks.all(look => not @course.at(look.minute).is_within(look.sight, look.from))
  ) {
    @weight == old @weight
  }

  for part in stretches { @weight = part.discount(@weight, @course) }
}

fn allow_for(edit cloud: [Possible], heard: Report) {
  doubt = heard.doubt(cloud.count(possible => heard.fits(possible.course)), cloud.size)
  for edit possible in cloud {
    if not heard.fits(possible.course) { possible.weight = sweep.scale(possible.weight, doubt) }
  }
}

// Every chart starts from the same random numbers, so two charts of an exercise differ only by time
// and by what has been learned.
fn release_all(known: Briefing) -> List<Possible> {
  drifter = Drifter(known)
  var rng = random.new(0), cloud = List<Possible>()
  for _ in 0..possible_dinghies {
    cloud.push(Possible { course: drifter.release(edit rng), weight: sweep.full_weight })
  }

  cloud
}

fn mean_drift(cloud: [Possible], minute: Int) -> Point {
  later = min(minute + day.round_minutes, day.dusk)
  var east = 0.0, north = 0.0, total = 0.0
  for Possible { course, weight } in cloud {
    (from, to) = (course.at(minute), course.at(later))
    east += F64(weight) * F64(to.x - from.x)
    north += F64(weight) * F64(to.y - from.y)
    total += F64(weight)
  }

  Point { x: sea.nearest(east / total), y: sea.nearest(north / total) }
}

// The chart of chances. It drifts thousands of possible dinghies and adds up where they are. It's
// given only what the crew knows: neither the seed nor the real dinghy comes near it.
import json { Json }
import random
import ./briefing { Briefing }
import ./day
import ./drift { Course, Drifter }
import ./sea { Point }

const possible_dinghies = 5000

pub const cell_size = 1000
const cells_across = sea.chart_size / cell_size

pub type Percent = Decimal(3)

// A square of the chart, named by its centre.
pub data Cell is Json { x: Int, y: Int, percent: Percent }

// `cells` has the likeliest first, and leaves out those whose chance rounds to nothing.
// `drift_ahead` is how far the dinghy is expected to move in the next round.
pub data Chart is Json { cells: List<Cell>, off_chart_percent: Percent, drift_ahead: Point }

data Possible { course: Course, weight: Int }

pub fn draw(known: Briefing) -> Chart { plot(release_all(known), day.launch) }

// Every chart starts from the same random numbers, so two charts of an exercise differ only by time
// and by what has been learned.
fn release_all(known: Briefing) -> List<Possible> {
  drifter = Drifter(known)
  var rng = random.new(0), cloud = List<Possible>()
  for _ in 0..possible_dinghies {
    cloud.push(Possible { course: drifter.release(edit rng), weight: 1 })
  }

  cloud
}

// Cells are numbered in rows from the south-west corner, and the number after the last is for
// everywhere else.
const off_chart = cells_across * cells_across

fn cell_number(point: Point) -> Int {
  if not (0 <= point.x < sea.chart_size and 0 <= point.y < sea.chart_size) { return off_chart }
  point.y / cell_size * cells_across + point.x / cell_size
}

fn cell_at(number: Int, percent: Percent) -> Cell {
  Cell {
    x: number % cells_across * cell_size + cell_size / 2,
    y: number / cells_across * cell_size + cell_size / 2,
    percent,
  }
}

fn plot(cloud: [Possible], minute: Int) -> Chart {
  var weights = List.filled(off_chart + 1, 0)
  for possible in cloud {
    weights[cell_number(possible.course.at(minute))] += possible.weight
  }

  shares = Percent(100).split_by_weights(weights) else panic("no dinghy is ever ruled out")

  var cells = List<Cell>()
  for number in 0..off_chart {
    if shares[number] > 0 { cells.push(cell_at(number, shares[number])) }
  }

  cells.sort_by(cell => -cell.percent)
  Chart { cells, off_chart_percent: shares[off_chart], drift_ahead: mean_drift(cloud, minute) }
}

fn mean_drift(cloud: [Possible], minute: Int) -> Point {
  later = min(minute + day.round_minutes, day.dusk)
  var east = 0.0, north = 0.0, total = 0.0
  for Possible { course, weight } in cloud {
    (from, to) = (course.at(minute), course.at(later))
    east += F64(weight) * F64(to.x - from.x)
    north += F64(weight) * F64(to.y - from.y)
    total += F64(weight)
  }

  Point { x: sea.nearest(east / total), y: sea.nearest(north / total) }
}

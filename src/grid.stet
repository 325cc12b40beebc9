// Adds up weights in the chart's squares, and turns them into percentages.
import json { Json }
import ./sea { Point }

pub const cell_size = 1000
const cells_across = sea.chart_size / cell_size

// Cells are numbered in rows from the south-west corner, and the number after the last is for
// everywhere else.
const off_chart = cells_across * cells_across

pub type Percent = Decimal(3)

// A square of the chart, named by its centre.
pub data Cell is Json { x: Int, y: Int, percent: Percent }

pub data Grid { weights: List<Int> = List.filled(off_chart + 1, 0) }
  where weights.size == off_chart + 1

fn cell_number(point: Point) -> Int {
  if not (0 <= point.x < sea.chart_size and 0 <= point.y < sea.chart_size) { return off_chart }
  point.y / cell_size * cells_across + point.x / cell_size
}

fn cell_at(number: Int, percent: Percent) -> Cell {
  Cell {
    x: number % cells_across * cell_size + cell_size / 2,
    y: number / cells_across * cell_size + cell_size / 2,
    percent,
  }
}

pub fn Grid.add(edit self, at: Point, weight: Int) { @weights[cell_number(at)] += weight }

// Adds the weight as nine dots around `at`. Otherwise the cells that happened to catch a few more
// of the possible dinghies would top the chart, with better odds than they deserve.
pub fn Grid.spread(edit self, at: Point, weight: Int) {
  for east in [-1, 0, 1] {
    for north in [-1, 0, 1] {
      dot = at.plus(Point { x: east * dot_spacing, y: north * dot_spacing })
      @add(Point { ..dot, x: max(dot.x, 0) }, weight)  // No dinghy is inland.
    }
  }
}

const dot_spacing = cell_size / 3

// Returns the cells that have a share, with the largest first, and the share that's off the chart.
pub fn Grid.shares(self) -> (List<Cell>, Percent) {
  claim result.0.sum(cell => cell.percent.units) + result.1.units == Percent(100).units

  shares = Percent(100).split_by_weights(@weights) else panic("no dinghy is ever ruled out")
  var cells = List<Cell>()
  for number in 0..off_chart {
    invariant cells.sum(cell => cell.percent.units) == shares[..number].sum(share => share.units)

    if shares[number] > 0 { cells.push(cell_at(number, shares[number])) }
  }

  cells.sort_by(cell => -cell.percent)
  (cells, shares[off_chart])
}

test "weights are added up by cell, likeliest first" {
  var grid = Grid {}
  for (x, y, weight) in [
    (0, 0, 1),
    (7000, 2999, 2),
    (7999, 2000, 3),
    (48_000, 100, 1),
    (100, -1, 1),
  ] {
    grid.add(Point { x, y }, weight)
  }

  (cells, elsewhere) = grid.shares()
  expect cells == [Cell { x: 7500, y: 2500, percent: 62.5 }, Cell { x: 500, y: 500, percent: 12.5 }]
  expect elsewhere == 25
}

test "a weight near a cell's edge is shared with the next cell, but not with the land" {
  var grid = Grid {}
  grid.spread(Point { x: 0, y: 2900 }, 1)
  (cells, _) = grid.shares()
  expect cells
    == [Cell { x: 500, y: 2500, percent: 66.667 }, Cell { x: 500, y: 3500, percent: 33.333 }]
}

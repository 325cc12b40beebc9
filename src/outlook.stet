// A look ahead into the open round: where the dinghy will be, and what the orders are worth. Like
// the chart, it's given only what the crew knows.
import ./chart { Chart, Prospect }
import ./day
import ./exercise { Exercise }
import ./grid { Cell, Percent }
import ./sea { Area }
import ./sweep { Sweep }

pub type MinutesIn = Int where 0 <= it <= day.round_minutes

// What one boat's area and order are worth.
pub data Worth { area_percent: Percent?, alone_percent: Percent, adds_percent: Percent }

// `cells` and `off_chart_percent` are for `minute`, on the exercise's clock.
pub data Outlook {
  round: Int,
  minute: Int,
  cells: List<Cell>,
  off_chart_percent: Percent,
  plan_percent: Percent,
  boats: List<Worth>,
}

// `latest` is the saved chart of the last round, which is where the outlook starts.
pub fn Outlook.new(planned: Exercise, latest: Chart, minutes_in: MinutesIn) -> Outlook
    uses nothing {
  claim result.plan_percent == Prospect(planned.log).chance_of(planned.planned_sweeps())
  claim if minutes_in == 0 {
    result.cells == latest.cells and result.off_chart_percent == latest.off_chart_percent
  } else {
    result.cells.sum(cell => cell.percent.units) + result.off_chart_percent.units
      == Percent(100).units
  }

  prospect = Prospect(planned.log)
  minute = planned.log.minute() + minutes_in
  (cells, off_chart_percent) = if minutes_in == 0 {
    (latest.cells, latest.off_chart_percent)
  } else {
    prospect.shares_at(minute)
  }

  sweeps = planned.planned_sweeps()
  plan_percent = prospect.chance_of(sweeps)
  boats = List.filled_by(planned.boats.size, i => {
    (alone_percent, adds_percent) = alone_and_added(prospect, sweeps, i + 1, plan_percent)
    area_percent = planned.boats[i].area.map(area => share_inside(area, cells))
    Worth { area_percent, alone_percent, adds_percent }
  })

  round = planned.log.rounds.size + 1
  Outlook { round, minute, cells, off_chart_percent, plan_percent, boats }
}

fn alone_and_added(
  prospect: Prospect,
  sweeps: [Sweep],
  boat: Int,
  together: Percent,
) -> (Percent, Percent) {
  own = sweeps.filter(planned => planned.boat == boat)
  if own.is_empty() { return (Percent(0), Percent(0)) }
  others = sweeps.filter(planned => planned.boat != boat)
  (prospect.chance_of(own), together - prospect.chance_of(others))
}

// The east and north edges are left out, so areas that meet never count a square twice.
fn share_inside(area: Area, cells: [Cell]) -> Percent {
  cells
    .filter(cell => area.west <= cell.x < area.east and area.south <= cell.y < area.north)
    .sum(cell => cell.percent)
}

test "an area counts the squares on its west and south edges, but not its east and north" {
  cells = [(500, 500, 1), (1500, 500, 2), (500, 1500, 4), (1500, 1500, 8)].map(
    ((x, y, percent)) => Cell { x, y, percent: Percent(percent) }
  )
  expect share_inside(Area { west: 500, south: 500, east: 1500, north: 1500 }, cells) == 1
  expect share_inside(Area { west: 501, south: 500, east: 1501, north: 1501 }, cells) == 10
  expect share_inside(Area { west: 500, south: 501, east: 1501, north: 1501 }, cells) == 12
}

import random
import ./briefing { Briefing, Hour, LastSeen }
import ./drift { Course, Drifter }
import ./logbook { Find }
import ./report { Report }
import ./sea { Position }
import ./track { Track }

// A dinghy that goes east at `speed` metres a minute.
fn heading_east(speed: Int, weight: Weight) -> Possible {
  points = List.filled_by(day.dusk / 10 + 1, step => Point { x: speed * step * 10, y: 0 })
  var rng = random.new(0)
  dinghy = Drifter(briefing.invent("gull")).any_dinghy(edit rng)
  Possible { dinghy, course: Course { points }, weight }
}

test "the drift ahead is the likely dinghies', and there's none after dusk" {
  cloud = [heading_east(10, 3), heading_east(30, 1)]
  expect mean_drift(cloud, day.launch) == Point { x: 15 * 90, y: 0 }
  expect mean_drift(cloud, day.dusk) == Point { x: 0, y: 0 }
}

test "a first chart adds up to 100%, and nearly all of it is on the chart" {
  chart = draw(Logbook { briefing: briefing.invent("seed {each(0..10)}") })
  expect chart.cells.sum(cell => cell.percent) + chart.off_chart_percent == 100
  expect chart.off_chart_percent < 5 and chart.swept_percent == 0
}

// The chart after these rounds, on a day with no wind or tide.
fn calm_day(rounds: List<Round>) -> Chart {
  last_seen = LastSeen {
    near: Point { x: 20_000, y: 20_000 },
    radius: 5000,
    earliest: 60,
    latest: 60,
  }

  forecast = List.filled(18, Hour { wind_from: 0, wind_knots: 0, tide_toward: 0, tide_knots: 0 })
  draw(Logbook { briefing: Briefing { last_seen, visibility: :good, forecast }, rounds })
}

// A first round in which one boat goes north along `x`.
fn swept_along(x: sea.Coordinate) -> Round {
  track = Track { waypoints: [Position { x, y: 12_000 }, Position { x, y: 28_000 }] }
  Round { sweeps: [Sweep { boat: 1, began: 400, speed: 370, sight: 1200, track }] }
}

fn Chart.column(self, x: Int) -> F64 {
  F64(@cells.filter(cell => cell.x == x).sum(cell => cell.percent))
}

test "an empty sweep moves the chances from its track to everywhere else" {
  (idle, swept) = (calm_day([Round { sweeps: [] }]), calm_day([swept_along(18_500)]))
  expect 0.0 < swept.column(18_500) < 0.4 * idle.column(18_500)

  // Out of sight, the chances all grow by the share that was swept away.
  growth = 100.0 / (100.0 - F64(swept.swept_percent))
  for x in [15_500, 21_500, 23_500] {
    expect (swept.column(x) - growth * idle.column(x)).abs() < 0.02
  }
}

test "a sweep of empty sea changes nothing" {
  expect calm_day([swept_along(40_000)]) == calm_day([Round { sweeps: [] }])
}

test "an earlier round's sweep still counts" {
  quiet = Round { sweeps: [] }
  later = calm_day([swept_along(18_500), quiet])
  expect later.swept_percent == 0
    and later.column(18_500) < 0.6 * calm_day([quiet, quiet]).column(18_500)
}

test "a report draws the chances toward it, without emptying the rest of the chart" {
  heard = Report { witness: :ferry, minute: 400, near: Point { x: 24_500, y: 20_000 } }
  (idle, told) = (calm_day([Round { sweeps: [] }]), calm_day([Round { sweeps: [], report: heard }]))
  expect told.column(23_500) > 2.0 * idle.column(23_500)
  expect 0.0 < told.column(16_500) < 0.7 * idle.column(16_500)
  expect told.swept_percent == 0
}

test "a round's own report or find doesn't change the chance that its sweeps had" {
  heard = Report { witness: :ferry, minute: 400, near: Point { x: 18_500, y: 20_000 } }
  find = Find { boat: 1, minute: 410, at: Point { x: 18_200, y: 15_900 } }
  quiet = swept_along(18_500)
  eventful = Round { ..quiet, report: each(none, some(heard)), find: each(none, some(find)) }
  expect calm_day([eventful]).swept_percent == calm_day([quiet]).swept_percent > 0
}

test "a report from where no dinghy could be changes nothing" {
  heard = Report { witness: :aircraft, minute: 400, near: Point { x: 45_000, y: 45_000 } }
  expect calm_day([Round { sweeps: [], report: heard }]).cells
    == calm_day([Round { sweeps: [] }]).cells
}

test "once the dinghy is found, the chart has just that place" {
  find = Find { boat: 1, minute: 410, at: Point { x: 18_200, y: 15_900 } }
  expect calm_day([Round { ..swept_along(18_500), find }]).cells
    == [Cell { x: 18_500, y: 15_500, percent: 100 }]
}

// A dinghy that's at (x, y) at the launch, and goes east at 10 metres a minute.
fn heading_east(x: Int, y: Int, weight: Int) -> Possible {
  points =
    List.filled_by(day.dusk / 10 + 1, step => Point { x: x + 10 * (step * 10 - day.launch), y })
  Possible { course: Course { points }, weight }
}

test "weights are added up by cell, likeliest first" {
  cloud = [
    heading_east(0, 0, 1),
    heading_east(7000, 2999, 2),
    heading_east(7999, 2000, 3),
    heading_east(48_000, 100, 1),
    heading_east(100, -1, 1),
  ]
  expect plot(cloud, day.launch) == Chart {
    cells: [Cell { x: 7500, y: 2500, percent: 62.5 }, Cell { x: 500, y: 500, percent: 12.5 }],
    off_chart_percent: 25,
    drift_ahead: Point { x: 900, y: 0 },
  }
}

test "a first chart adds up to 100%, and nearly all of it is on the chart" {
  chart = draw(briefing.invent("seed {each(0..10)}"))
  expect chart.cells.sum(cell => cell.percent) + chart.off_chart_percent == 100
  expect chart.off_chart_percent < 5
}

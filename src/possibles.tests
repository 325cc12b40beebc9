import ./sea { Point }

test "reports add dinghies that fit them, but drop none and add no weight" {
  known = briefing.invent("gull")
  reports = [
    Report { witness: :trawler, minute: 519, near: Point { x: 26_412, y: 31_723 } },
    Report { witness: :ferry, minute: 683, near: Point { x: 23_624, y: 29_657 } },
  ]

  (plain, finer) = (release(known, 0, []), release(known, 0, reports))
  ends = Set.of(finer.map(possible => possible.course.points.map(at => (at.x, at.y))))
  expect plain.all(possible => ends.has(possible.course.points.map(at => (at.x, at.y))))
  expect total_weight(finer) == total_weight(plain)
  expect doubt(finer, reports[0]) == doubt(plain, reports[0])

  fitting = [plain, finer].map(cloud => {
    cloud.count(possible => reports.all(heard => heard.fits(possible.course)))
  })

  expect fitting[1] > 2 * fitting[0]
}

import ./sea { Point }

const sighted = [
  Report { witness: :trawler, minute: 519, near: Point { x: 26_412, y: 31_723 } },
  Report { witness: :ferry, minute: 683, near: Point { x: 23_624, y: 29_657 } },
  Report { witness: :yacht, minute: 700, near: Point { x: 22_000, y: 29_000 } },
]

fn stock_for(heard: [Report]) -> Stock { Stock(briefing.invent("gull"), 0, heard) }

test "reports add dinghies that fit them, but drop none and add no weight" {
  (plain, finer) = (stock_for([]).into_cloud([]), stock_for(sighted[..2]).into_cloud(sighted[..2]))
  ends = Set.of(finer.map(possible => possible.course.points.map(at => (at.x, at.y))))
  expect plain.all(possible => ends.has(possible.course.points.map(at => (at.x, at.y))))
  expect total_weight(finer) == total_weight(plain)
  expect Doubt(finer, sighted[0]) == Doubt(plain, sighted[0])

  fitting = [plain, finer].map(cloud => {
    cloud.count(possible => sighted[..2].all(heard => heard.fits(possible.course)))
  })

  expect fitting[1] > 2 * fitting[0]
}

test "a stock that was made before a report gives the same dinghies as one made after it" {
  heard = sighted[..each(1..=3)]
  expect stock_for(heard[..heard.size - 1]).into_cloud(heard) == stock_for(heard).into_cloud(heard)
}

import ./sea { Position }

fn sweep_along(boat: Int, began: Int, corners: [(sea.Coordinate, sea.Coordinate)]) -> Sweep {
  waypoints = corners.map(((x, y)) => Position { x, y })
  Sweep { boat, began, speed: 400, sight: 1000, track: Track { waypoints } }
}

test "there's a look each minute, carried on around corners and past legs of no length" {
  looks = sweep_along(1, 370, [(0, 0), (1000, 0), (1000, 0), (1000, 1000)]).looks()
  expect looks.map(look => (look.minute, look.from.x, look.from.y))
    == [(370, 0, 0), (371, 400, 0), (372, 800, 0), (373, 1000, 200), (374, 1000, 600)]
}

test "the looks end when the track does" (track: Track) {
  sailed = Sweep { boat: 1, began: 360, speed: 400, sight: 1000, track }
  expect sailed.looks().size == track.length().ceil_div(400)
}

test "two boats' looks are merged by time" {
  sweeps = [sweep_along(1, 371, [(0, 0), (800, 0)]), sweep_along(2, 370, [(0, 0), (800, 0)])]
  expect all_looks(sweeps).map(look => (look.minute, look.boat))
    == [(370, 2), (371, 1), (371, 2), (372, 1)]
}

test "a dinghy is easier to miss the farther off it is" {
  look = Look { boat: 1, minute: 360, from: Point { x: 0, y: 0 }, sight: 1000 }
  expect [0, 500, 900, 1000, 5000].map(y => Int(look.miss_chance(Point { x: 0, y })))
    == [7000, 7750, 9430, 10_000, 10_000]
}

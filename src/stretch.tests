import random
import ./briefing
import ./drift { Drifter }
import ./sea { Position }
import ./track { Track }

// Two boats that zigzag around `centre` in the first round.
fn zigzags(edit rng: random.Rng, centre: Point) -> List<Sweep> {
  var sweeps = List<Sweep>()
  for boat in 1..=2 {
    var waypoints = List<Position>()
    for _ in 0..5 {
      waypoints.push(
        sea.somewhere_within(edit rng, 3000, centre).on_chart() else panic("it's on the chart")
      )
    }

    began = rng.between(360, 380)
    sweeps.push(Sweep { boat, began, speed: 370, sight: 1200, track: Track { waypoints } })
  }

  sweeps
}

test "stretches have every look, and weigh a dinghy just as the looks do one by one" (number: Int) {
  drifter = Drifter(briefing.invent("gull"))
  var rng = random.new(number)
  sweeps = zigzags(edit rng, Point { x: 25_000, y: 28_000 })
  (stretches, looks) = (all_of(sweeps), sweeps.flat_map(sailed => sailed.looks()))
  expect stretches.flat_map(part => part.looks) == looks

  for _ in 0..20 {
    course = drifter.release(edit rng)
    var plain: Weight = sweep.full_weight, quick: Weight = sweep.full_weight
    for look in looks { plain = look.discount(plain, course) }
    for part in stretches { quick = part.discount(quick, course) }
    expect quick == plain
  }
}

// What the crew is told before they launch: the last sighting, the weather and the tide.
import json { Json }
import math { tau }
import random { Rng }
import ./day
import ./sea { Point }
import ./seed { Seed }

// The dinghy was somewhere in this circle, at some time from `earliest` to `latest`.
pub data LastSeen { near: Point, radius: Int, earliest: Int, latest: Int }

pub table Visibility | percent_of_sight: Int {
  good               | 100
  moderate           | 80
  poor               | 60
}

pub Visibility is Json

pub type Knots = Decimal(1)

// As at sea, a wind is named for where it comes from, and a tide for where it goes.
pub data Hour { wind_from: Int, wind_knots: Knots, tide_toward: Int, tide_knots: Knots }

// The forecast has each hour from midnight to dusk.
pub data Briefing { last_seen: LastSeen, visibility: Visibility, forecast: List<Hour> }

const tide_period_minutes = 745.0

pub fn invent(from: Seed) -> Briefing {
  var rng = seed.generator(from, :briefing)
  forecast = invent_forecast(edit rng)
  visibility = rng.choice(Visibility.all) else panic("there are kinds of visibility")

  // It starts upwind of the middle, so that it usually spends the day on the chart.
  middle = Point { x: sea.chart_size / 2, y: sea.chart_size / 2 }
  upwind = middle.plus(sea.offset(forecast[day.launch / 60].wind_from, 9000))
  earliest = 10 * rng.between(6, 15)
  last_seen = LastSeen {
    near: sea.somewhere_within(edit rng, 4000, upwind),
    radius: 500 * rng.between(12, 16),
    earliest,
    latest: earliest + 10 * rng.between(6, 12),
  }

  Briefing { last_seen, visibility, forecast }
}

// The wind slowly swings, and freshens or eases. The tide floods up the coast and ebbs down it,
// with a weaker set across.
fn invent_forecast(edit rng: Rng) -> List<Hour> {
  (first_wind, swing_per_hour) = (rng.below(360), rng.between(-5, 5))
  (first_knots, last_knots) = (rng.between(10, 22), rng.between(10, 22))
  (flood_toward, peak_knots) = (rng.between(-25, 25), 0.8 + rng.float())
  first_phase = tau * rng.float()

  hours = day.dusk / 60
  var forecast = List<Hour>()
  for hour in 0..hours {
    phase = first_phase + tau * F64(hour * 60) / tide_period_minutes
    (along, across) = (peak_knots * phase.cos(), 0.3 * peak_knots * phase.sin())
    forecast.push(Hour {
      wind_from: (first_wind + swing_per_hour * hour + rng.between(-8, 8)).floor_mod(360),
      wind_knots: Knots(
        first_knots + (last_knots - first_knots) * hour / hours + rng.between(-1, 1)
      ),
      tide_toward: (flood_toward + sea.nearest(across.atan2(along).to_degrees())).floor_mod(360),
      tide_knots: Knots.units(sea.nearest(10.0 * along.hypot(across))),
    })
  }

  forecast
}

test "a seed always gives the same briefing, and another seed a different one" {
  expect invent("tuesday") == invent("tuesday")
  expect invent("tuesday") != invent("thursday")
}

test "the dinghy was last seen at sea on the chart, before the launch" (from: Seed) {
  LastSeen { near, radius, earliest, latest } = invent(from).last_seen
  expect radius < near.x < sea.chart_size - radius and radius < near.y < sea.chart_size - radius
  expect 0 <= earliest < latest < day.launch
}

test "the tide has turned six hours later" (from: Seed) {
  forecast = invent(from).forecast
  expect 150 <= (forecast[9].tide_toward - forecast[3].tide_toward).floor_mod(360) <= 210
}

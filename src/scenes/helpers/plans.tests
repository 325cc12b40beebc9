// The areas, orders and trials that scenes send, as JSON.
import json
import /src/sea { Point }

pub const whole_chart = `{"west":0,"south":0,"east":48000,"north":48000}`

// The first holds all of `narrow_square`, and the second its first four legs.
pub const large_area = `{"west":18000,"south":26000,"east":32000,"north":40000}`
pub const small_area = `{"west":24000,"south":32000,"east":26000,"north":34000}`

pub const hold = `{"action":"hold"}`
pub const go_home = `{"action":"return_home"}`

// An order to search along the station's latitude.
pub fn search(from_x: Int, to_x: Int) -> Text { route_through([(from_x, 24_000), (to_x, 24_000)]) }

pub fn route_through(places: [(Int, Int)]) -> Text {
  waypoints = places.map(((x, y)) => Point { x, y })
  route = json.object().put("type", "route").put("waypoints", waypoints)
  json.object().put("action", "search").object("pattern", route).finish()
}

pub fn square_from(x: Int, y: Int, spacing: Int = 500, legs: Int = 9, heading: Int = 0) -> Text {
  square = json.object()
    .put("type", "expanding_square")
    .put("start", Point { x, y })
    .put("heading", heading)
    .put("spacing", spacing)
    .put("legs", legs)
  json.object().put("action", "search").object("pattern", square).finish()
}

// These two overlap, on likely water for the seed "gull".
pub fn narrow_square(legs: Int = 9) -> Text { square_from(25_000, 33_000, spacing: 800, legs) }
pub fn wide_square(legs: Int = 8) -> Text { square_from(24_000, 32_000, spacing: 1000, legs) }

// An inshore boat that searches this in round 1 finds the dinghy of the seed "n54", at 06:29.
pub const square_that_finds_n54 = square_from(19_000, 31_000)

// These start 9 km east of the station.
pub const left_parallel_track =
  near_station(`"type":"parallel_track","leg":3000,"spacing":500,"legs":3,"turn":"left"`)

pub const small_sector = near_station(`"type":"sector","radius":1000`)

pub const every_pattern: List<Text> = [
  left_parallel_track,
  near_station(`"type":"parallel_track","leg":3000,"spacing":500,"legs":3,"turn":"right"`),
  near_station(`"type":"expanding_square","spacing":500,"legs":6`),
  small_sector,
  search(9900, 14_200),
]

fn near_station(shape: Str) -> Text {
  `{"action":"search","pattern":{"start":{"x":9000,"y":24000},"heading":0,` + shape + "}}"
}

// One boat's part of a trial.
pub fn change(boat: Int, area: Str = "null", order: Str = "null") -> Text {
  "\{\"number\":{boat},\"area\":{area},\"order\":{order}}"
}

pub fn trial_of(changes: [Text]) -> Text { `{"boats":[` + changes.join(",") + "]}" }

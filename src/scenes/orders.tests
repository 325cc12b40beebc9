// Areas and orders, and why a pattern is refused.
import server/scenarios { TestClient }
import ./helpers/answers { refusal }
import ./helpers/crew {
  add_boat, assign, bring_in_tern, close, give_order, send_order, trial, with_crew,
}
import ./helpers/plans {
  change, go_home, hold, left_parallel_track, narrow_square, search, small_sector, whole_chart,
  wide_square,
}

with scenarios

test "only the coordinator assigns an area, and only the skipper gives an order" {
  with_crew((ann, bo, path) => {
    expect bo.put("{path}/boats/1/area", whole_chart).text_at("error") == "not_coordinator"
    expect send_order(ann, path, 1, 1, go_home).text_at("error") == "not_skipper"

    accepted = send_order(bo, path, 1, 1, search(9900, 14_200))
    expect accepted.int_at("order.minutes") == 20 and accepted.json_at("order.litres") == "56.800"
    expect ann.get(path).json_at("boats.0.order") == accepted.json_at("order")
    expect send_order(bo, path, 1, 1, hold).text_at("order.action") == "hold"
  })
}

test "a refused order says why" {
  with_crew((ann, bo, path) => {
    sector = `{"action":"search","pattern":{"type":"sector","start":{"x":9,"y":9},"heading":0,"radius":99}}`
    expect send_order(bo, path, 1, 1, sector).text_at("error") == "off_chart"
    expect send_order(bo, path, 1, 1, search(0, 48_001)).status() == 400
    expect send_order(bo, path, 1, 1, search(0, 48_000)).text_at("error") == "too_long"
    expect send_order(bo, path, 2, 1, go_home).text_at("error") == "wrong_round"

    _ = add_boat(ann, path, "bo")
    expect send_order(bo, path, 1, 2, search(0, 2000)).text_at("error") == "no_area"
    expect ann.put("{path}/boats/2/area", `{"west":9,"south":0,"east":9,"north":9}`).status() == 400
    assign(ann, path, 2, `{"west":0,"south":0,"east":1999,"north":48000}`)
    expect send_order(bo, path, 1, 2, search(0, 2000)).text_at("error") == "outside_area"
  })
}

test "the way out and the search are each rounded up to a whole minute" {
  with_crew((_, bo, path) => {
    expect send_order(bo, path, 1, 1, search(991, 38_831)).int_at("order.minutes") == 90
    refused = send_order(bo, path, 1, 1, search(991, 38_832))
    expect refused.text_at("error") == "too_long"
      and refused.text_at("message").contains("91 minutes")
  })
}

test "a boat that's low on fuel is refused, until it has been home" {
  with_crew((ann, bo, path) => {
    for round, order in [search(0, 38_000), search(38_000, 0), search(0, 10_000)] {
      give_order(bo, path, round + 1, 1, order)
      _ = close(ann, path, round + 1)
    }

    refused = send_order(bo, path, 4, 1, search(10_000, 22_001))
    expect refused.status() == 422 and refused.text_at("error") == "short_of_fuel"
    expect refused.contains("68.004 litres") and refused.contains("has 68.000")
    give_order(bo, path, 4, 1, search(10_000, 22_000))

    give_order(bo, path, 4, 1, go_home)
    expect close(ann, path, 4).json_at("boats.0.fuel_litres") == "240.000"
    give_order(bo, path, 5, 1, search(10_000, 22_001))
  })
}

// The refusal of this order, which is the same in a trial.
fn refusal_of(skipper: TestClient, path: Str, round: Int, boat: Int, order: Str) -> (Text, Int) {
  refused = refusal(send_order(skipper, path, round, boat, order))
  expect refusal(trial(skipper, path, round, [change(boat, order: order)])) == refused
  refused
}

test "a refused pattern says how many legs would fit" {
  with_crew((ann, bo, path) => {
    cy = bring_in_tern(ann, path)
    expect refusal_of(bo, path, 1, 1, narrow_square(legs: 20)) == ("short_of_fuel", 10)
    expect refusal_of(bo, path, 1, 1, narrow_square(legs: 100)) == ("off_chart", 10)
    expect refusal_of(cy, path, 1, 2, wide_square(legs: 12)) == ("too_long", 8)
    for round in 1..=2 {
      give_order(bo, path, round, 1, narrow_square())
      _ = close(ann, path, round)
    }

    expect refusal_of(bo, path, 3, 1, narrow_square(legs: 12)) == ("short_of_fuel", 9)
  })
}

test "only a refused pattern that has legs says so" {
  with_crew((ann, bo, path) => {
    cy = bring_in_tern(ann, path)
    _ = add_boat(ann, path, "cy")
    expect send_order(cy, path, 1, 3, left_parallel_track).body
      == `{"error":"no_area","message":"The coordinator hasn't given this boat an area.","legs_that_fit":0}`
    expect send_order(cy, path, 1, 3, small_sector).body
      == `{"error":"no_area","message":"The coordinator hasn't given this boat an area."}`
    expect not send_order(cy, path, 1, 3, search(0, 1000)).contains("legs_that_fit")
    expect send_order(cy, path, 2, 3, left_parallel_track).body
      == `{"error":"wrong_round","message":"The open round is 1."}`

    assign(ann, path, 3, `{"west":8500,"south":0,"east":9000,"north":48000}`)
    expect refusal(send_order(cy, path, 1, 3, left_parallel_track)) == ("outside_area", 2)
  })
}

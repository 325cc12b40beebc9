// Playing rounds, and the three ways in which a search ends.
import server/scenarios { Reply }
import ./helpers/crew {
  add_boat, assign, call_off, close, give_order, hand_over, round_picture, send_order,
  start_exercise, with_crew,
}
import ./helpers/plans { go_home, large_area, narrow_square, search, square_from, whole_chart }

with scenarios

test "a round returns a new chart and the fuel that's left" {
  with_crew((ann, bo, path) => {
    give_order(bo, path, 1, 1, search(1000, 3000))
    expect close(bo, path, 1).status() == 403 and close(ann, path, 2).status() == 409

    closed = close(ann, path, 1)
    expect closed.text_at("time") == "07:30" and closed.json_at("boats.0.fuel_litres") == "234.000"
    expect closed.int_at("boats.0.swept.1.x") == 3000
    expect closed.json_at("chart.cells") != bo.get("{path}/rounds/0").json_at("chart.cells")

    // The order isn't sailed again, and the first round still reads as it did.
    expect close(ann, path, 2).json_at("boats.0.fuel_litres") == "234.000"
    expect bo.get("{path}/rounds/1").body == closed.body
    expect bo.get(path).int_at("open_round") == 3
    expect send_order(bo, path, 2, 1, go_home).text_at("error") == "wrong_round"
  })
}

// An order for an expanding square around where a whole day's debrief has the dinghy, 40 minutes
// into this round. The debrief has a point for every 10 minutes.
fn square_on_course(debrief: Reply, round: Int) -> Text {
  step = debrief.int_at("drift.size") - 1 - 9 * (9 - round) + 4
  (x, y) = (debrief.int_at("drift.{step}.at.x"), debrief.int_at("drift.{step}.at.y"))
  square_from(x, y, spacing: 700)
}

test "boats find the dinghy on the very course that it takes when nobody looks" {
  with_crew((ann, bo, path) => {
    idle = start_exercise(ann)
    for round in 1..=8 { _ = close(ann, idle, round) }
    undisturbed = ann.get("{idle}/debrief")

    var latest = bo.get("{path}/rounds/0")
    for round in 1..=8 {
      if round > 1 { _ = add_boat(ann, path, "bo") }
      assign(ann, path, round, whole_chart)
      give_order(bo, path, round, round, square_on_course(undisturbed, round))
      latest = close(ann, path, round)
      if latest.contains(`"found"`) { break }
    }

    debrief = bo.get("{path}/debrief")
    expect debrief.text_at("status") == "found" and latest.int_at("chart.cells.size") == 1
    last = debrief.int_at("drift.size") - 1
    expect debrief.json_at("drift.{last}.at") == latest.json_at("found.at")
    for i in 0..last {
      expect debrief.json_at("drift.{i}") == undisturbed.json_at("drift.{i}")
    }

    expect close(ann, path, latest.int_at("round") + 1).text_at("error") == "over"
  })
}

test "the exercise ends at dusk" {
  with_crew((ann, bo, path) => {
    for round in 1..=8 { expect close(ann, path, round).status() == 200 }
    expect bo.get(path).text_at("status") == "out_of_daylight"
      and bo.get(path).text_at("time") == "18:00"
    expect close(ann, path, 9).text_at("error") == "over"
    expect send_order(bo, path, 9, 1, go_home).text_at("error") == "over"
    expect ann.put("{path}/boats/1/area", whole_chart).text_at("error") == "over"
    expect add_boat(ann, path, "bo").text_at("error") == "over"
  })
}

test "the debrief is kept from everyone until the coordinator calls the search off" {
  with_crew((ann, bo, path) => {
    _ = close(ann, path, 1)
    for member in [ann, bo] {
      expect member.get("{path}/debrief").text_at("error") == "still_searching"
      expect not member.get(path).contains("gull")
    }

    expect call_off(bo, path).status() == 403
    expect call_off(ann, path).status() == 204
    debrief = bo.get("{path}/debrief")
    expect debrief.text_at("status") == "called_off" and debrief.text_at("seed") == "gull"
    expect debrief.text_at("drift.{debrief.int_at("drift.size") - 1}.time") == "07:30"
    expect close(ann, path, 2).text_at("error") == "over"
    expect call_off(ann, path).text_at("error") == "over"
  })
}

test "calling off cancels the orders and ends the drift, but a skipper can still be changed" {
  with_crew((ann, bo, path) => {
    assign(ann, path, 1, large_area)
    give_order(bo, path, 1, 1, narrow_square())
    expect call_off(ann, path).status() == 204
    shown = bo.get(path)
    expect shown.text_at("boats.0.order.action") == "hold"
    expect shown.json_at("boats.0.fuel_litres") == "240.000"

    debrief = bo.get("{path}/debrief")
    expect debrief.json_at("reports") == "[]" and debrief.int_at("drift.size") == 30
    expect debrief.json_at("drift.0") == `{"time":"01:10","at":{"x":31642,"y":16515}}`
    expect debrief.json_at("drift.29") == `{"time":"06:00","at":{"x":25673,"y":28281}}`

    expect hand_over(ann, path, 1, "ann").status() == 200
    expect bo.get("{path}/debrief").status() == 404
  })
}

test "a boat that's added later is in no earlier round, and starts at the station" {
  with_crew((ann, bo, path) => {
    assign(ann, path, 1, large_area)
    give_order(bo, path, 1, 1, narrow_square())
    first = close(ann, path, 1)
    picture = round_picture(bo, path, 1)
    expect add_boat(ann, path, "bo", name: "Tern", class: "all_weather").status() == 201
    expect bo.get("{path}/rounds/1").body == first.body and round_picture(bo, path, 1) == picture

    expect close(ann, path, 2).json_at("boats")
      == `[{"number":1,"name":"Puffin","position":{"x":23400,"y":35400},"fuel_litres":146.858},`
        + `{"number":2,"name":"Tern","position":{"x":0,"y":24000},"fuel_litres":1200.000}]`
  })
}

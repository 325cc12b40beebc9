// Running an exercise again.
import json
import server/scenarios { TestClient }
import /src/main { with_server }
import ./helpers/answers { is_conflict, percent_at }
import ./helpers/crew {
  add_boat, assign, call_off, close, give_order, hand_over, listed_paths, path_of, rerun,
  send_order, sign_up, start_exercise, start_with_drawn_seed, with_crew,
}
import ./helpers/plans { search, square_that_finds_n54, whole_chart }

with scenarios

// Bo's Puffin finds the dinghy of the seed "n54" in round 1.
fn find_dinghy(ann: TestClient, bo: TestClient, path: Str) {
  give_order(bo, path, 1, 1, square_that_finds_n54)
  closed = close(ann, path, 1)
  expect closed.text_at("found.time") == "06:29"
  expect closed.json_at("boats.0.fuel_litres") == "174.502"
}

// All that a member can read of an exercise, with its refusals.
fn read_all(member: TestClient, path: Str) -> List<Text> {
  rounds = List.filled_by(9, round => "/rounds/{round}")
  (rounds + ["", "/debrief"]).map(rest => member.get("{path}{rest}").body)
}

test "a rerun starts at the launch, with the original's briefing, boats and crew" {
  with_crew(seed: "n54", (ann, bo, original) => {
    find_dinghy(ann, bo, original)
    started = rerun(ann, original)
    again = path_of(started)
    expect again != original and bo.get(again).body == started.body
    expect started.text_at("title") == "Thursday" and started.text_at("coordinator") == "ann"
    expect started.json_at("briefing") == ann.get(original).json_at("briefing")
    expect started.text_at("status") == "searching" and started.text_at("time") == "06:00"
    expect started.int_at("open_round") == 1
    expect started.json_at("boats")
      == `[{"number":1,"name":"Puffin","class":"inshore","skipper":"bo","sight":800,`
        + `"position":{"x":0,"y":24000},"fuel_litres":240.000,"litres_to_get_home":0.000,`
        + `"order":{"action":"hold"}}]`

    expect bo.get("{again}/rounds/0").body == bo.get("{original}/rounds/0").body
    expect bo.get("{again}/rounds/1").status() == 404
    expect listed_paths(bo) == [again, original]
  })
}

test "a rerun's round is the original's if its orders are, and leaves the original alone" {
  with_crew(seed: "n54", (ann, bo, original) => {
    find_dinghy(ann, bo, original)
    before = read_all(bo, original)
    again = path_of(rerun(ann, original))
    expect send_order(bo, again, 1, 1, square_that_finds_n54).text_at("error") == "no_area"
    assign(ann, again, 1, whole_chart)
    give_order(bo, again, 1, 1, square_that_finds_n54)
    closed = close(ann, again, 1)
    expect closed.body == bo.get("{original}/rounds/1").body
    expect closed.json_at("found") == `{"boat":1,"time":"06:29","at":{"x":18508,"y":31140}}`
    expect percent_at(closed, "chart.swept_percent") == 2.461

    idle = path_of(rerun(ann, original))
    expect not close(ann, idle, 1).contains(`"found"`)
    expect bo.get(idle).text_at("status") == "searching"
    expect ann.delete(again).status() == 204
    expect read_all(bo, original) == before
  })
}

test "a rerun has the same day as its original, even once that's deleted" {
  with_server(() => {
    ann = sign_up("ann")
    original = start_exercise(ann)
    rounds = List.filled_by(8, i => close(ann, original, i + 1).body)
    again = path_of(rerun(ann, original))
    expect ann.delete(original).status() == 204

    var reports = List<(Int, Text)>()
    for i, round in rounds {
      closed = close(ann, again, i + 1)
      expect closed.body == round
      if closed.contains(`"report"`) { reports.push((i + 1, closed.text_at("report.time"))) }
    }

    expect reports == [(2, "08:39"), (4, "11:23"), (7, "15:09")]
  })
}

test "a drawn seed is run again as a chosen one, and so is its rerun" {
  with_server(() => {
    ann = sign_up("ann")
    original = path_of(start_with_drawn_seed(ann))
    _ = call_off(ann, original)
    started = rerun(ann, original)
    again = path_of(started)
    expect started.json_at("boats") == "[]" and started.json_at("is_seed_chosen") == "true"
    expect ann.get(original).json_at("is_seed_chosen") == "false"

    expect call_off(ann, again).status() == 204
    expect ann.get("{again}/debrief").text_at("seed")
      == ann.get("{original}/debrief").text_at("seed")
    expect rerun(ann, again).json_at("briefing") == started.json_at("briefing")
  })
}

// Otherwise Ann could call the rerun off, and read the original's dinghy in its debrief.
test "a drawn seed isn't run again until its search is over" {
  with_server(() => {
    (ann, bob, cyd) = (sign_up("ann"), sign_up("bob"), sign_up("cyd"))
    original = path_of(start_with_drawn_seed(ann))
    _ = add_boat(ann, original, "bob")
    expect rerun(bob, original).status() == 403 and rerun(cyd, original).status() == 404
    for round in 1..=8 {
      expect is_conflict(rerun(ann, original), "still_searching")
      _ = close(ann, original, round)
    }

    expect listed_paths(ann) == [original]
    expect rerun(ann, original).status() == 201
  })
}

test "a chosen seed is run again in mid-search, without its orders, and so is that rerun" {
  with_crew((ann, bo, original) => {
    for round in 1..=3 {
      give_order(bo, original, round, 1, search(1000, 3000))
      if round < 3 { _ = close(ann, original, round) }
    }

    by_hand = start_exercise(ann)
    _ = add_boat(ann, by_hand, "bo")
    before = read_all(bo, original)
    again = path_of(rerun(ann, original))
    for path in [again, path_of(rerun(ann, again))] {
      expect bo.get(path).json_at("boats") == bo.get(by_hand).json_at("boats")
      expect bo.get(path).int_at("open_round") == 1
    }

    expect call_off(ann, again).status() == 204
    expect read_all(bo, original) == before
  })
}

test "a rerun has each boat's present skipper, and then a crew of its own" {
  with_crew((ann, bo, original) => {
    (cyd, dee) = (sign_up("cyd"), sign_up("dee"))
    for round in 1..=2 { _ = close(ann, original, round) }
    _ = add_boat(ann, original, "cyd", name: "Tern", class: "all_weather")
    _ = call_off(ann, original)
    expect cyd.delete("{original}/boats/2/skipper").status() == 204

    started = rerun(ann, original)
    again = path_of(started)
    expect started.int_at("boats.1.number") == 2 and started.text_at("boats.1.name") == "Tern"
    expect started.json_at("boats.1.fuel_litres") == "1200.000"
    expect not started.json_at("boats.1").contains("skipper") and cyd.get(again).status() == 404

    expect hand_over(ann, again, 1, "dee").status() == 200
    expect bo.get(again).status() == 404 and dee.get(original).status() == 404
    expect bo.get(original).text_at("boats.0.skipper") == "bo"

    second = path_of(rerun(ann, original))
    expect bo.delete("{original}/boats/1/skipper").status() == 204
    expect listed_paths(bo) == [second]
  })
}

test "only the coordinator runs an exercise again, and only with a title" {
  with_crew(seed: "n54", (ann, bo, original) => {
    find_dinghy(ann, bo, original)
    cyd = sign_up("cyd")
    refused = rerun(bo, original)
    expect refused.status() == 403 and refused.text_at("error") == "not_coordinator"
    expect rerun(cyd, original).status() == 404 and rerun(ann, "/exercises/none").status() == 404

    too_long = json.object().put("title", "n".repeat(81)).finish()
    for body in [too_long, `{}`, `{"title":""}`, `{"title":"Thursday","seed":"gull"}`] {
      expect ann.post("{original}/rerun", body).status() == 400
    }

    expect listed_paths(ann) == [original] and listed_paths(bo) == [original]
    expect listed_paths(cyd).is_empty()
  })
}

test "reruns count toward the coordinator's 100" {
  with_crew(seed: "n54", (ann, bo, original) => {
    find_dinghy(ann, bo, original)
    for _ in 2..=100 { expect rerun(ann, original).status() == 201 }
    before = [ann, bo].map(member => listed_paths(member))
    (refused, usual) = (rerun(ann, original), ann.post("/exercises", `{"title":"Thursday"}`))
    expect refused.status() == 409 and usual.status() == 409 and refused.body == usual.body
    expect [ann, bo].map(member => listed_paths(member)) == before
  })
}

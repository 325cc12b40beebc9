// These tests run the real server on a simulated network, disk and clock.
import codec
import json
import sha256
import tasks
import server/access_test { Customer }
import server/request_search
import server/scenarios {
  Reply, TestClient, anonymous, as_user, becomes_true, day, kill, start, wait,
}
import server/two_worlds
import ./grid { Cell, Percent }
import ./scenes/helpers/answers { alone_and_added, is_conflict, percent_at, refusal }
import ./scenes/helpers/crew {
  add_boat, assign, bring_in_tern, call_off, close, give_order, hand_over, listed_paths, look_ahead,
  outlook, path_for, path_of, rerun, send_order, sign_up, start_exercise, start_with_drawn_seed,
  trial, with_crew,
}
import ./scenes/helpers/plans {
  change, every_pattern, go_home, left_parallel_track, narrow_square, search, small_area,
  square_that_finds_n54, trial_of, whole_chart, wide_square,
}
import ./scenes/helpers/test_server { with_test_server }

pub fn with_server(scene: fn()) { scenarios.run(main, scene) }

// These are for scenes/helpers/test_server.tests.
pub fn add_real_routes(edit router: http.Router<Text>) { add_routes(edit router) }
pub fn real_sign_in(request: http.SignInRequest) -> auth.SignIn<Text> { sign_in(request) }

test "an exercise is started once for each idempotency key, even after a crash" with scenarios {
  with_server(() => {
    ann = sign_up("ann").with_header("idempotency-key", "k")
    first = start_with_drawn_seed(ann)
    expect first.status() == 201 and first.text_at("coordinator") == "ann"

    kill()
    start([])
    expect start_with_drawn_seed(ann).text_at("id") == first.text_at("id")
  })
}

test "a skipper who was stood down isn't shown their boat by repeating an order" with scenarios {
  with_crew((ann, bo, path) => {
    retrier = bo.with_header("idempotency-key", "k")
    give_order(retrier, path, 1, 1, go_home)
    expect ann.delete("{path}/boats/1/skipper").status() == 204
    expect send_order(retrier, path, 1, 1, go_home).status() == 404
  })
}

type Parting = stays | is_replaced | is_stood_down | steps_down | exercise_is_deleted

test "a repeated write gets its first reply, but shows an exercise only to those still in its crew"
    with scenarios {
  parting = each(Parting.all)
  with_crew((ann, bo, path) => {
    writes: List<(TestClient, Text, Text, Text)> = [
      (ann, "POST", "/boats", `{"name":"Tern","class":"inshore","skipper":"ann"}`),
      (ann, "PUT", "/boats/2/skipper", `{"skipper":"bo"}`),
      (bo, "DELETE", "/boats/2/skipper", ""),
      (ann, "PUT", "/boats/1/area", whole_chart),
      (bo, "PUT", "/rounds/1/orders/1", search(1000, 3000)),
      (ann, "POST", "/rounds/1/close", ""),
      (ann, "POST", "/call-off", ""),
    ]

    first = writes.map(((member, method, rest, body)) => {
      member.with_header("idempotency-key", "{method}{rest}").call(method, "{path}{rest}", body)
    })

    match parting {
      :stays => {}
      :is_replaced => _ = hand_over(ann, path, 1, "ann")
      :is_stood_down => _ = ann.delete("{path}/boats/1/skipper")
      :steps_down => _ = bo.delete("{path}/boats/1/skipper")
      :exercise_is_deleted => _ = ann.delete(path)
    }

    expect (bo.get(path).status() == 200) == (parting is :stays)
    for i, (member, method, rest, body) in writes {
      expect first[i].status() < 300
      shown = member.get(path)
      expected = if shown.status() == 200 or first[i].body.is_empty() { first[i] } else { shown }
      repeat =
        member.with_header("idempotency-key", "{method}{rest}").call(method, "{path}{rest}", body)
      expect repeat.status() == expected.status() and repeat.body == expected.body
    }
  })
}

test "an outlook starts from the latest chart, and adds up each boat's area" with scenarios {
  with_crew((ann, bo, path) => {
    _ = bring_in_tern(ann, path)
    assign(ann, path, 1, `{"west":18500,"south":26500,"east":24500,"north":39500}`)
    assign(ann, path, 2, `{"west":24500,"south":26500,"east":31500,"north":39500}`)
    _ = add_boat(ann, path, "bo")
    (ahead, launched) = (outlook(bo, path, 1, "?minute=0"), bo.get("{path}/rounds/0"))
    expect ahead.int_at("round") == 1 and ahead.text_at("time") == "06:00"
    for field in ["cells", "off_chart_percent"] {
      expect ahead.json_at(field) == launched.json_at("chart.{field}")
    }

    expect percent_at(ahead, "plan_percent") == 0
    figures = [`"area_percent":36.508,`, `"area_percent":44.338,`, ""]
    for i, area in figures {
      shown = bo.get(path).json_at("boats.{i}")
      expect ahead.json_at("boats.{i}")
        == "{shown[..shown.size - 1]},{area}" + `"alone_percent":0.000,"adds_percent":0.000}`
    }

    for minute in ["91", "-1", "4.5", "noon", ""] {
      expect outlook(bo, path, 1, "?minute={minute}").status() == 400
    }
  })
}

test "an outlook follows the drift through the round, and adds up to 100%" with scenarios {
  (query, time, least, most) = each(
    ("?minute=0", "06:00", Percent.units(7404), Percent.units(7404)),
    ("", "06:45", Percent(19), Percent(25)),
    ("?minute=90", "07:30", Percent(33), Percent(39)),
  )

  with_crew(seed: "n54", (ann, bo, path) => {
    _ = bring_in_tern(ann, path)
    assign(ann, path, 1, `{"west":0,"south":30000,"east":48000,"north":48000}`)
    ahead = outlook(bo, path, 1, query)
    expect ahead.text_at("time") == time
    expect least <= percent_at(ahead, "boats.0.area_percent") <= most
    cells = json.decode<List<Cell>>(ahead.json_at("cells"))
    expect cells.sum(cell => cell.percent) + percent_at(ahead, "off_chart_percent") == 100
  })
}

test "an outlook says what the orders are worth, together and boat by boat" with scenarios {
  with_crew((ann, bo, path) => {
    cy = bring_in_tern(ann, path)
    _ = close(ann, path, 1)
    expect close(ann, path, 2).text_at("report.witness") == "trawler"
    idle = outlook(bo, path, 3)
    give_order(bo, path, 3, 1, narrow_square())
    give_order(cy, path, 3, 2, wide_square())
    expect outlook(bo, path, 3).json_at("cells") == idle.json_at("cells")

    for minute in [0, 1, 45, 90] {
      ahead = outlook(bo, path, 3, "?minute={minute}")
      expect percent_at(ahead, "plan_percent") == 10.933
      expect alone_and_added(ahead, 1) == (3.431, 1.719)
      expect alone_and_added(ahead, 2) == (9.214, 7.502)
    }

    expect percent_at(close(ann, path, 3), "chart.swept_percent") == 10.933
  })
}

test "an outlook's end is the next chart, if that round has no sweep or report" with scenarios {
  with_crew((ann, bo, path) => {
    cy = bring_in_tern(ann, path)
    give_order(cy, path, 1, 2, wide_square())
    for round in 1..=2 { _ = close(ann, path, round) }
    expect outlook(bo, path, 3, "?minute=90").json_at("cells")
      == close(ann, path, 3).json_at("chart.cells")
  })
}

test "a round with a report records the chance that was promised" with scenarios {
  with_crew((ann, bo, path) => {
    cy = bring_in_tern(ann, path)
    _ = close(ann, path, 1)
    give_order(bo, path, 2, 1, narrow_square())
    give_order(cy, path, 2, 2, wide_square())
    promised = percent_at(outlook(bo, path, 2), "plan_percent")
    closed = close(ann, path, 2)
    expect closed.text_at("report.time") == "08:39"
    expect 7 < promised < 9 and percent_at(closed, "chart.swept_percent") == promised

    // These are the squares that it had before there were outlooks.
    expect codec.hex(sha256.sha256(closed.json_at("chart.cells")))
      == "18f4d269326aa8d27beb8a819d08e8e72faa1e62f139aafe6f52d8d1c00b18a9"
  })
}

test "a skipper tries another's boat, and the order then does just what the trial said"
    with scenarios {
  with_crew((ann, bo, path) => {
    cy = bring_in_tern(ann, path)
    give_order(bo, path, 1, 1, narrow_square())
    before = outlook(bo, path, 1)
    expect percent_at(before, "plan_percent") == 3.037

    tried = trial(bo, path, 1, [change(2, order: wide_square())])
    expect percent_at(tried, "plan_percent") == 8.593
    expect alone_and_added(tried, 1) == (3.037, 1.905)
    expect alone_and_added(tried, 2) == (6.688, 5.556)
    expect tried.int_at("boats.1.order.minutes") == 88
    expect tried.json_at("boats.1.order.litres") == "408.618"

    expect cy.get(path).text_at("boats.1.order.action") == "hold"
    expect outlook(bo, path, 1).body == before.body and trial(bo, path, 1, []).body == before.body

    give_order(cy, path, 1, 2, wide_square())
    expect outlook(bo, path, 1).body == tried.body
    expect percent_at(close(ann, path, 1), "chart.swept_percent") == 8.593
  })
}

test "a trial of several areas and orders is the outlook once they're all given" with scenarios {
  west = `{"west":0,"south":0,"east":20000,"north":48000}`
  query = "?minute={each(0, 90)}"
  with_crew((ann, bo, path) => {
    cy = bring_in_tern(ann, path)
    for round in 1..=2 { _ = close(ann, path, round) }
    for _ in 3..=4 { _ = add_boat(ann, path, "cy") }
    give_order(bo, path, 3, 1, narrow_square())
    give_order(cy, path, 3, 2, wide_square())
    changes = [
      change(4, small_area, narrow_square(legs: 4)),
      change(1, area: west),
      change(3, order: go_home),
    ]
    tried = trial(bo, path, 3, changes, query)

    assign(ann, path, 4, small_area)
    assign(ann, path, 1, west)
    give_order(cy, path, 3, 4, narrow_square(legs: 4))
    give_order(cy, path, 3, 3, go_home)
    expect outlook(bo, path, 3, query).body == tried.body
    expect [1, 3].all(boat => alone_and_added(tried, boat) == (0, 0))
  })
}

test "a trial's area withdraws or refuses a pattern, as a real one would" with scenarios {
  with_crew((ann, bo, path) => {
    _ = bring_in_tern(ann, path)
    give_order(bo, path, 1, 1, narrow_square())
    before = bo.get(path)
    tried = trial(bo, path, 1, [change(1, area: small_area)])
    expect tried.text_at("boats.0.order.action") == "hold"
      and percent_at(tried, "plan_percent") == 0

    corner = `{"west":0,"south":0,"east":10000,"north":10000}`
    expect refusal(trial(bo, path, 1, [change(1, small_area, narrow_square())]))
      == ("outside_area", 4)
    expect refusal(trial(bo, path, 1, [change(1, corner, narrow_square())])) == ("outside_area", 0)
    expect bo.get(path).body == before.body
  })
}

test "a trial names the first boat that's refused, and checks its list" with scenarios {
  with_crew((ann, bo, path) => {
    cy = bring_in_tern(ann, path)
    (thirsty, slow) =
      (change(1, order: narrow_square(legs: 20)), change(2, order: wide_square(legs: 12)))
    reason = send_order(cy, path, 1, 2, wide_square(legs: 12)).text_at("message")
    expect trial(bo, path, 1, [slow, thirsty]).text_at("message") == "Boat 2 (Tern): {reason}"
    expect trial(bo, path, 1, [thirsty, slow]).text_at("message").starts_with("Boat 1 (Puffin): ")

    route = trial(bo, path, 1, [change(2, order: search(0, 48_000))])
    expect route.text_at("error") == "too_long" and not route.contains("legs_that_fit")
    expect route.text_at("message").starts_with("Boat 2 (Tern): ")

    for unknown in [-1, 0, 3] {
      expect trial(bo, path, 1, [slow, change(unknown)]).status() == 404
    }

    expect trial(bo, path, 1, [slow, change(1), change(2)]).status() == 400
    expect trial(bo, path, 1, [change(1, area: `{"west":9,"south":0,"east":9,"north":9}`)]).status()
      == 400
    expect trial(bo, path, 1, [], "?minute=91").status() == 400
  })
}

test "a boat without a skipper can be tried" with scenarios {
  with_crew((ann, bo, path) => {
    cy = bring_in_tern(ann, path)
    expect cy.delete("{path}/boats/2/skipper").status() == 204
    expect percent_at(trial(bo, path, 1, [change(2, order: wide_square())]), "plan_percent")
      == 6.688
  })
}

test "a trial doesn't find the dinghy, and only the crew looks ahead into the open round"
    with scenarios {
  with_crew(seed: "n54", (ann, bo, path) => {
    _ = bring_in_tern(ann, path)
    outsider = sign_up("di")
    tried = trial(bo, path, 1, [change(1, order: square_that_finds_n54)])
    expect percent_at(tried, "plan_percent") == 2.461
    expect bo.get(path).text_at("status") == "searching"
    for round in 0..=2 {
      for reply in look_ahead(ann, path, round) {
        expect if round == 1 { reply.status() == 200 } else { is_conflict(reply, "wrong_round") }
      }

      for query in ["", "?minute=91"] {
        expect look_ahead(outsider, path, round, query).all(reply => reply.status() == 404)
      }
    }

    give_order(bo, path, 1, 1, square_that_finds_n54)
    closed = close(ann, path, 1)
    expect closed.text_at("found.time") == "06:29"
    expect percent_at(closed, "chart.swept_percent") == 2.461
    for round in 0..=2 {
      expect look_ahead(bo, path, round).all(reply => is_conflict(reply, "over"))
      expect look_ahead(outsider, path, round).all(reply => reply.status() == 404)
    }
  })
}

test "a trial that races an order and a close sees the round before or after each" with scenarios {
  with_crew((ann, bo, path) => {
    _ = bring_in_tern(ann, path)
    replies = simulate(only: [], () => tasks.map_index(3, i => match i {
      0 => trial(bo, path, 1, [change(2, order: wide_square())])
      1 => send_order(bo, path, 1, 1, narrow_square())
      else => close(ann, path, 1)
    }))

    is_ordered = replies[1].status() == 200
    if not is_conflict(replies[0], "wrong_round") {
      saw_order = replies[0].text_at("boats.0.order.action") == "search"
      expect is_ordered or not saw_order
      expect replies[0].json_at("plan_percent") == if saw_order { "8.593" } else { "6.688" }
    }

    expect replies[2].json_at("chart.swept_percent") == if is_ordered { "3.037" } else { "0.000" }
  })
}

// All that a member can read of an exercise, with its refusals.
fn read_all(member: TestClient, path: Str) -> List<Text> {
  rounds = List.filled_by(9, round => "/rounds/{round}")
  (rounds + ["", "/debrief"]).map(rest => member.get("{path}{rest}").body)
}

// Bo's Puffin finds the dinghy of the seed "n54" in round 1.
fn find_dinghy(ann: TestClient, bo: TestClient, path: Str) {
  give_order(bo, path, 1, 1, square_that_finds_n54)
  closed = close(ann, path, 1)
  expect closed.text_at("found.time") == "06:29"
  expect closed.json_at("boats.0.fuel_litres") == "174.502"
}

test "a rerun starts at the launch, with the original's briefing, boats and crew" with scenarios {
  with_crew(seed: "n54", (ann, bo, original) => {
    find_dinghy(ann, bo, original)
    started = rerun(ann, original)
    again = path_of(started)
    expect again != original and bo.get(again).body == started.body
    expect started.text_at("title") == "Thursday" and started.text_at("coordinator") == "ann"
    expect started.json_at("briefing") == ann.get(original).json_at("briefing")
    expect started.text_at("status") == "searching" and started.text_at("time") == "06:00"
    expect started.int_at("open_round") == 1
    expect started.json_at("boats")
      == `[{"number":1,"name":"Puffin","class":"inshore","skipper":"bo","sight":800,`
        + `"position":{"x":0,"y":24000},"fuel_litres":240.000,"litres_to_get_home":0.000,`
        + `"order":{"action":"hold"}}]`

    expect bo.get("{again}/rounds/0").body == bo.get("{original}/rounds/0").body
    expect bo.get("{again}/rounds/1").status() == 404
    expect listed_paths(bo) == [again, original]
  })
}

test "a rerun's round is the original's if its orders are, and leaves the original alone"
    with scenarios {
  with_crew(seed: "n54", (ann, bo, original) => {
    find_dinghy(ann, bo, original)
    before = read_all(bo, original)
    again = path_of(rerun(ann, original))
    expect send_order(bo, again, 1, 1, square_that_finds_n54).text_at("error") == "no_area"
    assign(ann, again, 1, whole_chart)
    give_order(bo, again, 1, 1, square_that_finds_n54)
    closed = close(ann, again, 1)
    expect closed.body == bo.get("{original}/rounds/1").body
    expect closed.json_at("found") == `{"boat":1,"time":"06:29","at":{"x":18508,"y":31140}}`
    expect percent_at(closed, "chart.swept_percent") == 2.461

    idle = path_of(rerun(ann, original))
    expect not close(ann, idle, 1).contains(`"found"`)
    expect bo.get(idle).text_at("status") == "searching"
    expect ann.delete(again).status() == 204
    expect read_all(bo, original) == before
  })
}

test "a rerun has the same day as its original, even once that's deleted" with scenarios {
  with_server(() => {
    ann = sign_up("ann")
    original = start_exercise(ann)
    rounds = List.filled_by(8, i => close(ann, original, i + 1).body)
    again = path_of(rerun(ann, original))
    expect ann.delete(original).status() == 204

    var reports = List<(Int, Text)>()
    for i, round in rounds {
      closed = close(ann, again, i + 1)
      expect closed.body == round
      if closed.contains(`"report"`) { reports.push((i + 1, closed.text_at("report.time"))) }
    }

    expect reports == [(2, "08:39"), (4, "11:23"), (7, "15:09")]
  })
}

test "a drawn seed is run again as a chosen one, and so is its rerun" with scenarios {
  with_server(() => {
    ann = sign_up("ann")
    original = path_of(start_with_drawn_seed(ann))
    _ = call_off(ann, original)
    started = rerun(ann, original)
    again = path_of(started)
    expect started.json_at("boats") == "[]" and started.json_at("is_seed_chosen") == "true"
    expect ann.get(original).json_at("is_seed_chosen") == "false"

    expect call_off(ann, again).status() == 204
    expect ann.get("{again}/debrief").text_at("seed")
      == ann.get("{original}/debrief").text_at("seed")
    expect rerun(ann, again).json_at("briefing") == started.json_at("briefing")
  })
}

// Otherwise Ann could call the rerun off, and read the original's dinghy in its debrief.
test "a drawn seed isn't run again until its search is over" with scenarios {
  with_server(() => {
    (ann, bob, cyd) = (sign_up("ann"), sign_up("bob"), sign_up("cyd"))
    original = path_of(start_with_drawn_seed(ann))
    _ = add_boat(ann, original, "bob")
    expect rerun(bob, original).status() == 403 and rerun(cyd, original).status() == 404
    for round in 1..=8 {
      expect is_conflict(rerun(ann, original), "still_searching")
      _ = close(ann, original, round)
    }

    expect listed_paths(ann) == [original]
    expect rerun(ann, original).status() == 201
  })
}

test "a chosen seed is run again in mid-search, without its orders, and so is that rerun"
    with scenarios {
  with_crew((ann, bo, original) => {
    for round in 1..=3 {
      give_order(bo, original, round, 1, search(1000, 3000))
      if round < 3 { _ = close(ann, original, round) }
    }

    by_hand = start_exercise(ann)
    _ = add_boat(ann, by_hand, "bo")
    before = read_all(bo, original)
    again = path_of(rerun(ann, original))
    for path in [again, path_of(rerun(ann, again))] {
      expect bo.get(path).json_at("boats") == bo.get(by_hand).json_at("boats")
      expect bo.get(path).int_at("open_round") == 1
    }

    expect call_off(ann, again).status() == 204
    expect read_all(bo, original) == before
  })
}

test "a rerun has each boat's present skipper, and then a crew of its own" with scenarios {
  with_crew((ann, bo, original) => {
    (cyd, dee) = (sign_up("cyd"), sign_up("dee"))
    for round in 1..=2 { _ = close(ann, original, round) }
    _ = add_boat(ann, original, "cyd", name: "Tern", class: "all_weather")
    _ = call_off(ann, original)
    expect cyd.delete("{original}/boats/2/skipper").status() == 204

    started = rerun(ann, original)
    again = path_of(started)
    expect started.int_at("boats.1.number") == 2 and started.text_at("boats.1.name") == "Tern"
    expect started.json_at("boats.1.fuel_litres") == "1200.000"
    expect not started.json_at("boats.1").contains("skipper") and cyd.get(again).status() == 404

    expect hand_over(ann, again, 1, "dee").status() == 200
    expect bo.get(again).status() == 404 and dee.get(original).status() == 404
    expect bo.get(original).text_at("boats.0.skipper") == "bo"

    second = path_of(rerun(ann, original))
    expect bo.delete("{original}/boats/1/skipper").status() == 204
    expect listed_paths(bo) == [second]
  })
}

test "only the coordinator runs an exercise again, and only with a title" with scenarios {
  with_crew(seed: "n54", (ann, bo, original) => {
    find_dinghy(ann, bo, original)
    cyd = sign_up("cyd")
    refused = rerun(bo, original)
    expect refused.status() == 403 and refused.text_at("error") == "not_coordinator"
    expect rerun(cyd, original).status() == 404 and rerun(ann, "/exercises/none").status() == 404

    too_long = json.object().put("title", "n".repeat(81)).finish()
    for body in [too_long, `{}`, `{"title":""}`, `{"title":"Thursday","seed":"gull"}`] {
      expect ann.post("{original}/rerun", body).status() == 400
    }

    expect listed_paths(ann) == [original] and listed_paths(bo) == [original]
    expect listed_paths(cyd).is_empty()
  })
}

test "reruns count toward the coordinator's 100" with scenarios {
  with_crew(seed: "n54", (ann, bo, original) => {
    find_dinghy(ann, bo, original)
    for _ in 2..=100 { expect rerun(ann, original).status() == 201 }
    before = [ann, bo].map(member => listed_paths(member))
    (refused, usual) = (rerun(ann, original), ann.post("/exercises", `{"title":"Thursday"}`))
    expect refused.status() == 409 and usual.status() == 409 and refused.body == usual.body
    expect [ann, bo].map(member => listed_paths(member)) == before
  })
}

test "whatever fails, a retried rerun is started once and whole, even once its original is gone"
    with scenarios {
  set_time_limit(3m)
  with_crew((ann, bo, original) => {
    launched = bo.get("{original}/rounds/0").body
    retrier = ann.with_header("idempotency-key", "k")
    first = simulate(() => rerun(retrier, original))
    second = rerun(retrier, original)
    if first.end is :status(201) { expect second.body == first.body }

    expect ann.delete(original).status() == 204
    expect rerun(retrier, original).body == second.body
    again = path_of(second)
    expect listed_paths(bo) == [again] and bo.get("{again}/rounds/0").body == launched
    expect close(ann, again, 1).status() == 200
  })
}

test "a rerun that races its original's deletion is either whole or not started" with scenarios {
  with_crew((ann, bo, original) => {
    replies = simulate(only: [], () => tasks.map_index(3, i => {
      if i == 0 { ann.delete(original) } else { rerun(ann, original) }
    }))

    expect replies[0].status() == 204
    started = replies[1..].filter(reply => reply.status() != 404).map(reply => path_of(reply))
    expect listed_paths(bo).sorted() == started.sorted()
    for again in started {
      expect call_off(ann, again).status() == 204
      expect bo.get("{again}/debrief").text_at("seed") == "gull"
    }
  })
}

test "a skipper who deletes their account during a rerun is left in neither exercise"
    with scenarios {
  with_crew((ann, bo, original) => {
    replies = simulate(only: [], () => tasks.map_index(2, i => {
      if i == 0 { bo.delete("/me") } else { rerun(ann, original) }
    }))

    expect replies[0].status() == 204
    for path in [original, path_of(replies[1])] {
      expect becomes_true(10s, () => not ann.get(path).contains(`"skipper"`))
    }
  })
}

test "when two closes and an order race, the round is played once, with the order only if it was taken"
    with scenarios {
  with_crew((ann, bo, path) => {
    statuses = simulate(only: [], () => tasks.map_index(3, i => {
      if i == 0 {
        send_order(bo, path, 1, 1, search(1000, 3000)).status()
      } else {
        close(ann, path, 1).status()
      }
    }))

    expect statuses[1..].sorted() == [200, 409]

    after = ann.get(path)
    expect after.int_at("open_round") == 2 and after.text_at("boats.0.order.action") == "hold"
    expect after.json_at("boats.0.fuel_litres")
      == if statuses[0] == 200 { "234.000" } else { "240.000" }
  })
}

test "whatever fails, a closed round is kept, and a retry doesn't burn its fuel twice"
    with scenarios {
  set_time_limit(3m)
  with_crew((ann, bo, path) => {
    give_order(bo, path, 1, 1, search(1000, 3000))
    closer = ann.with_header("idempotency-key", "k")
    first = simulate(() => close(closer, path, 1))
    if first.end is :status(200) { expect bo.get("{path}/rounds/1").body == first.body }

    expect close(closer, path, 1).json_at("boats.0.fuel_litres") == "234.000"
    expect bo.get(path).int_at("open_round") == 2
  })
}

// `two_worlds` tries every pair of a chart's numbers as the id and the round of each read, and only
// has room to do that for two such routes. So the planning routes are left to the next test.
//
// Made-up writes try each of the chart's hundreds of numbers in each input. That's too many for an
// order. For a login it earns a long wait, after which the two worlds draw different tokens. So
// those two are written out.
test "nobody else can tell that Ann has an exercise" with scenarios {
  set_time_limit(10m)
  two_worlds.run(
    scene => with_test_server(:no_planning, scene),
    worlds => {
      (ann, bo) = (sign_up("ann"), sign_up("bo"))
      started =
        worlds.secretly(owner: ann, outsiders: [bo, anonymous()], () => start_with_drawn_seed(ann))
      expect bo.post("/login", "name=ann&password=a+wrong+guess", :form).status() == 401
      expect bo.post("/login", "name=bo&password=bo+password", :form).status() == 200

      path = path_of(started)
      expect bo.put("{path}/boats/1/area", whole_chart).status() == 404
      for round in 0..=2 {
        for order in [go_home, search(0, 100), search(0, 48_000)] {
          expect send_order(bo, path, round, 1, order).status() == 404
        }
      }
    },
    except: ["POST /login", "PUT /exercises/:id/rounds/:round/orders/:number"],
  )
}

// An outlook has too many numbers to pair up for several routes. So the requests about an open
// round are written out, and the search is called off before the made-up ones.
test "nor can they tell by looking ahead" with scenarios {
  set_time_limit(10m)
  two_worlds.run(
    scene => with_test_server(:only_planning, scene),
    worlds => {
      (ann, bo) = (sign_up("ann"), sign_up("bo"))
      outsiders = [bo, anonymous()]
      started = worlds.secretly(owner: ann, outsiders, () => start_with_drawn_seed(ann))
      path = path_of(started)
      for round in 0..=2 {
        for query in ["", "?minute=0", "?minute=90", "?minute=91"] {
          expect look_ahead(bo, path, round, query).all(reply => reply.status() == 404)
          expect look_ahead(anonymous(), path, round, query).all(reply => reply.status() == 401)
        }
      }

      _ = worlds.secretly(owner: ann, outsiders, () => call_off(ann, path))
    },
    except: ["POST /login", "POST /exercises/:id/rounds/:round/trial"],
  )
}

// One crew. The next two tests find each route by themselves.
fn set_up_crew(name: Str) -> Customer {
  (coordinator, skipper, spare) =
    (sign_up(name), sign_up("{name}-skipper"), sign_up("{name}-spare"))
  path = start_exercise(coordinator)
  for member in [skipper, spare] { _ = add_boat(coordinator, path, member.name) }
  assign(coordinator, path, 1, whole_chart)
  expect close(coordinator, path, 1).status() == 200
  for order in every_pattern { give_order(skipper, path, 2, 1, order) }

  expect trial(skipper, path, 2, [change(2, whole_chart, left_parallel_track)]).status() == 200

  ended = start_exercise(coordinator, seed: name, title: name)
  _ = add_boat(coordinator, ended, skipper.name)
  expect call_off(coordinator, ended).status() == 204
  expect coordinator.get("{ended}/debrief").status() == 200

  // The spare isn't in this one. They'd rightly keep a boat in a rerun after leaving its original.
  expect rerun(coordinator, ended).status() == 201
  Customer {
    people: [coordinator, skipper],
    leavers: [(spare, coordinator.new_request("DELETE", "{path}/boats/2/skipper", ""))],
  }
}

test "each route keeps crews apart" with scenarios {
  set_time_limit(5m)

  // Any member may be named as a skipper, since that's how a crew is put together.
  access_test.run(with_server, set_up_crew, [
    :shared_input("POST /exercises/:id/boats", "skipper"),
    :shared_input("PUT /exercises/:id/boats/:number/skipper", "skipper"),
  ])
}

test "no sequence of requests breaks a rule" (seed: request_search.Seed) with scenarios {
  set_time_limit(2m)
  request_search.run(with_server, seed, set_up_crew)
}

// Sends one request about each of the planted exercises, and returns the status that both got.
fn same_for_both(member: TestClient, method: Str, rest: Str, body: Str = "") -> Int {
  [real, twin] = ["real", "twin"].map(id => member.call(method, path_for(id) + rest, body))
    else panic("there are two")
  expect real.body.replace(`"id":"real"`, `"id":"twin"`) == twin.body
  expect real.status() == twin.status()
  expect lasting_headers(real) == lasting_headers(twin)
  real.status()
}

fn lasting_headers(reply: Reply) -> List<Text> {
  reply.header_text.lines()
    .filter(line => not line.starts_with("x-request-id") and not line.starts_with("date"))
    .map(line => copy line)
}

// secrecy.stet proves this of the functions in replies.stet. This goes through the routes.
test "the crew can't tell which dinghy they're looking for, until the debrief" with scenarios {
  with_test_server(:planting, () => {
    (ann, bo) = (sign_up("ann"), sign_up("bo"))
    for id in ["real", "twin"] { expect ann.post("/plant/{id}", "").status() == 204 }

    puffin = `{"name":"Puffin","class":"inshore","skipper":"ann"}`
    for _ in 1..=2 { expect same_for_both(ann, "POST", "/boats", puffin) == 201 }
    expect same_for_both(ann, "PUT", "/boats/1/skipper", `{"skipper":"bo"}`) == 200
    expect same_for_both(ann, "DELETE", "/boats/2/skipper") == 204
    expect same_for_both(ann, "PUT", "/boats/1/area", whole_chart) == 200

    // The second round has a report, which is true of only one of them.
    for round in 1..=3 {
      orders = "/rounds/{round}/orders/1"
      expect same_for_both(bo, "PUT", orders, search(0, 48_000)) == 422
      for x in 12_000..=36_000 by 2000 {
        expect same_for_both(bo, "PUT", orders, search(x, x + 2000)) == 200
      }

      for order in every_pattern + [go_home, search(0, 1000)] {
        expect same_for_both(bo, "PUT", orders, order) == 200
      }

      for member in [ann, bo] {
        expect same_for_both(member, "GET", "") == 200
        expect same_for_both(member, "GET", "/debrief") == 409
        for shown in 0..=8 {
          status = if shown < round { 200 } else { 404 }
          expect same_for_both(member, "GET", "/rounds/{shown}") == status
          expect same_for_both(member, "GET", "/rounds/{shown}/chart.svg") == status
        }

        expect same_for_both(member, "GET", "/rounds/{round}/outlook") == 200
        expect same_for_both(member, "GET", "/rounds/{round}/outlook.svg") == 200
        expect same_for_both(member, "GET", "/rounds/{round + 1}/outlook") == 409
        for (legs, status) in [(6, 200), (100, 422)] {
          tried = trial_of([change(2, whole_chart, narrow_square(legs))])
          expect same_for_both(member, "POST", "/rounds/{round}/trial", tried) == status
        }
      }

      expect same_for_both(bo, "POST", "/rounds/{round}/close") == 403
      expect same_for_both(ann, "POST", "/rounds/8/close") == 409
      if round < 3 {
        expect same_for_both(ann, "POST", "/rounds/{round}/close") == 200
      }
    }

    listed = bo.get("/exercises")
    expect listed.json_at("exercises.0").replace("twin", "real") == listed.json_at("exercises.1")

    expect same_for_both(ann, "POST", "/call-off") == 204
    (real, twin) = (bo.get("/exercises/real/debrief"), bo.get("/exercises/twin/debrief"))
    expect real.json_at("drift") != twin.json_at("drift")
    expect real.json_at("reports.0.was_dinghy") != twin.json_at("reports.0.was_dinghy")
  })
}

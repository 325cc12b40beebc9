// These tests run the real server on a simulated network, disk and clock.
import tasks
import server/access_test { Customer }
import server/request_search
import server/scenarios {
  Reply, TestClient, anonymous, as_user, becomes_true, day, kill, start, wait,
}
import server/two_worlds
import ./scenes/helpers/answers { is_conflict }
import ./scenes/helpers/crew {
  add_boat, assign, bring_in_tern, call_off, close, give_order, hand_over, listed_paths, look_ahead,
  path_for, path_of, rerun, send_order, sign_up, start_exercise, start_with_drawn_seed, trial,
  with_crew,
}
import ./scenes/helpers/plans {
  change, every_pattern, go_home, left_parallel_track, narrow_square, search, trial_of, whole_chart,
  wide_square,
}
import ./scenes/helpers/test_server { with_test_server }

pub fn with_server(scene: fn()) { scenarios.run(main, scene) }

// These are for scenes/helpers/test_server.tests.
pub fn add_real_routes(edit router: http.Router<Text>) { add_routes(edit router) }
pub fn real_sign_in(request: http.SignInRequest) -> auth.SignIn<Text> { sign_in(request) }

test "an exercise is started once for each idempotency key, even after a crash" with scenarios {
  with_server(() => {
    ann = sign_up("ann").with_header("idempotency-key", "k")
    first = start_with_drawn_seed(ann)
    expect first.status() == 201 and first.text_at("coordinator") == "ann"

    kill()
    start([])
    expect start_with_drawn_seed(ann).text_at("id") == first.text_at("id")
  })
}

test "a skipper who was stood down isn't shown their boat by repeating an order" with scenarios {
  with_crew((ann, bo, path) => {
    retrier = bo.with_header("idempotency-key", "k")
    give_order(retrier, path, 1, 1, go_home)
    expect ann.delete("{path}/boats/1/skipper").status() == 204
    expect send_order(retrier, path, 1, 1, go_home).status() == 404
  })
}

type Parting = stays | is_replaced | is_stood_down | steps_down | exercise_is_deleted

test "a repeated write gets its first reply, but shows an exercise only to those still in its crew"
    with scenarios {
  parting = each(Parting.all)
  with_crew((ann, bo, path) => {
    writes: List<(TestClient, Text, Text, Text)> = [
      (ann, "POST", "/boats", `{"name":"Tern","class":"inshore","skipper":"ann"}`),
      (ann, "PUT", "/boats/2/skipper", `{"skipper":"bo"}`),
      (bo, "DELETE", "/boats/2/skipper", ""),
      (ann, "PUT", "/boats/1/area", whole_chart),
      (bo, "PUT", "/rounds/1/orders/1", search(1000, 3000)),
      (ann, "POST", "/rounds/1/close", ""),
      (ann, "POST", "/call-off", ""),
    ]

    first = writes.map(((member, method, rest, body)) => {
      member.with_header("idempotency-key", "{method}{rest}").call(method, "{path}{rest}", body)
    })

    match parting {
      :stays => {}
      :is_replaced => _ = hand_over(ann, path, 1, "ann")
      :is_stood_down => _ = ann.delete("{path}/boats/1/skipper")
      :steps_down => _ = bo.delete("{path}/boats/1/skipper")
      :exercise_is_deleted => _ = ann.delete(path)
    }

    expect (bo.get(path).status() == 200) == (parting is :stays)
    for i, (member, method, rest, body) in writes {
      expect first[i].status() < 300
      shown = member.get(path)
      expected = if shown.status() == 200 or first[i].body.is_empty() { first[i] } else { shown }
      repeat =
        member.with_header("idempotency-key", "{method}{rest}").call(method, "{path}{rest}", body)
      expect repeat.status() == expected.status() and repeat.body == expected.body
    }
  })
}

test "a trial that races an order and a close sees the round before or after each" with scenarios {
  with_crew((ann, bo, path) => {
    _ = bring_in_tern(ann, path)
    replies = simulate(only: [], () => tasks.map_index(3, i => match i {
      0 => trial(bo, path, 1, [change(2, order: wide_square())])
      1 => send_order(bo, path, 1, 1, narrow_square())
      else => close(ann, path, 1)
    }))

    is_ordered = replies[1].status() == 200
    if not is_conflict(replies[0], "wrong_round") {
      saw_order = replies[0].text_at("boats.0.order.action") == "search"
      expect is_ordered or not saw_order
      expect replies[0].json_at("plan_percent") == if saw_order { "8.593" } else { "6.688" }
    }

    expect replies[2].json_at("chart.swept_percent") == if is_ordered { "3.037" } else { "0.000" }
  })
}

test "whatever fails, a retried rerun is started once and whole, even once its original is gone"
    with scenarios {
  set_time_limit(3m)
  with_crew((ann, bo, original) => {
    launched = bo.get("{original}/rounds/0").body
    retrier = ann.with_header("idempotency-key", "k")
    first = simulate(() => rerun(retrier, original))
    second = rerun(retrier, original)
    if first.end is :status(201) { expect second.body == first.body }

    expect ann.delete(original).status() == 204
    expect rerun(retrier, original).body == second.body
    again = path_of(second)
    expect listed_paths(bo) == [again] and bo.get("{again}/rounds/0").body == launched
    expect close(ann, again, 1).status() == 200
  })
}

test "a rerun that races its original's deletion is either whole or not started" with scenarios {
  with_crew((ann, bo, original) => {
    replies = simulate(only: [], () => tasks.map_index(3, i => {
      if i == 0 { ann.delete(original) } else { rerun(ann, original) }
    }))

    expect replies[0].status() == 204
    started = replies[1..].filter(reply => reply.status() != 404).map(reply => path_of(reply))
    expect listed_paths(bo).sorted() == started.sorted()
    for again in started {
      expect call_off(ann, again).status() == 204
      expect bo.get("{again}/debrief").text_at("seed") == "gull"
    }
  })
}

test "a skipper who deletes their account during a rerun is left in neither exercise"
    with scenarios {
  with_crew((ann, bo, original) => {
    replies = simulate(only: [], () => tasks.map_index(2, i => {
      if i == 0 { bo.delete("/me") } else { rerun(ann, original) }
    }))

    expect replies[0].status() == 204
    for path in [original, path_of(replies[1])] {
      expect becomes_true(10s, () => not ann.get(path).contains(`"skipper"`))
    }
  })
}

test "when two closes and an order race, the round is played once, with the order only if it was taken"
    with scenarios {
  with_crew((ann, bo, path) => {
    statuses = simulate(only: [], () => tasks.map_index(3, i => {
      if i == 0 {
        send_order(bo, path, 1, 1, search(1000, 3000)).status()
      } else {
        close(ann, path, 1).status()
      }
    }))

    expect statuses[1..].sorted() == [200, 409]

    after = ann.get(path)
    expect after.int_at("open_round") == 2 and after.text_at("boats.0.order.action") == "hold"
    expect after.json_at("boats.0.fuel_litres")
      == if statuses[0] == 200 { "234.000" } else { "240.000" }
  })
}

test "whatever fails, a closed round is kept, and a retry doesn't burn its fuel twice"
    with scenarios {
  set_time_limit(3m)
  with_crew((ann, bo, path) => {
    give_order(bo, path, 1, 1, search(1000, 3000))
    closer = ann.with_header("idempotency-key", "k")
    first = simulate(() => close(closer, path, 1))
    if first.end is :status(200) { expect bo.get("{path}/rounds/1").body == first.body }

    expect close(closer, path, 1).json_at("boats.0.fuel_litres") == "234.000"
    expect bo.get(path).int_at("open_round") == 2
  })
}

// `two_worlds` tries every pair of a chart's numbers as the id and the round of each read, and only
// has room to do that for two such routes. So the planning routes are left to the next test.
//
// Made-up writes try each of the chart's hundreds of numbers in each input. That's too many for an
// order. For a login it earns a long wait, after which the two worlds draw different tokens. So
// those two are written out.
test "nobody else can tell that Ann has an exercise" with scenarios {
  set_time_limit(10m)
  two_worlds.run(
    scene => with_test_server(:no_planning, scene),
    worlds => {
      (ann, bo) = (sign_up("ann"), sign_up("bo"))
      started =
        worlds.secretly(owner: ann, outsiders: [bo, anonymous()], () => start_with_drawn_seed(ann))
      expect bo.post("/login", "name=ann&password=a+wrong+guess", :form).status() == 401
      expect bo.post("/login", "name=bo&password=bo+password", :form).status() == 200

      path = path_of(started)
      expect bo.put("{path}/boats/1/area", whole_chart).status() == 404
      for round in 0..=2 {
        for order in [go_home, search(0, 100), search(0, 48_000)] {
          expect send_order(bo, path, round, 1, order).status() == 404
        }
      }
    },
    except: ["POST /login", "PUT /exercises/:id/rounds/:round/orders/:number"],
  )
}

// An outlook has too many numbers to pair up for several routes. So the requests about an open
// round are written out, and the search is called off before the made-up ones.
test "nor can they tell by looking ahead" with scenarios {
  set_time_limit(10m)
  two_worlds.run(
    scene => with_test_server(:only_planning, scene),
    worlds => {
      (ann, bo) = (sign_up("ann"), sign_up("bo"))
      outsiders = [bo, anonymous()]
      started = worlds.secretly(owner: ann, outsiders, () => start_with_drawn_seed(ann))
      path = path_of(started)
      for round in 0..=2 {
        for query in ["", "?minute=0", "?minute=90", "?minute=91"] {
          expect look_ahead(bo, path, round, query).all(reply => reply.status() == 404)
          expect look_ahead(anonymous(), path, round, query).all(reply => reply.status() == 401)
        }
      }

      _ = worlds.secretly(owner: ann, outsiders, () => call_off(ann, path))
    },
    except: ["POST /login", "POST /exercises/:id/rounds/:round/trial"],
  )
}

// One crew. The next two tests find each route by themselves.
fn set_up_crew(name: Str) -> Customer {
  (coordinator, skipper, spare) =
    (sign_up(name), sign_up("{name}-skipper"), sign_up("{name}-spare"))
  path = start_exercise(coordinator)
  for member in [skipper, spare] { _ = add_boat(coordinator, path, member.name) }
  assign(coordinator, path, 1, whole_chart)
  expect close(coordinator, path, 1).status() == 200
  for order in every_pattern { give_order(skipper, path, 2, 1, order) }

  expect trial(skipper, path, 2, [change(2, whole_chart, left_parallel_track)]).status() == 200

  ended = start_exercise(coordinator, seed: name, title: name)
  _ = add_boat(coordinator, ended, skipper.name)
  expect call_off(coordinator, ended).status() == 204
  expect coordinator.get("{ended}/debrief").status() == 200

  // The spare isn't in this one. They'd rightly keep a boat in a rerun after leaving its original.
  expect rerun(coordinator, ended).status() == 201
  Customer {
    people: [coordinator, skipper],
    leavers: [(spare, coordinator.new_request("DELETE", "{path}/boats/2/skipper", ""))],
  }
}

test "each route keeps crews apart" with scenarios {
  set_time_limit(5m)

  // Any member may be named as a skipper, since that's how a crew is put together.
  access_test.run(with_server, set_up_crew, [
    :shared_input("POST /exercises/:id/boats", "skipper"),
    :shared_input("PUT /exercises/:id/boats/:number/skipper", "skipper"),
  ])
}

test "no sequence of requests breaks a rule" (seed: request_search.Seed) with scenarios {
  set_time_limit(2m)
  request_search.run(with_server, seed, set_up_crew)
}

// Sends one request about each of the planted exercises, and returns the status that both got.
fn same_for_both(member: TestClient, method: Str, rest: Str, body: Str = "") -> Int {
  [real, twin] = ["real", "twin"].map(id => member.call(method, path_for(id) + rest, body))
    else panic("there are two")
  expect real.body.replace(`"id":"real"`, `"id":"twin"`) == twin.body
  expect real.status() == twin.status()
  expect lasting_headers(real) == lasting_headers(twin)
  real.status()
}

fn lasting_headers(reply: Reply) -> List<Text> {
  reply.header_text.lines()
    .filter(line => not line.starts_with("x-request-id") and not line.starts_with("date"))
    .map(line => copy line)
}

// secrecy.stet proves this of the functions in replies.stet. This goes through the routes.
test "the crew can't tell which dinghy they're looking for, until the debrief" with scenarios {
  with_test_server(:planting, () => {
    (ann, bo) = (sign_up("ann"), sign_up("bo"))
    for id in ["real", "twin"] { expect ann.post("/plant/{id}", "").status() == 204 }

    puffin = `{"name":"Puffin","class":"inshore","skipper":"ann"}`
    for _ in 1..=2 { expect same_for_both(ann, "POST", "/boats", puffin) == 201 }
    expect same_for_both(ann, "PUT", "/boats/1/skipper", `{"skipper":"bo"}`) == 200
    expect same_for_both(ann, "DELETE", "/boats/2/skipper") == 204
    expect same_for_both(ann, "PUT", "/boats/1/area", whole_chart) == 200

    // The second round has a report, which is true of only one of them.
    for round in 1..=3 {
      orders = "/rounds/{round}/orders/1"
      expect same_for_both(bo, "PUT", orders, search(0, 48_000)) == 422
      for x in 12_000..=36_000 by 2000 {
        expect same_for_both(bo, "PUT", orders, search(x, x + 2000)) == 200
      }

      for order in every_pattern + [go_home, search(0, 1000)] {
        expect same_for_both(bo, "PUT", orders, order) == 200
      }

      for member in [ann, bo] {
        expect same_for_both(member, "GET", "") == 200
        expect same_for_both(member, "GET", "/debrief") == 409
        for shown in 0..=8 {
          status = if shown < round { 200 } else { 404 }
          expect same_for_both(member, "GET", "/rounds/{shown}") == status
          expect same_for_both(member, "GET", "/rounds/{shown}/chart.svg") == status
        }

        expect same_for_both(member, "GET", "/rounds/{round}/outlook") == 200
        expect same_for_both(member, "GET", "/rounds/{round}/outlook.svg") == 200
        expect same_for_both(member, "GET", "/rounds/{round + 1}/outlook") == 409
        for (legs, status) in [(6, 200), (100, 422)] {
          tried = trial_of([change(2, whole_chart, narrow_square(legs))])
          expect same_for_both(member, "POST", "/rounds/{round}/trial", tried) == status
        }
      }

      expect same_for_both(bo, "POST", "/rounds/{round}/close") == 403
      expect same_for_both(ann, "POST", "/rounds/8/close") == 409
      if round < 3 {
        expect same_for_both(ann, "POST", "/rounds/{round}/close") == 200
      }
    }

    listed = bo.get("/exercises")
    expect listed.json_at("exercises.0").replace("twin", "real") == listed.json_at("exercises.1")

    expect same_for_both(ann, "POST", "/call-off") == 204
    (real, twin) = (bo.get("/exercises/real/debrief"), bo.get("/exercises/twin/debrief"))
    expect real.json_at("drift") != twin.json_at("drift")
    expect real.json_at("reports.0.was_dinghy") != twin.json_at("reports.0.was_dinghy")
  })
}

// What someone outside a crew can learn or do, and what a crew can learn of its own dinghy.
import server/access_test { Customer }
import server/request_search
import server/scenarios { Reply, TestClient, anonymous }
import server/two_worlds
import /src/main { with_server }
import ./helpers/crew {
  add_boat, assign, call_off, close, give_order, look_ahead, path_for, path_of, rerun, send_order,
  sign_up, start_exercise, start_with_drawn_seed, trial,
}
import ./helpers/plans {
  change, every_pattern, go_home, left_parallel_track, narrow_square, search, trial_of, whole_chart,
}
import ./helpers/test_server { with_test_server }

with scenarios

// `two_worlds` tries every pair of a chart's numbers as the id and the round of each read, and only
// has room to do that for two such routes. So the planning routes are left to the next test.
//
// Made-up writes try each of the chart's hundreds of numbers in each input. That's too many for an
// order. For a login it earns a long wait, after which the two worlds draw different tokens. So
// those two are written out.
test "nobody else can tell that Ann has an exercise" {
  set_time_limit(10m)
  two_worlds.run(
    scene => with_test_server(:no_planning, scene),
    worlds => {
      (ann, bo) = (sign_up("ann"), sign_up("bo"))
      started =
        worlds.secretly(owner: ann, outsiders: [bo, anonymous()], () => start_with_drawn_seed(ann))
      expect bo.post("/login", "name=ann&password=a+wrong+guess", :form).status() == 401
      expect bo.post("/login", "name=bo&password=bo+password", :form).status() == 200

      path = path_of(started)
      expect bo.put("{path}/boats/1/area", whole_chart).status() == 404
      for round in 0..=2 {
        for order in [go_home, search(0, 100), search(0, 48_000)] {
          expect send_order(bo, path, round, 1, order).status() == 404
        }
      }
    },
    except: ["POST /login", "PUT /exercises/:id/rounds/:round/orders/:number"],
  )
}

// An outlook has too many numbers to pair up for several routes. So the requests about an open
// round are written out, and the search is called off before the made-up ones.
test "nor can they tell by looking ahead" {
  set_time_limit(10m)
  two_worlds.run(
    scene => with_test_server(:only_planning, scene),
    worlds => {
      (ann, bo) = (sign_up("ann"), sign_up("bo"))
      outsiders = [bo, anonymous()]
      started = worlds.secretly(owner: ann, outsiders, () => start_with_drawn_seed(ann))
      path = path_of(started)
      for round in 0..=2 {
        for query in ["", "?minute=0", "?minute=90", "?minute=91"] {
          expect look_ahead(bo, path, round, query).all(reply => reply.status() == 404)
          expect look_ahead(anonymous(), path, round, query).all(reply => reply.status() == 401)
        }
      }

      _ = worlds.secretly(owner: ann, outsiders, () => call_off(ann, path))
    },
    except: ["POST /login", "POST /exercises/:id/rounds/:round/trial"],
  )
}

// One crew. The next two tests find each route by themselves.
fn set_up_crew(name: Str) -> Customer {
  (coordinator, skipper, spare) =
    (sign_up(name), sign_up("{name}-skipper"), sign_up("{name}-spare"))
  path = start_exercise(coordinator)
  for member in [skipper, spare] { _ = add_boat(coordinator, path, member.name) }
  assign(coordinator, path, 1, whole_chart)
  expect close(coordinator, path, 1).status() == 200
  for order in every_pattern { give_order(skipper, path, 2, 1, order) }

  expect trial(skipper, path, 2, [change(2, whole_chart, left_parallel_track)]).status() == 200

  ended = start_exercise(coordinator, seed: name, title: name)
  _ = add_boat(coordinator, ended, skipper.name)
  expect call_off(coordinator, ended).status() == 204
  expect coordinator.get("{ended}/debrief").status() == 200

  // The spare isn't in this one. They'd rightly keep a boat in a rerun after leaving its original.
  expect rerun(coordinator, ended).status() == 201
  Customer {
    people: [coordinator, skipper],
    leavers: [(spare, coordinator.new_request("DELETE", "{path}/boats/2/skipper", ""))],
  }
}

test "each route keeps crews apart" {
  set_time_limit(5m)

  // Any member may be named as a skipper, since that's how a crew is put together.
  access_test.run(with_server, set_up_crew, [
    :shared_input("POST /exercises/:id/boats", "skipper"),
    :shared_input("PUT /exercises/:id/boats/:number/skipper", "skipper"),
  ])
}

test "no sequence of requests breaks a rule" (seed: request_search.Seed) {
  set_time_limit(2m)
  request_search.run(with_server, seed, set_up_crew)
}

// Sends one request about each of the planted exercises, and returns the status that both got.
fn same_for_both(member: TestClient, method: Str, rest: Str, body: Str = "") -> Int {
  [real, twin] = ["real", "twin"].map(id => member.call(method, path_for(id) + rest, body))
    else panic("there are two")
  expect real.body.replace(`"id":"real"`, `"id":"twin"`) == twin.body
  expect real.status() == twin.status()
  expect lasting_headers(real) == lasting_headers(twin)
  real.status()
}

fn lasting_headers(reply: Reply) -> List<Text> {
  reply.header_text.lines()
    .filter(line => not line.starts_with("x-request-id") and not line.starts_with("date"))
    .map(line => copy line)
}

// secrecy.stet proves this of the functions in replies.stet. This goes through the routes.
test "the crew can't tell which dinghy they're looking for, until the debrief" {
  with_test_server(:planting, () => {
    (ann, bo) = (sign_up("ann"), sign_up("bo"))
    for id in ["real", "twin"] { expect ann.post("/plant/{id}", "").status() == 204 }

    puffin = `{"name":"Puffin","class":"inshore","skipper":"ann"}`
    for _ in 1..=2 { expect same_for_both(ann, "POST", "/boats", puffin) == 201 }
    expect same_for_both(ann, "PUT", "/boats/1/skipper", `{"skipper":"bo"}`) == 200
    expect same_for_both(ann, "DELETE", "/boats/2/skipper") == 204
    expect same_for_both(ann, "PUT", "/boats/1/area", whole_chart) == 200

    // The second round has a report, which is true of only one of them.
    for round in 1..=3 {
      orders = "/rounds/{round}/orders/1"
      expect same_for_both(bo, "PUT", orders, search(0, 48_000)) == 422
      for x in 12_000..=36_000 by 2000 {
        expect same_for_both(bo, "PUT", orders, search(x, x + 2000)) == 200
      }

      for order in every_pattern + [go_home, search(0, 1000)] {
        expect same_for_both(bo, "PUT", orders, order) == 200
      }

      for member in [ann, bo] {
        expect same_for_both(member, "GET", "") == 200
        expect same_for_both(member, "GET", "/debrief") == 409
        for shown in 0..=8 {
          status = if shown < round { 200 } else { 404 }
          expect same_for_both(member, "GET", "/rounds/{shown}") == status
          expect same_for_both(member, "GET", "/rounds/{shown}/chart.svg") == status
        }

        expect same_for_both(member, "GET", "/rounds/{round}/outlook") == 200
        expect same_for_both(member, "GET", "/rounds/{round}/outlook.svg") == 200
        expect same_for_both(member, "GET", "/rounds/{round + 1}/outlook") == 409
        for (legs, status) in [(6, 200), (100, 422)] {
          tried = trial_of([change(2, whole_chart, narrow_square(legs))])
          expect same_for_both(member, "POST", "/rounds/{round}/trial", tried) == status
        }
      }

      expect same_for_both(bo, "POST", "/rounds/{round}/close") == 403
      expect same_for_both(ann, "POST", "/rounds/8/close") == 409
      if round < 3 {
        expect same_for_both(ann, "POST", "/rounds/{round}/close") == 200
      }
    }

    listed = bo.get("/exercises")
    expect listed.json_at("exercises.0").replace("twin", "real") == listed.json_at("exercises.1")

    expect same_for_both(ann, "POST", "/call-off") == 204
    (real, twin) = (bo.get("/exercises/real/debrief"), bo.get("/exercises/twin/debrief"))
    expect real.json_at("drift") != twin.json_at("drift")
    expect real.json_at("reports.0.was_dinghy") != twin.json_at("reports.0.was_dinghy")
  })
}

// These tests run the real server on a simulated network, disk and clock.
import json
import server/access_test { Customer }
import server/request_search
import server/scenarios {
  Reply, TestClient, anonymous, as_user, becomes_true, day, kill, start, wait,
}
import server/two_worlds

fn with_server(scenario: fn()) { scenarios.run(main, scenario) }

fn sign_up(name: Str) -> TestClient {
  as_user(name).with_login(anonymous().post("/join", "name={name}&password={name}+password", :form))
}

fn log_in(name: Str) -> TestClient {
  as_user(name)
    .with_login(anonymous().post("/login", "name={name}&password={name}+password", :form))
}

test "an exercise is started once for each idempotency key, even after a crash" with scenarios {
  with_server(() => {
    ann = sign_up("ann").with_header("idempotency-key", "k")
    first = ann.post("/exercises", `{"title":"Tuesday"}`)
    expect first.status() == 201 and first.text_at("coordinator") == "ann"

    kill()
    start([])
    expect ann.post("/exercises", `{"title":"Tuesday"}`).text_at("id") == first.text_at("id")
  })
}

// Returns the new exercise's path.
fn start_exercise(coordinator: TestClient) -> Text {
  reply = coordinator.post("/exercises", `{"title":"Tuesday"}`)
  "/exercises/{reply.text_at("id")}"
}

test "an exercise can be read and deleted, but not by a stranger" with scenarios {
  with_server(() => {
    (ann, bo) = (sign_up("ann"), sign_up("bo"))
    path = start_exercise(ann)
    expect bo.get(path).status() == 404 and bo.delete(path).status() == 404
    expect ann.get(path).text_at("title") == "Tuesday"
    expect ann.delete(path).status() == 204
    expect ann.get(path).status() == 404
  })
}

test "a chosen seed repeats a briefing, and the crew is told that it was chosen" with scenarios {
  with_server(() => {
    ann = sign_up("ann")
    chosen = [0, 1].map(_ => ann.post("/exercises", `{"title":"Tuesday","seed":"gull"}`))
    expect chosen[0].json_at("briefing") == chosen[1].json_at("briefing")
    expect chosen[0].json_at("is_seed_chosen") == "true"
    expect chosen[0].text_at("briefing.forecast.17.time") == "17:00"

    drawn = [0, 1].map(_ => ann.post("/exercises", `{"title":"Tuesday"}`))
    expect drawn[0].json_at("briefing") != drawn[1].json_at("briefing")
    expect drawn[0].json_at("is_seed_chosen") == "false"
  })
}

test "a new exercise has a chart for the launch, and none for later" with scenarios {
  with_server(() => {
    ann = sign_up("ann")
    path = start_exercise(ann)
    launch = ann.get("{path}/rounds/0")
    expect launch.text_at("time") == "06:00" and launch.int_at("chart.cells.size") > 50
    expect ann.get("{path}/rounds/1").status() == 404
      and ann.get("{path}/rounds/-1").status() == 404
  })
}

test "exercises are listed in pages, newest first" with scenarios {
  with_server(() => {
    ann = sign_up("ann")
    for number in 1..=51 {
      _ = ann.post("/exercises", "\{\"title\":\"Night {number}\"}")
    }

    first = ann.get("/exercises")
    expect first.int_at("exercises.size") == 50 and first.text_at("exercises.0.title") == "Night 51"
    second = ann.get("/exercises?from={first.text_at("next")}")
    expect second.int_at("exercises.size") == 1 and second.text_at("exercises.0.title") == "Night 1"
  })
}

fn add_boat(coordinator: TestClient, path: Str, skipper: Str) -> Reply {
  body = json.object().put("name", "Puffin").put("class", "inshore").put("skipper", skipper)
  coordinator.post("{path}/boats", body.finish())
}

test "the coordinator adds up to eight boats, whose skippers then see the exercise" with scenarios {
  with_server(() => {
    (ann, bo) = (sign_up("ann"), sign_up("bo"))
    path = start_exercise(ann)
    expect add_boat(ann, path, "nobody").status() == 400
    expect add_boat(bo, path, "bo").status() == 404
    for number in 1..=8 { expect add_boat(ann, path, "bo").int_at("number") == number }
    expect add_boat(ann, path, "bo").text_at("error") == "too_many_boats"

    expect bo.get(path).json_at("boats.7.fuel_litres") == "240.000"
    expect bo.get("/exercises").int_at("exercises.size") == 1
    expect add_boat(bo, path, "bo").status() == 403 and bo.delete(path).status() == 403
  })
}

test "a skipper who is replaced or steps down no longer sees the exercise" with scenarios {
  with_server(() => {
    (ann, bo, cy) = (sign_up("ann"), sign_up("bo"), sign_up("cy"))
    path = start_exercise(ann)
    for name in ["bo", "cy"] { _ = add_boat(ann, path, name) }
    expect cy.put("{path}/boats/1/skipper", `{"skipper":"cy"}`).status() == 403
    expect cy.delete("{path}/boats/1/skipper").status() == 403
    expect ann.delete("{path}/boats/3/skipper").status() == 404

    expect ann.put("{path}/boats/1/skipper", `{"skipper":"ann"}`).text_at("skipper") == "ann"
    expect cy.delete("{path}/boats/2/skipper").status() == 204
    for former in [bo, cy] {
      expect former.get(path).status() == 404 and former.get("{path}/rounds/0").status() == 404
      expect former.get("/exercises").int_at("exercises.size") == 0
    }
  })
}

test "a skipper's boat outlasts their account, and an exercise goes with its coordinator's"
    with scenarios {
  with_server(() => {
    (ann, bo, cy) = (sign_up("ann"), sign_up("bo"), sign_up("cy"))
    path = start_exercise(ann)
    for name in ["bo", "cy"] { _ = add_boat(ann, path, name) }
    expect bo.delete("/me").status() == 204
    expect becomes_true(10s, () => not cy.get(path).contains(`"skipper":"bo"`))
    expect cy.get(path).int_at("boats.size") == 2

    expect ann.delete("/me").status() == 204
    expect becomes_true(10s, () => cy.get(path).status() == 404)
  })
}

// Logins are written out here. Made-up ones try each of the chart's numbers as a password, and
// after the long wait that this earns, the two worlds draw different tokens.
test "nobody else can tell that Ann has an exercise" with scenarios {
  set_time_limit(3m)
  two_worlds.run(
    with_server,
    worlds => {
      (ann, bo) = (sign_up("ann"), sign_up("bo"))
      _ = worlds.secretly(
        owner: ann,
        outsiders: [bo, anonymous()],
        () => ann.post("/exercises", `{"title":"Tuesday"}`),
      )
      expect bo.post("/login", "name=ann&password=a+wrong+guess", :form).status() == 401
      expect bo.post("/login", "name=bo&password=bo+password", :form).status() == 200
    },
    except: ["POST /login"],
  )
}

// One crew. The next two tests find each route by themselves.
fn set_up_crew(name: Str) -> Customer {
  (coordinator, skipper, spare) =
    (sign_up(name), sign_up("{name}-skipper"), sign_up("{name}-spare"))
  path = start_exercise(coordinator)
  for member in [skipper, spare] { _ = add_boat(coordinator, path, member.name) }
  Customer {
    people: [coordinator, skipper],
    leavers: [(spare, coordinator.new_request("DELETE", "{path}/boats/2/skipper", ""))],
  }
}

test "each route keeps crews apart" with scenarios {
  set_time_limit(5m)

  // Any member may be named as a skipper, since that's how a crew is put together.
  access_test.run(with_server, set_up_crew, [
    :shared_input("POST /exercises/:id/boats", "skipper"),
    :shared_input("PUT /exercises/:id/boats/:number/skipper", "skipper"),
  ])
}

test "no sequence of requests breaks a rule" (seed: request_search.Seed) with scenarios {
  request_search.run(with_server, seed, set_up_crew)
}

test "an old session needs the password to delete the account" with scenarios {
  with_server(() => {
    ann = sign_up("ann")
    wait(day)
    expect ann.delete("/me").status() == 403
    expect ann.call("DELETE", "/me", `{"password":"ann password"}`).status() == 204
  })
}

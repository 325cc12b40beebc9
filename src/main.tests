// These tests run the real server on a simulated network, disk and clock.
import server/access_test { Customer }
import server/request_search
import server/scenarios { TestClient, anonymous, as_user, day, kill, start, wait }
import server/two_worlds

fn with_server(scenario: fn()) { scenarios.run(main, scenario) }

fn sign_up(name: Str) -> TestClient {
  as_user(name).with_login(anonymous().post("/join", "name={name}&password={name}+password", :form))
}

fn log_in(name: Str) -> TestClient {
  as_user(name)
    .with_login(anonymous().post("/login", "name={name}&password={name}+password", :form))
}

test "an exercise is started once for each idempotency key, even after a crash" with scenarios {
  with_server(() => {
    ann = sign_up("ann").with_header("idempotency-key", "k")
    first = ann.post("/exercises", `{"title":"Tuesday"}`)
    expect first.status() == 201 and first.text_at("coordinator") == "ann"

    kill()
    start([])
    expect ann.post("/exercises", `{"title":"Tuesday"}`).text_at("id") == first.text_at("id")
  })
}

// Returns the new exercise's path.
fn start_exercise(coordinator: TestClient) -> Text {
  reply = coordinator.post("/exercises", `{"title":"Tuesday"}`)
  "/exercises/{reply.text_at("id")}"
}

test "an exercise can be read and deleted, but not by a stranger" with scenarios {
  with_server(() => {
    (ann, bo) = (sign_up("ann"), sign_up("bo"))
    path = start_exercise(ann)
    expect bo.get(path).status() == 404 and bo.delete(path).status() == 404
    expect ann.get(path).text_at("title") == "Tuesday"
    expect ann.delete(path).status() == 204
    expect ann.get(path).status() == 404
  })
}

test "a chosen seed repeats a briefing, and the crew is told that it was chosen" with scenarios {
  with_server(() => {
    ann = sign_up("ann")
    chosen = [0, 1].map(_ => ann.post("/exercises", `{"title":"Tuesday","seed":"gull"}`))
    expect chosen[0].json_at("briefing") == chosen[1].json_at("briefing")
    expect chosen[0].json_at("is_seed_chosen") == "true"
    expect chosen[0].text_at("briefing.forecast.17.time") == "17:00"

    drawn = [0, 1].map(_ => ann.post("/exercises", `{"title":"Tuesday"}`))
    expect drawn[0].json_at("briefing") != drawn[1].json_at("briefing")
    expect drawn[0].json_at("is_seed_chosen") == "false"
  })
}

test "a new exercise has a chart for the launch, and none for later" with scenarios {
  with_server(() => {
    ann = sign_up("ann")
    path = start_exercise(ann)
    launch = ann.get("{path}/rounds/0")
    expect launch.text_at("time") == "06:00" and launch.int_at("chart.cells.size") > 50
    expect ann.get("{path}/rounds/1").status() == 404
      and ann.get("{path}/rounds/-1").status() == 404
  })
}

test "exercises are listed in pages, newest first" with scenarios {
  with_server(() => {
    ann = sign_up("ann")
    for number in 1..=51 {
      _ = ann.post("/exercises", "\{\"title\":\"Night {number}\"}")
    }

    first = ann.get("/exercises")
    expect first.int_at("exercises.size") == 50 and first.text_at("exercises.0.title") == "Night 51"
    second = ann.get("/exercises?from={first.text_at("next")}")
    expect second.int_at("exercises.size") == 1 and second.text_at("exercises.0.title") == "Night 1"
  })
}

// Logins are written out here. Made-up ones try each of the chart's numbers as a password, and
// after the long wait that this earns, the two worlds draw different tokens.
test "nobody else can tell that Ann has an exercise" with scenarios {
  set_time_limit(3m)
  two_worlds.run(
    with_server,
    worlds => {
      (ann, bo) = (sign_up("ann"), sign_up("bo"))
      _ = worlds.secretly(
        owner: ann,
        outsiders: [bo, anonymous()],
        () => ann.post("/exercises", `{"title":"Tuesday"}`),
      )
      expect bo.post("/login", "name=ann&password=a+wrong+guess", :form).status() == 401
      expect bo.post("/login", "name=bo&password=bo+password", :form).status() == 200
    },
    except: ["POST /login"],
  )
}

// One crew. The next two tests find each route by themselves.
fn set_up_crew(name: Str) -> Customer {
  (coordinator, spare) = (sign_up(name), log_in(name))
  Customer { people: [coordinator], leavers: [(spare, spare.new_request("POST", "/logout", ""))] }
}

test "each route keeps crews apart" with scenarios {
  set_time_limit(5m)
  access_test.run(with_server, set_up_crew)
}

test "no sequence of requests breaks a rule" (seed: request_search.Seed) with scenarios {
  request_search.run(with_server, seed, set_up_crew)
}

test "an old session needs the password to delete the account" with scenarios {
  with_server(() => {
    ann = sign_up("ann")
    wait(day)
    expect ann.delete("/me").status() == 403
    expect ann.call("DELETE", "/me", `{"password":"ann password"}`).status() == 204
  })
}

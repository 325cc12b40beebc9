// Plays the largest exercise that the limits allow on the built server, kills it halfway, and
// runs it again. Then it plays one whose charts are among the slowest to draw. Each round is tried
// before it's ordered.
// It starts in an empty folder, with the program's path in PROGRAM, a free port in PORT, and its
// address in URL.
import exec
import json { Json }
import settings
import web

data Login is Json { name: Text, password: Text }
data Joined is Json { token: Text }
data Started is Json { id: Text }
data Waypoint is Json { x: Int, y: Int }
data Fix { fuel_litres: F64 }
data Chart { swept_percent: F64 }
data Outlook is Json { plan_percent: F64 }
data Round is Json { boats: List<Fix>, chart: Chart }

const boats = 8
const rounds = 8
const whole_chart = `{"west":0,"south":0,"east":48000,"north":48000}`

// Starts the server, and waits until it says that it's ready.
fn start() -> exec.Child {
  program = settings.program("PROGRAM") else panic("PROGRAM isn't set")
  options = exec.Start { output: :pipe, error: :inherit, overrides: exec.any_environment() }
  :started(server) = exec.start(program, options) else panic("the server didn't start")
  if Exec.stream(server, :output)?.next() is none { panic("the server didn't start") }
  server
}

fn put(api: web.Client, path: Url, body: Text) {
  _ = api.request(path, web.Request { method: "PUT", body: :json(body) })
}

// Starts an exercise whose boats are all Ann's and may go anywhere, and returns its id.
fn launch(api: web.Client, seed: Str) -> Text {
  name = "🛟".repeat(80)
  id = api.post_json<Started>(
    "/exercises",
    json.object().put("title", name).put("seed", seed).finish(),
  ).id
  for number in 1..=boats {
    boat = json.object().put("name", name).put("class", "all_weather").put("skipper", "ann")
    _ = api.post("/exercises/{id}/boats", :json(boat.finish()))
    put(api, "/exercises/{id}/boats/{number}/area", whole_chart)
  }

  id
}

fn send_every_boat(api: web.Client, id: Str, round: Int, waypoints: List<Waypoint>) {
  route = json.object().put("type", "route").put("waypoints", waypoints)
  order = json.object().put("action", "search").object("pattern", route).finish()
  changes = List.filled_by(boats, i => "\{\"number\":{i + 1},\"order\":{order}}").join(",")
  trial: Text = "\{\"boats\":[{changes}]}"
  began = Clock.monotonic()
  tried = api.post_json<json.RawJson>("/exercises/{id}/rounds/{round}/trial", trial)
  Console.print("trying round {round} took {Clock.monotonic() - began}")

  for number in 1..=boats {
    put(api, "/exercises/{id}/rounds/{round}/orders/{number}", order)
  }

  if api.get_json<json.RawJson>("/exercises/{id}/rounds/{round}/outlook") != tried {
    panic("the outlook isn't what the trial said")
  }
}

fn close(api: web.Client, id: Str, round: Int) -> Round {
  _ = api.get("/exercises/{id}/rounds/{round}/outlook.svg")
  promised = api.get_json<Outlook>("/exercises/{id}/rounds/{round}/outlook").plan_percent
  began = Clock.monotonic()
  played = api.post_json<Round>("/exercises/{id}/rounds/{round}/close", "\{}")
  Console.print("round {round} took {Clock.monotonic() - began}")
  if played.chart.swept_percent != promised { panic("the round didn't keep its promise") }
  played
}

// Reruns an exercise, in whose first round every boat followed these waypoints.
fn run_again(api: web.Client, original: Str, waypoints: List<Waypoint>) {
  titled = json.object().put("title", "🛟".repeat(80)).finish()
  began = Clock.monotonic()
  id = api.post_json<Started>("/exercises/{original}/rerun", titled).id
  Console.print("the rerun took {Clock.monotonic() - began}")

  for number in 1..=boats { put(api, "/exercises/{id}/boats/{number}/area", whole_chart) }
  send_every_boat(api, id, 1, waypoints)
  _ = close(api, id, 1)
  first = api.get_json<json.RawJson>("/exercises/{original}/rounds/1")
  if api.get_json<json.RawJson>("/exercises/{id}/rounds/1") != first {
    panic("the rerun's round isn't the original's")
  }
}

// This seed has a report in every round. These places are likely ones, but its dinghy is elsewhere.
const busy_seed = "night 95265"

const likely_places: List<(Int, Int)> = [
  (32_500, 14_500),
  (27_500, 16_500),
  (29_500, 19_500),
  (27_500, 22_500),
  (31_500, 27_500),
  (34_500, 30_500),
  (31_500, 28_500),
  (30_500, 24_500),
]

// A chart that passed the server's limit on time or memory would leave its round open for good.
fn play_slowest_charts(api: web.Client) {
  id = launch(api, busy_seed)
  for i, (x, y) in likely_places {
    across = [-1100, 1100, -1100, 1100, -1100].map(off => Waypoint { x: x + off, y: y + off })
    send_every_boat(api, id, i + 1, across)
    if close(api, id, i + 1).chart.swept_percent < 1.0 { panic("the sweeps were skipped") }
  }
}

fn main() {
  url = settings.url("URL") else panic("URL isn't set")
  var api = web.Client { site: web.site(url) }, server = start()
  login = Login { name: "ann", password: "a long password" }
  token = api.post_json<Joined>("/join", json.encode(login)).token
  api.auth = web.bearer_from_secret(copy token, url)

  // 200 waypoints, to and fro beside the station. Eight of these nearly empty a tank.
  longest = List.filled_by(200, i => Waypoint { x: i % 2 * 124, y: 24_000 })
  id = launch(api, "gull")
  for round in 1..=rounds {
    send_every_boat(api, id, round, longest)
    if round == rounds / 2 {
      _ = exec.stop(server, :kill, 0s)
      server = start()
    }

    _ = close(api, id, round)
  }

  // Each round sails 199 legs, and each but the first goes one more to get back to the start.
  last = api.get_json<Round>("/exercises/{id}/rounds/{rounds}")
  if last.boats.map(fix => fix.fuel_litres) != List.filled(boats, 10.344) {
    panic("the fuel is wrong")
  }

  _ = api.get("/exercises/{id}/rounds/{rounds}/chart.svg")
  _ = api.get("/exercises/{id}/debrief")

  run_again(api, id, longest)
  play_slowest_charts(api)
  if exec.stop(server, :term, 10s) is not :exited(0) { panic("the server didn't stop cleanly") }
}

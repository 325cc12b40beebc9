// What a crew does in a scene. Each request's helper takes the member who sends it, and then the
// exercise's path.
import json
import server/scenarios { Reply, TestClient, anonymous, as_user }
import /src/main { with_server }
import ./plans { trial_of, whole_chart }

// Where most scenes start. Ann coordinates the exercise at `path`. Bo skippers boat 1, Puffin,
// which is inshore and may search anywhere.
pub fn with_crew(seed: Str = "gull", scene: fn(TestClient, TestClient, Str)) {
  with_server(() => {
    (ann, bo) = (sign_up("ann"), sign_up("bo"))
    path = start_exercise(ann, seed)
    expect add_boat(ann, path, "bo").status() == 201
    assign(ann, path, 1, whole_chart)
    scene(ann, bo, path)
  })
}

// Adds boat 2, Tern, which is all-weather and may search anywhere. Returns Cy, its skipper.
pub fn bring_in_tern(coordinator: TestClient, path: Str) -> TestClient {
  cy = sign_up("cy")
  expect add_boat(coordinator, path, "cy", name: "Tern", class: "all_weather").status() == 201
  assign(coordinator, path, 2, whole_chart)
  cy
}

pub fn sign_up(name: Str) -> TestClient { signed_in_by("/join", name) }
pub fn log_in(name: Str) -> TestClient { signed_in_by("/login", name) }

fn signed_in_by(route: Str, name: Str) -> TestClient {
  as_user(name).with_login(anonymous().post(route, "name={name}&password={name}+password", :form))
}

// Returns the new exercise's path.
pub fn start_exercise(coordinator: TestClient, seed: Str = "gull", title: Str = "Tuesday") -> Text {
  body = json.object().put("title", title).put("seed", seed)
  path_of(coordinator.post("/exercises", body.finish()))
}

// Asks for an exercise without choosing its seed.
pub fn start_with_drawn_seed(coordinator: TestClient) -> Reply {
  coordinator.post("/exercises", `{"title":"Tuesday"}`)
}

pub fn rerun(member: TestClient, path: Str) -> Reply {
  member.post("{path}/rerun", `{"title":"Thursday"}`)
}

pub fn path_of(started: Reply) -> Text {
  expect started.status() == 201
  path_for(started.text_at("id"))
}

pub fn listed_paths(member: TestClient) -> List<Text> {
  page = member.get("/exercises")
  List.filled_by(page.int_at("exercises.size"), i => path_for(page.text_at("exercises.{i}.id")))
}

pub fn path_for(id: Str) -> Text { "/exercises/{id}" }

pub fn add_boat(
  member: TestClient,
  path: Str,
  skipper: Str,
  name: Str = "Puffin",
  class: Str = "inshore",
) -> Reply {
  body = json.object().put("name", name).put("class", class).put("skipper", skipper)
  member.post("{path}/boats", body.finish())
}

pub fn hand_over(member: TestClient, path: Str, boat: Int, skipper: Str) -> Reply {
  member.put("{path}/boats/{boat}/skipper", json.object().put("skipper", skipper).finish())
}

// The area has to be accepted.
pub fn assign(coordinator: TestClient, path: Str, boat: Int, area: Str) {
  expect coordinator.put("{path}/boats/{boat}/area", area).status() == 200
}

pub fn send_order(member: TestClient, path: Str, round: Int, boat: Int, order: Str) -> Reply {
  member.put("{path}/rounds/{round}/orders/{boat}", order)
}

// The order has to be accepted.
pub fn give_order(skipper: TestClient, path: Str, round: Int, boat: Int, order: Str) {
  expect send_order(skipper, path, round, boat, order).status() == 200
}

pub fn close(member: TestClient, path: Str, round: Int) -> Reply {
  member.post("{path}/rounds/{round}/close", "")
}

pub fn call_off(member: TestClient, path: Str) -> Reply { member.post("{path}/call-off", "") }

pub fn round_picture(member: TestClient, path: Str, round: Int) -> Text {
  member.get("{path}/rounds/{round}/chart.svg").body
}

pub fn outlook(member: TestClient, path: Str, round: Int, query: Str = "") -> Reply {
  member.get("{path}/rounds/{round}/outlook{query}")
}

pub fn outlook_picture(member: TestClient, path: Str, round: Int, query: Str = "") -> Text {
  reply = member.get("{path}/rounds/{round}/outlook.svg{query}")
  expect reply.header("content-type").starts_with("image/svg+xml")
  reply.body
}

pub fn trial(member: TestClient, path: Str, round: Int, changes: [Text], query: Str = "") -> Reply {
  member.post("{path}/rounds/{round}/trial{query}", trial_of(changes))
}

// What each of the planning routes says to this member.
pub fn look_ahead(member: TestClient, path: Str, round: Int, query: Str = "") -> List<Reply> {
  [
    outlook(member, path, round, query),
    member.get("{path}/rounds/{round}/outlook.svg{query}"),
    trial(member, path, round, [], query),
  ]
}

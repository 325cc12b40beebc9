// The routes of an exercise. Each write checks and acts in one change.
import error
import json { Json }
import server/http { Created, Reply, Request, Response, SignedIn }
import server/saved_state { Tx }
import server/verbs { Verbs }
import ./boat { Boat, Class }
import ./orders { Order }
import ./person { Name, Person }
import ./picture
import ./sea { Area }
import ./seed { Seed }
import ./state { database, State }
import ./views { DebriefView, ExercisePage, ExerciseView, RoundView }

pub fn add_routes(edit router: http.Router<Text>) {
  router.write("POST /exercises", create)
  router.read("GET /exercises", list)
  router.read("GET /exercises/:id", show)
  router.write("DELETE /exercises/:id", delete)
  router.write("POST /exercises/:id/boats", add_boat)
  router.write("PUT /exercises/:id/boats/:number/skipper", appoint_skipper)
  router.write("DELETE /exercises/:id/boats/:number/skipper", stand_down)
  router.write("PUT /exercises/:id/boats/:number/area", assign_area)
  router.write("PUT /exercises/:id/rounds/:round/orders/:number", give_order)
  router.write("POST /exercises/:id/rounds/:round/close", close_round)
  router.read("GET /exercises/:id/rounds/:round", show_round)
  router.read("GET /exercises/:id/rounds/:round/chart.svg", show_picture)
  router.write("POST /exercises/:id/call-off", call_off)
  router.read("GET /exercises/:id/debrief", show_debrief)
}

data NewExercise is Json { title: Name, seed: Seed? }

fn create(caller: SignedIn<Text>, request: Request, new: NewExercise) -> Response {
  database.write(request, caller, (state, tx) => {
    id = tx.new_id()
    coordinator = Person { id: tx.user_id, name: error.found(tx.members.get(tx.user_id)).name }
    exercise = state.start_exercise(id, coordinator, new.title, new.seed)
    Created(views.exercise(id, exercise)).respond()
  })
}

data Cursor is http.Query { from: Text = "" }

fn list(caller: SignedIn<Text>, request: Request, cursor: Cursor) -> ExercisePage {
  database.read(request, state => views.exercise_page(state.exercises_for(caller.id, cursor.from)))
}

fn show(caller: SignedIn<Text>, request: Request, id: Str) -> ExerciseView {
  database.read(request, state => views.exercise(id, state.exercise_for(caller.id, id)))
}

fn delete(caller: SignedIn<Text>, request: Request, id: Str) -> Response {
  database.write(request, caller, (state, tx) => {
    state.delete_exercise(tx, id)
    http.empty(204)
  })
}

fn member_named(tx: Tx, name: Str) -> Person {
  member = error.check_field("skipper", tx.members.by_name(name), "isn't the name of a member")
  Person { id: member.id, name: member.name }
}

fn boat_reply(status: u16, state: State, tx: Tx, id: Str, number: Int) -> Response {
  http.json_of(status, views.boat(state.exercise_for(tx.user_id, id), number))
}

data NewBoat is Json { name: Name, class: Class, skipper: Text }

fn add_boat(caller: SignedIn<Text>, request: Request, id: Str, new: NewBoat) -> Response {
  database.write(request, caller, (state, tx) => {
    number = state.add_boat(tx, id, Boat(new.name, new.class, member_named(tx, new.skipper)))
    boat_reply(201, state, tx, id, number)
  })
}

data Appointment is Json { skipper: Text }

fn appoint_skipper(
  caller: SignedIn<Text>,
  request: Request,
  id: Str,
  number: Int,
  new: Appointment,
) -> Response {
  database.write(request, caller, (state, tx) => {
    state.appoint_skipper(tx, id, number, member_named(tx, new.skipper))
    boat_reply(200, state, tx, id, number)
  })
}

fn stand_down(caller: SignedIn<Text>, request: Request, id: Str, number: Int) -> Response {
  database.write(request, caller, (state, tx) => {
    state.stand_down(tx, id, number)
    http.empty(204)
  })
}

fn assign_area(
  caller: SignedIn<Text>,
  request: Request,
  id: Str,
  number: Int,
  area: Area,
) -> Response {
  database.write(request, caller, (state, tx) => {
    state.assign_area(tx, id, number, area)
    boat_reply(200, state, tx, id, number)
  })
}

fn give_order(
  caller: SignedIn<Text>,
  request: Request,
  id: Str,
  round: Int,
  number: Int,
  order: Order,
) -> Response {
  database.write(request, caller, (state, tx) => {
    state.give_order(tx, id, round, number, order)
    boat_reply(200, state, tx, id, number)
  })
}

fn close_round(caller: SignedIn<Text>, request: Request, id: Str, round: Int) -> Response {
  database.write(request, caller, (state, tx) => {
    state.close_round(tx, id, round)
    http.json_of(200, round_view(state, tx.user_id, id, round))
  })
}

// Round 0 is how things stand at the launch.
fn show_round(caller: SignedIn<Text>, request: Request, id: Str, round: Int) -> RoundView {
  database.read(request, state => round_view(state, caller.id, id, round))
}

fn round_view(state: State, member_id: Str, id: Str, round: Int) -> RoundView {
  chances = state.chart_for(member_id, id, round)
  views.round(state.exercise_for(member_id, id), round, chances)
}

fn show_picture(caller: SignedIn<Text>, request: Request, id: Str, round: Int) -> Response {
  svg = database.read(request, state => {
    chances = state.chart_for(caller.id, id, round)
    real = state.debrief_for(caller.id, id)?.course
    picture.draw(state.exercise_for(caller.id, id), round, chances, real).xml()
  })

  http.bytes(200, "image/svg+xml", svg.into_bytes())
}

fn call_off(caller: SignedIn<Text>, request: Request, id: Str) -> Response {
  database.write(request, caller, (state, tx) => {
    state.call_off(tx, id)
    http.empty(204)
  })
}

fn show_debrief(caller: SignedIn<Text>, request: Request, id: Str) -> DebriefView {
  database.read(request, state => {
    revealed = state.debrief_for(caller.id, id)
      else fail error.conflict("The search is still on.", code: "still_searching")
    views.debrief(state.exercise_for(caller.id, id), revealed)
  })
}

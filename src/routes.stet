// The routes of an exercise. Each only passes its inputs to replies.stet. Each write checks and
// acts in one change.
import json { Json }
import server/http { Later, Request, Response, SignedIn }
import server/saved_state { Edit }
import server/verbs { Verbs }
import ./orders { Order }
import ./outlook { MinutesIn }
import ./person { Name }
import ./replies { NewBoat, NewExercise }
import ./sea { Area }
import ./state { database, State }
import ./trial { Trial }
import ./views { DebriefView, ExercisePage, ExerciseView, OutlookView, RoundView }

pub fn add_routes(edit router: http.Router<Text>) {
  claim never uses saved_state.Database.write except [create, rerun, change]

  router.write("POST /exercises", create)
  router.write("POST /exercises/:id/rerun", rerun)
  router.read("GET /exercises", list)
  router.read("GET /exercises/:id", show)
  router.write("DELETE /exercises/:id", delete)
  router.write("POST /exercises/:id/boats", add_boat)
  router.write("PUT /exercises/:id/boats/:number/skipper", appoint_skipper)
  router.write("DELETE /exercises/:id/boats/:number/skipper", stand_down)
  router.write("PUT /exercises/:id/boats/:number/area", assign_area)
  router.read("GET /exercises/:id/rounds/:round", show_round)
  router.read("GET /exercises/:id/rounds/:round/chart.svg", show_picture)
  router.write("POST /exercises/:id/call-off", call_off)
  router.read("GET /exercises/:id/debrief", show_debrief)
  router.write("PUT /exercises/:id/rounds/:round/orders/:number", give_order)

  // A round with a report is weighed twice, so it gets twice a change's usual second. One that ran
  // out of time could never be closed.
  router.with(http.Options { cpu: 2s }, group => {
    group.write("POST /exercises/:id/rounds/:round/close", close_round)
  })
}

// The routes that look ahead into the open round.
pub fn add_planning_routes(edit router: http.Router<Text>) {
  claim never uses saved_state.Database.write

  router.read("GET /exercises/:id/rounds/:round/outlook", show_outlook)
  router.read("GET /exercises/:id/rounds/:round/outlook.svg", show_outlook_picture)

  // A trial may hold an order for each of eight boats.
  router.with(http.Options { max_body: 8 * 65_536 }, group => {
    group.read("POST /exercises/:id/rounds/:round/trial", try_plan)
  })
}

// Changes the exercise `id`. The store answers a repeated write from what it kept, without running
// `reply`, so this checks that the caller is still in the crew before showing them that.
fn change(
  request: Request,
  caller: SignedIn<Text>,
  id: Str,
  reply: Edit<State, Response>,
) -> Response {
  response = database.write(request, caller, reply)
  if response.is_repeat and response.status != 204 { _ = show(caller, request, id) }
  response
}

fn create(caller: SignedIn<Text>, request: Request, new: NewExercise) -> Response {
  database.write(request, caller, (state, tx) => replies.create(edit state, edit tx, new))
}

data Rerun is Json { title: Name }

// This doesn't use `change`, since a repeat should get the new exercise even if `id` is gone.
fn rerun(caller: SignedIn<Text>, request: Request, id: Str, new: Rerun) -> Response {
  database.write(request, caller, (state, tx) => {
    new_id = tx.new_id()
    replies.rerun(edit state, tx, id, new_id, new.title)
  })
}

data Cursor is http.Query { from: Text = "" }

fn list(caller: SignedIn<Text>, request: Request, cursor: Cursor) -> ExercisePage {
  database.read(request, state => replies.list(state, caller.id, cursor.from))
}

fn show(caller: SignedIn<Text>, request: Request, id: Str) -> ExerciseView {
  database.read(request, state => replies.show(state, caller.id, id))
}

fn delete(caller: SignedIn<Text>, request: Request, id: Str) -> Response {
  change(request, caller, id, (state, tx) => replies.delete(edit state, tx, id))
}

fn add_boat(caller: SignedIn<Text>, request: Request, id: Str, new: NewBoat) -> Response {
  change(request, caller, id, (state, tx) => replies.add_boat(edit state, tx, id, new))
}

data Appointment is Json { skipper: Text }

fn appoint_skipper(
  caller: SignedIn<Text>,
  request: Request,
  id: Str,
  number: Int,
  new: Appointment,
) -> Response {
  change(
    request,
    caller,
    id,
    (state, tx) => replies.appoint_skipper(edit state, tx, id, number, new.skipper),
  )
}

fn stand_down(caller: SignedIn<Text>, request: Request, id: Str, number: Int) -> Response {
  change(request, caller, id, (state, tx) => replies.stand_down(edit state, tx, id, number))
}

fn assign_area(
  caller: SignedIn<Text>,
  request: Request,
  id: Str,
  number: Int,
  area: Area,
) -> Response {
  change(request, caller, id, (state, tx) => replies.assign_area(edit state, tx, id, number, area))
}

fn give_order(
  caller: SignedIn<Text>,
  request: Request,
  id: Str,
  round: Int,
  number: Int,
  order: Order,
) -> Response {
  change(
    request,
    caller,
    id,
    (state, tx) => replies.give_order(edit state, tx, id, round, number, order),
  )
}

fn close_round(caller: SignedIn<Text>, request: Request, id: Str, round: Int) -> Response {
  change(request, caller, id, (state, tx) => replies.close_round(edit state, tx, id, round))
}

fn show_round(caller: SignedIn<Text>, request: Request, id: Str, round: Int) -> RoundView {
  database.read(request, state => replies.show_round(state, caller.id, id, round))
}

fn show_picture(caller: SignedIn<Text>, request: Request, id: Str, round: Int) -> Response {
  svg = database.read(request, state => replies.show_picture(state, caller.id, id, round))
  http.bytes(200, "image/svg+xml", svg.into_bytes())
}

data Ahead is http.Query { minute: MinutesIn = 45 }

// Someone outside the crew gets 404, whatever they ask for.
fn minutes_in(caller: SignedIn<Text>, request: Request, id: Str, ahead: Later<Ahead>) -> MinutesIn {
  _ = show(caller, request, id)
  ahead.read().minute
}

fn show_outlook(
  caller: SignedIn<Text>,
  request: Request,
  id: Str,
  round: Int,
  ahead: Later<Ahead>,
) -> OutlookView {
  minute = minutes_in(caller, request, id, ahead)
  database.read(request, state => replies.show_outlook(state, caller.id, id, round, minute))
}

fn show_outlook_picture(
  caller: SignedIn<Text>,
  request: Request,
  id: Str,
  round: Int,
  ahead: Later<Ahead>,
) -> Response {
  minute = minutes_in(caller, request, id, ahead)
  svg = database.read(request, state => {
    replies.show_outlook_picture(state, caller.id, id, round, minute)
  })

  http.bytes(200, "image/svg+xml", svg.into_bytes())
}

fn try_plan(
  caller: SignedIn<Text>,
  request: Request,
  id: Str,
  round: Int,
  ahead: Later<Ahead>,
  body: Later<Trial>,
) -> Response {
  minute = minutes_in(caller, request, id, ahead)
  changes = body.read()
  database.read(request, state => replies.try_plan(state, caller.id, id, round, minute, changes))
}

fn call_off(caller: SignedIn<Text>, request: Request, id: Str) -> Response {
  change(request, caller, id, (state, tx) => replies.call_off(edit state, tx, id))
}

fn show_debrief(caller: SignedIn<Text>, request: Request, id: Str) -> DebriefView {
  database.read(request, state => replies.show_debrief(state, caller.id, id))
}

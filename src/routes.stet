// The routes of an exercise. Each reads its inputs, and runs its function from replies.stet on the
// store. Each write checks and acts in one change.
import json { Json }
import server/http { Later, Request, Response, SignedIn }
import server/saved_state { Edit }
import server/verbs { Verbs }
import ./boat { Class }
import ./orders { Order }
import ./outlook { MinutesIn }
import ./person { Name }
import ./replies
import ./sea { Area }
import ./seed { Seed }
import ./state { database, State }
import ./trial { Trial }
import ./views { DebriefView, ExercisePage, ExerciseView, OutlookView, RoundView }

// The bodies and queries. An `Area`, an `Order` and a `Trial` are sent just as the service holds
// them.
data NewExercise is Json { title: Name, seed: Seed? }
data Rerun is Json { title: Name }
data NewBoat is Json { name: Name, class: Class, skipper: Text }
data Appointment is Json { skipper: Text }
data Cursor is http.Query { from: Text = "" }
data Ahead is http.Query { minute: MinutesIn = 45 }

pub fn add_routes(edit router: http.Router<Text>) {
  claim never uses saved_state.Database.write except [create, rerun, write_for_crew]

  router.write("POST /exercises", create)
  router.write("POST /exercises/:id/rerun", rerun)
  router.read("GET /exercises", list)
  router.read("GET /exercises/:id", show)
  router.write("DELETE /exercises/:id", delete)
  router.write("POST /exercises/:id/boats", add_boat)
  router.write("PUT /exercises/:id/boats/:number/skipper", appoint_skipper)
  router.write("DELETE /exercises/:id/boats/:number/skipper", stand_down)
  router.write("PUT /exercises/:id/boats/:number/area", assign_area)
  router.read("GET /exercises/:id/rounds/:round", show_round)
  router.read("GET /exercises/:id/rounds/:round/chart.svg", show_picture)
  router.write("POST /exercises/:id/call-off", call_off)
  router.read("GET /exercises/:id/debrief", show_debrief)
  router.write("PUT /exercises/:id/rounds/:round/orders/:number", give_order)

  // A round with a report is weighed twice, so it gets twice a change's usual second. One that ran
  // out of time could never be closed.
  router.with(http.Options { cpu: 2s }, group => {
    group.write("POST /exercises/:id/rounds/:round/close", close_round)
  })
}

// The routes that look ahead into the open round.
pub fn add_planning_routes(edit router: http.Router<Text>) {
  claim never uses saved_state.Database.write

  router.read("GET /exercises/:id/rounds/:round/outlook", show_outlook)
  router.read("GET /exercises/:id/rounds/:round/outlook.svg", show_outlook_picture)

  // A trial may hold an order for each of eight boats.
  router.with(http.Options { max_body: 8 * 65_536 }, group => {
    group.read("POST /exercises/:id/rounds/:round/trial", try_plan)
  })
}

// Fails with 404 for someone outside the crew. Each reply does that too, so this is only for a
// request that could be answered without reaching its reply.
fn check_in_crew(caller: SignedIn<Text>, request: Request, id: Str) {
  database.read(request, state => replies.check_in_crew(state, caller.id, id))
}

// Changes the exercise `id`. The store answers a repeated write from what it kept, without running
// `reply`, so this checks that the caller is still in the crew before showing them that.
fn write_for_crew(
  request: Request,
  caller: SignedIn<Text>,
  id: Str,
  reply: Edit<State, Response>,
) -> Response {
  response = database.write(request, caller, reply)
  if response.is_repeat and response.status != 204 { check_in_crew(caller, request, id) }
  response
}

// Here and in `rerun`, the route makes the new id. A reply is only given `tx` to read, so that a
// proof can run it twice and get the same answer.
fn create(caller: SignedIn<Text>, request: Request, new: NewExercise) -> Response {
  database.write(request, caller, (state, tx) => {
    new_id = tx.new_id()
    replies.create(edit state, tx, new_id, new.title, new.seed)
  })
}

// This doesn't use `write_for_crew`, since a repeat should get the new exercise even if `id` is
// gone.
fn rerun(caller: SignedIn<Text>, request: Request, id: Str, new: Rerun) -> Response {
  database.write(request, caller, (state, tx) => {
    new_id = tx.new_id()
    replies.rerun(edit state, tx, id, new_id, new.title)
  })
}

fn list(caller: SignedIn<Text>, request: Request, cursor: Cursor) -> ExercisePage {
  database.read(request, state => replies.list(state, caller.id, cursor.from))
}

fn show(caller: SignedIn<Text>, request: Request, id: Str) -> ExerciseView {
  database.read(request, state => replies.show(state, caller.id, id))
}

fn delete(caller: SignedIn<Text>, request: Request, id: Str) -> Response {
  write_for_crew(request, caller, id, (state, tx) => replies.delete(edit state, tx, id))
}

fn add_boat(caller: SignedIn<Text>, request: Request, id: Str, new: NewBoat) -> Response {
  write_for_crew(
    request,
    caller,
    id,
    (state, tx) => replies.add_boat(edit state, tx, id, new.name, new.class, new.skipper),
  )
}

fn appoint_skipper(
  caller: SignedIn<Text>,
  request: Request,
  id: Str,
  number: Int,
  new: Appointment,
) -> Response {
  write_for_crew(
    request,
    caller,
    id,
    (state, tx) => replies.appoint_skipper(edit state, tx, id, number, new.skipper),
  )
}

fn stand_down(caller: SignedIn<Text>, request: Request, id: Str, number: Int) -> Response {
  write_for_crew(request, caller, id, (state, tx) => replies.stand_down(edit state, tx, id, number))
}

fn assign_area(
  caller: SignedIn<Text>,
  request: Request,
  id: Str,
  number: Int,
  area: Area,
) -> Response {
  write_for_crew(
    request,
    caller,
    id,
    (state, tx) => replies.assign_area(edit state, tx, id, number, area),
  )
}

fn give_order(
  caller: SignedIn<Text>,
  request: Request,
  id: Str,
  round: Int,
  number: Int,
  order: Order,
) -> Response {
  write_for_crew(
    request,
    caller,
    id,
    (state, tx) => replies.give_order(edit state, tx, id, round, number, order),
  )
}

fn close_round(caller: SignedIn<Text>, request: Request, id: Str, round: Int) -> Response {
  write_for_crew(request, caller, id, (state, tx) => replies.close_round(edit state, tx, id, round))
}

fn show_round(caller: SignedIn<Text>, request: Request, id: Str, round: Int) -> RoundView {
  database.read(request, state => replies.show_round(state, caller.id, id, round))
}

fn show_picture(caller: SignedIn<Text>, request: Request, id: Str, round: Int) -> Response {
  database.read(request, state => replies.show_picture(state, caller.id, id, round))
}

// The planning routes read their inputs late, so that someone outside the crew gets 404 whatever
// they ask for.
fn show_outlook(
  caller: SignedIn<Text>,
  request: Request,
  id: Str,
  round: Int,
  ahead: Later<Ahead>,
) -> OutlookView {
  check_in_crew(caller, request, id)
  minute = ahead.read().minute
  database.read(request, state => replies.show_outlook(state, caller.id, id, round, minute))
}

fn show_outlook_picture(
  caller: SignedIn<Text>,
  request: Request,
  id: Str,
  round: Int,
  ahead: Later<Ahead>,
) -> Response {
  check_in_crew(caller, request, id)
  minute = ahead.read().minute
  database.read(request, state => replies.show_outlook_picture(state, caller.id, id, round, minute))
}

fn try_plan(
  caller: SignedIn<Text>,
  request: Request,
  id: Str,
  round: Int,
  ahead: Later<Ahead>,
  body: Later<Trial>,
) -> Response {
  check_in_crew(caller, request, id)
  minute = ahead.read().minute
  changes = body.read()
  database.read(request, state => replies.try_plan(state, caller.id, id, round, minute, changes))
}

fn call_off(caller: SignedIn<Text>, request: Request, id: Str) -> Response {
  write_for_crew(request, caller, id, (state, tx) => replies.call_off(edit state, tx, id))
}

fn show_debrief(caller: SignedIn<Text>, request: Request, id: Str) -> DebriefView {
  database.read(request, state => replies.show_debrief(state, caller.id, id))
}

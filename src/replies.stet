// What each request about an exercise does, and its reply, as a function of the stored data and of
// plain values that routes.stet has read. secrecy.stet proves that none gives the dinghy away, so
// add a proof there for each new one.
import error
import json
import markup
import server/http { Created, Reply, Response }
import server/saved_state { Tx }
import ./boat { Boat, Class }
import ./chart { Chart }
import ./exercise { Exercise }
import ./orders { Order, Refused }
import ./outlook { MinutesIn, Outlook }
import ./outlook_picture
import ./person { Name, Person }
import ./round_picture
import ./sea { Area }
import ./seed { Seed }
import ./state { State }
import ./trial { Trial }
import ./views { DebriefView, ExercisePage, ExerciseView, OutlookView, RoundView }

pub fn create(edit state: State, tx: Tx, new_id: Str, title: Name, chosen: Seed?) -> Response {
  coordinator = Person { id: tx.user_id, name: error.found(tx.members.get(tx.user_id)).name }
  exercise = state.start_exercise(new_id, coordinator, title, chosen)
  Created(views.exercise(new_id, exercise)).respond()
}

pub fn rerun(edit state: State, tx: Tx, id: Str, new_id: Str, title: Name) -> Response {
  Created(views.exercise(new_id, state.rerun(tx, id, new_id, title))).respond()
}

pub fn list(state: State, member_id: Str, cursor: Str) -> ExercisePage {
  views.exercise_page(state.exercises_for(member_id, cursor))
}

// Fails with 404 for someone outside the crew.
pub fn check_in_crew(state: State, member_id: Str, id: Str) {
  _ = state.exercise_for(member_id, id)
}

pub fn show(state: State, member_id: Str, id: Str) -> ExerciseView {
  views.exercise(id, state.exercise_for(member_id, id))
}

pub fn delete(edit state: State, tx: Tx, id: Str) -> Response {
  state.delete_exercise(tx, id)
  http.empty(204)
}

// `by_name` would miss a name with an @, which it takes for an address that isn't confirmed yet. We
// send no mail, so an address is only a name, and belongs to whoever joined under it first.
fn member_named(tx: Tx, name: Str) -> Person {
  member = error.check_field("skipper", tx.members.any_by_name(name), "isn't the name of a member")
  Person { id: member.id, name: member.name }
}

fn boat_reply(status: u16, state: State, tx: Tx, id: Str, number: Int) -> Response {
  http.json_of(status, views.boat(state.exercise_for(tx.user_id, id), number))
}

pub fn add_boat(
  edit state: State,
  tx: Tx,
  id: Str,
  name: Name,
  class: Class,
  skipper: Str,
) -> Response {
  number = state.add_boat(tx, id, Boat(name, class, member_named(tx, skipper)))
  boat_reply(201, state, tx, id, number)
}

pub fn appoint_skipper(edit state: State, tx: Tx, id: Str, number: Int, name: Str) -> Response {
  state.appoint_skipper(tx, id, number, member_named(tx, name))
  boat_reply(200, state, tx, id, number)
}

pub fn stand_down(edit state: State, tx: Tx, id: Str, number: Int) -> Response {
  state.stand_down(tx, id, number)
  http.empty(204)
}

pub fn assign_area(edit state: State, tx: Tx, id: Str, number: Int, area: Area) -> Response {
  state.assign_area(tx, id, number, area)
  boat_reply(200, state, tx, id, number)
}

// An `error.Error` has no room for the legs or a boat's name, so this refusal is a reply of its
// own.
fn refusal_reply(refused: Refused) -> Response {
  http.json(422, json.encode(views.refusal(refused)))
}

pub fn give_order(
  edit state: State,
  tx: Tx,
  id: Str,
  round: Int,
  number: Int,
  order: Order,
) -> Response {
  state.give_order(tx, id, round, number, order) catch Refused(why) { return refusal_reply(why) }
  boat_reply(200, state, tx, id, number)
}

pub fn close_round(edit state: State, tx: Tx, id: Str, round: Int) -> Response {
  state.close_round(tx, id, round)
  http.json_of(200, show_round(state, tx.user_id, id, round))
}

// Round 0 is how things stand at the launch.
pub fn show_round(state: State, member_id: Str, id: Str, round: Int) -> RoundView {
  chances = state.chart_for(member_id, id, round)
  views.round(state.exercise_for(member_id, id), round, chances)
}

fn picture_reply(svg: Html) -> Response { http.bytes(200, "image/svg+xml", svg.xml().into_bytes()) }

pub fn show_picture(state: State, member_id: Str, id: Str, round: Int) -> Response {
  chances = state.chart_for(member_id, id, round)
  real = state.debrief_for(member_id, id)?.course
  picture_reply(round_picture.draw(state.exercise_for(member_id, id), round, chances, real))
}

// The exercise and its latest chart, if this is its open round.
fn open_round(state: State, member_id: Str, id: Str, round: Int) -> (Exercise, Chart) {
  planned = state.exercise_for(member_id, id)
  planned.check_open(round)
  (planned, state.chart_for(member_id, id, round - 1))
}

pub fn show_outlook(
  state: State,
  member_id: Str,
  id: Str,
  round: Int,
  minutes_in: MinutesIn,
) -> OutlookView {
  (planned, latest) = open_round(state, member_id, id, round)
  views.outlook(planned, Outlook(planned, latest, minutes_in))
}

pub fn show_outlook_picture(
  state: State,
  member_id: Str,
  id: Str,
  round: Int,
  minutes_in: MinutesIn,
) -> Response {
  (planned, latest) = open_round(state, member_id, id, round)
  picture_reply(outlook_picture.draw(planned, Outlook(planned, latest, minutes_in)))
}

pub fn try_plan(
  state: State,
  member_id: Str,
  id: Str,
  round: Int,
  minutes_in: MinutesIn,
  changes: Trial,
) -> Response {
  (planned, latest) = open_round(state, member_id, id, round)
  tried = changes.applied_to(planned) catch Refused(why) { return refusal_reply(why) }
  http.json_of(200, views.outlook(tried, Outlook(tried, latest, minutes_in)))
}

pub fn call_off(edit state: State, tx: Tx, id: Str) -> Response {
  state.call_off(tx, id)
  http.empty(204)
}

pub fn show_debrief(state: State, member_id: Str, id: Str) -> DebriefView {
  revealed = state.debrief_for(member_id, id)
    else fail error.conflict("The search is still on.", code: "still_searching")
  views.debrief(state.exercise_for(member_id, id), revealed)
}

// These tests break each rule on purpose. The routes never do, so nothing else would notice if a
// rule were weakened or removed.
import ./logbook { Find, Fix, Round }
import ./report { Report }
import ./sea { Position }
import ./track { Track }

const quiet_round = Round { sweeps: [] }

// Returns whether the rules let `user_id` make this edit, where Ann coordinates exercise "0"
// and Bo is the skipper of its boat.
fn is_allowed(user_id: Str, make_edit: fn(edit State), rounds_played: Int = 1) -> Bool {
  var before = State {}
  before.start_as("ann", "0")
  _ = before.exercises.update("0", row => row.log.rounds.grow_by(rounds_played, quiet_round))
  var after = copy before, tx = saved_state.fake_tx(user_id, Moment.epoch())
  make_edit(edit after)
  saved_state.run_rules(before, after, edit tx)
  tx.broken_rule is none
}

test "only its coordinator starts or deletes an exercise" {
  expect is_allowed("ann", state => state.erase("0"))
  expect not is_allowed("bo", state => state.erase("0"))
  expect not is_allowed("bo", state => state.start_as("ann", "1"))
  expect not is_allowed(each("ann", "bo"), state => {
    _ = state.exercises.update("0", row => row.coordinator = person("bo"))
  })
}

fn may_edit(user_id: Str, make_edit: fn(edit Exercise)) -> Bool {
  is_allowed(user_id, state => _ = state.exercises.update("0", row => make_edit(edit row)))
}

test "a skipper changes only the orders and the helm of their own boats" {
  expect may_edit(each("ann", "bo"), row => row.boats[0].hand_over(none))
  expect not may_edit("cy", row => row.boats[0].hand_over(none))
  expect not may_edit("bo", row => row.title = "Mine")
  expect not may_edit("bo", row => row.boats[0].assign(Area {
    west: 0,
    south: 0,
    east: 1,
    north: 1,
  }))

  expect not may_edit("bo", row => row.boats.push(Boat("Tern", :inshore, person("bo"))))
}

test "only its skipper sends a boat anywhere" {
  expect may_edit("bo", row => row.boats[0].order(:return_home) catch _ {
    panic("it's never refused")
  })

  expect not may_edit("ann", row => row.boats[0].order(:return_home) catch _ {
    panic("it's never refused")
  })
}

test "a boat's place and fuel change only as it sails in a round" {
  var before = State {}, tx = saved_state.fake_tx("ann", Moment.epoch())
  before.start_as("ann", "0")
  _ = before.exercises.update("0", row => {
    row.boats[0].assign(Area { west: 0, south: 0, east: 9000, north: 48_000 })
    out = Track { waypoints: [sea.station, Position { x: 1000, y: 24_000 }] }
    row.boats[0].order(:search(out)) catch _ { panic("it's a short way") }
  })

  (sails, is_played) = (each(false, true), each(false, true))
  var after = copy before
  _ = after.exercises.update("0", row => {
    if sails { row.boats[0].sail() }
    if is_played { row.log.rounds.push(quiet_round) }
  })

  saved_state.run_rules(before, after, edit tx)
  expect (tx.broken_rule is none) == (sails == is_played)
}

test "a boat is never removed, or swapped for another class" {
  expect not may_edit("ann", row => row.boats.clear())
  expect not may_edit("ann", row => row.boats[0] = Boat("Puffin", :all_weather, person("bo")))
}

test "the dinghy's drift never changes" {
  expect not is_allowed("ann", state => state.truths.put("0", Truth("tern")))
  expect not is_allowed("ann", state => state.truths.remove("0"))
}

test "an exercise's briefing and dinghy come from one seed" {
  from = each("gull", "tern")
  is_saved = is_allowed("ann", state => {
    state.start_as("ann", "1")
    state.truths.put("1", Truth(from))
  })

  expect is_saved == (from == "gull")
}

test "a new exercise has a new dinghy" {
  expect not is_allowed("ann", state => {
    state.start_as("ann", "1")
    state.truths.remove("1")
  })
}

test "a log only gains a round at a time, until the exercise is over" {
  expect may_edit("ann", row => row.log.rounds.push(quiet_round))
  expect not may_edit("ann", row => row.log.rounds.grow_by(2, quiet_round))
  expect not may_edit("ann", row => row.log.rounds.clear())
  expect not may_edit("ann", row => row.log.briefing = briefing.invent("tern"))
  expect not may_edit("ann", row => {
    row.log.rounds[0].boats.push(Fix { position: sea.station, fuel_ml: 0 })
    row.log.rounds.push(quiet_round)
  })

  expect not is_allowed(
    "ann",
    state => _ = state.exercises.update("0", row => row.log.rounds.push(quiet_round)),
    rounds_played: 8,
  )
}

test "no report comes in after the find" {
  (minute, at) = (each(499, 500, 501), sea.station.point())
  played = Round {
    sweeps: [],
    report: Report { witness: :yacht, minute, near: at },
    find: Find { boat: 1, minute: 500, at },
  }

  expect may_edit("ann", row => row.log.rounds.push(played)) == (minute <= 500)
}

test "an exercise that's over stays over" {
  var before = State {}, tx = saved_state.fake_tx("ann", Moment.epoch())
  before.start_as("ann", "0")
  before.call_off(tx, "0")
  var after = copy before
  _ = after.exercises.update("0", row => row.is_called_off = false)
  saved_state.run_rules(before, after, edit tx)
  expect tx.broken_rule is not none
}

test "a chart is never redrawn" {
  expect not is_allowed("ann", state => _ = state.charts.update(("0", 0), row => row.cells.clear()))
  expect not is_allowed("ann", state => state.charts.remove(("0", 0)))
}

test "a change touches at most one exercise" {
  expect is_allowed("ann", state => state.start_as("ann", "1"))
  expect not is_allowed("ann", state => {
    state.start_as("ann", "1")
    _ = state.exercises.update("0", row => row.boats[0].hand_over(none))
  })
}

test "a member coordinates at most 100 exercises" {
  count = each(100, 101)
  var before = State {}, tx = saved_state.fake_tx("ann", Moment.epoch())
  for i in 1..count { before.start_as("ann", "{i}") }
  var after = copy before
  after.start_as("ann", "last")
  saved_state.run_rules(before, after, edit tx)
  expect (tx.broken_rule is none) == (count == 100)
}

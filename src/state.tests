// These tests break each rule in `State.rules` on purpose. The routes never do, so nothing else
// would notice if a rule were weakened or removed.
import json
import ./logbook { Find, Fix, Round }
import ./report { Report }
import ./scenes/helpers/plans { narrow_square, square_that_finds_n54 }
import ./sea { Position }
import ./track { Track }

fn person(name: Str) -> Person { Person { id: name, name } }

fn State.start_as(edit self, name: Str, id: Str) {
  _ = @start_exercise(id, person(name), "Tuesday", "gull")
  _ = @exercises.update(id, row => row.boats.push(Boat("Puffin", :inshore, person("bo"))))
}

// Starts an exercise from the seed "gull", whose dinghy is that seed's or else its twin.
pub fn start_with_twin(edit state: State, id: Str, coordinator: Person, is_twin: Bool) {
  _ = state.start_exercise(id, coordinator, "Tuesday", "gull")
  if is_twin {
    state.truths.put(id, truth.twin_of(Truth("gull"), rounds: 2))
  }
}

const quiet_round = Round { sweeps: [] }

// Returns whether the rules let `user_id` make this edit, where Ann coordinates exercise "0"
// and Bo is the skipper of its boat.
fn is_allowed(user_id: Str, make_edit: fn(edit State), rounds_played: Int = 1) -> Bool {
  var before = State {}
  before.start_as("ann", "0")
  _ = before.exercises.update("0", row => row.log.rounds.grow_by(rounds_played, quiet_round))
  var after = copy before, tx = saved_state.fake_tx(user_id, Moment.epoch())
  make_edit(edit after)
  saved_state.run_rules(before, after, edit tx)
  tx.broken_rule is none
}

test "only its coordinator starts or deletes an exercise" {
  expect is_allowed("ann", state => state.erase("0"))
  expect not is_allowed("bo", state => state.erase("0"))
  expect not is_allowed("bo", state => state.start_as("ann", "1"))
  expect not is_allowed(each("ann", "bo"), state => {
    _ = state.exercises.update("0", row => row.coordinator = person("bo"))
  })
}

fn may_edit(user_id: Str, make_edit: fn(edit Exercise)) -> Bool {
  is_allowed(user_id, state => _ = state.exercises.update("0", row => make_edit(edit row)))
}

test "a skipper changes only the orders and the helm of their own boats" {
  expect may_edit(each("ann", "bo"), row => row.boats[0].hand_over(none))
  expect not may_edit("cy", row => row.boats[0].hand_over(none))
  expect not may_edit("bo", row => row.title = "Mine")
  expect not may_edit("bo", row => row.boats[0].assign(Area {
    west: 0,
    south: 0,
    east: 1,
    north: 1,
  }))

  expect not may_edit("bo", row => row.boats.push(Boat("Tern", :inshore, person("bo"))))
}

test "only its skipper sends a boat anywhere" {
  expect may_edit("bo", row => row.boats[0].order(:return_home) catch _ {
    panic("it's never refused")
  })

  expect not may_edit("ann", row => row.boats[0].order(:return_home) catch _ {
    panic("it's never refused")
  })
}

test "a boat's place and fuel change only as it sails in a round" {
  var before = State {}, tx = saved_state.fake_tx("ann", Moment.epoch())
  before.start_as("ann", "0")
  _ = before.exercises.update("0", row => {
    row.boats[0].assign(Area { west: 0, south: 0, east: 9000, north: 48_000 })
    out = Track { waypoints: [sea.station, Position { x: 1000, y: 24_000 }] }
    row.boats[0].order(:search(out)) catch _ { panic("it's a short way") }
  })

  (sails, is_played) = (each(false, true), each(false, true))
  var after = copy before
  _ = after.exercises.update("0", row => {
    if sails { row.boats[0].sail() }
    if is_played { row.log.rounds.push(quiet_round) }
  })

  saved_state.run_rules(before, after, edit tx)
  expect (tx.broken_rule is none) == (sails == is_played)
}

test "a boat is never removed, or swapped for another class" {
  expect not may_edit("ann", row => row.boats.clear())
  expect not may_edit("ann", row => row.boats[0] = Boat("Puffin", :all_weather, person("bo")))
}

test "the dinghy's drift never changes" {
  expect not is_allowed("ann", state => state.truths.put("0", Truth("tern")))
  expect not is_allowed("ann", state => state.truths.remove("0"))
}

test "an exercise's briefing and dinghy come from one seed" {
  from = each("gull", "tern")
  is_saved = is_allowed("ann", state => {
    state.start_as("ann", "1")
    state.truths.put("1", Truth(from))
  })

  expect is_saved == (from == "gull")
}

test "a new exercise has a new dinghy" {
  expect not is_allowed("ann", state => {
    state.start_as("ann", "1")
    state.truths.remove("1")
  })
}

test "a log only gains a round at a time, until the exercise is over" {
  expect may_edit("ann", row => row.log.rounds.push(quiet_round))
  expect not may_edit("ann", row => row.log.rounds.grow_by(2, quiet_round))
  expect not may_edit("ann", row => row.log.rounds.clear())
  expect not may_edit("ann", row => row.log.briefing = briefing.invent("tern"))
  expect not may_edit("ann", row => {
    row.log.rounds[0].boats.push(Fix { position: sea.station, fuel_ml: 0 })
    row.log.rounds.push(quiet_round)
  })

  expect not is_allowed(
    "ann",
    state => _ = state.exercises.update("0", row => row.log.rounds.push(quiet_round)),
    rounds_played: 8,
  )
}

test "no report comes in after the find" {
  (minute, at) = (each(499, 500, 501), sea.station.point())
  played = Round {
    sweeps: [],
    report: Report { witness: :yacht, minute, near: at },
    find: Find { boat: 1, minute: 500, at },
  }

  expect may_edit("ann", row => row.log.rounds.push(played)) == (minute <= 500)
}

// Earlier versions saved a round's report even if it was timed after the find. This is such a
// store, where Bo's boat found the dinghy of "n54" at 06:29 and a yacht reported it at 07:16.
fn state_with_late_report() -> State {
  var state = State {}
  var exercise = state.start_exercise("0", person("ann"), "Tuesday", "n54")
  _ = exercise.add_boat(Boat("Puffin", :inshore, person("bo")))
  exercise.boats[0].assign(Area { west: 0, south: 0, east: 48_000, north: 48_000 })
  orders.give(edit exercise.boats[0], json.decode<Order>(square_that_finds_n54))
  exercise.play(1, Truth("n54"))
  exercise.log.rounds[0].report = Truth("n54").report_in(1, find: none)

  // They also let the report sway the sweep's chance, which would now be 2.461.
  state.charts.insert(("0", 1), Chart { ..chart.draw(exercise.log), swept_percent: 2.425 })
  state.exercises.put("0", exercise)
  state
}

test "a round that was saved with a report from after its find still shows it" {
  state = state_with_late_report()
  round = json.parse(json.encode(replies.show_round(state, "bo", "0", 1)))
  expect round.at("found").at("time").text() == "06:29"
  expect round.at("report").at("time").text() == "07:16"
  expect round.at("chart").at("swept_percent").json() == "2.425"
  expect replies.show_picture(state, "bo", "0", 1).contains("yacht 07:16")

  debrief = json.parse(json.encode(replies.show_debrief(state, "bo", "0")))
  expect debrief.at("reports").json()
    == "[\{\"report\":{round.at("report").json()},\"was_dinghy\":true}]"
}

test "a skipper can still leave an exercise that has such a round" {
  before = state_with_late_report()
  var after = copy before, tx = saved_state.fake_tx("bo", Moment.epoch())
  expect after.remove_member_from_one(edit tx, "bo")
  saved_state.run_rules(before, after, edit tx)
  expect tx.broken_rule is none
}

test "its rerun is played by today's rules, and leaves that round as it was" {
  before = state_with_late_report()
  var after = copy before, tx = saved_state.fake_tx("ann", Moment.epoch())
  _ = after.rerun(tx, "0", "1", "Thursday")
  saved_state.run_rules(before, after, edit tx)
  expect tx.broken_rule is none

  after.assign_area(tx, "1", 1, some_areas[0])
  skipper = saved_state.fake_tx("bo", Moment.epoch())
  after.give_order(skipper, "1", 1, 1, json.decode<Order>(square_that_finds_n54))
  after.close_round(tx, "1", 1)

  original = before.exercise_for("bo", "0")
  expect after.exercise_for("bo", "0") == original
  expect after.exercise_for("bo", "1").log.rounds
    == [Round { ..original.log.rounds[0], report: none }]
}

test "a rerun starts from the saved chart, even if an earlier version drew it" {
  var state = State {}
  state.start_as("ann", "0")
  _ = state.charts.update(("0", 0), row => row.cells.reverse())
  _ = state.rerun(saved_state.fake_tx("ann", Moment.epoch()), "0", "1", "Thursday")
  expect state.chart_for("bo", "1", 0) == state.chart_for("bo", "0", 0)
}

const some_areas: List<Area> = [
  Area { west: 0, south: 0, east: 48_000, north: 48_000 },
  Area { west: 24_000, south: 32_000, east: 26_000, north: 34_000 },
]

fn square_order(legs: Int) -> Order { json.decode<Order>(narrow_square(legs)) }

// Gives all of the areas and then all of the orders, and returns the exercise that results.
fn State.really_give(edit self, changes: [Change]) -> Exercise {
  [ann, bo] =
    ["ann", "bo"].map(name => saved_state.fake_tx(name, Moment.epoch())) else panic("there are two")
  for change in changes {
    if change.area is some(area) { @assign_area(ann, "0", change.number, area) }
  }

  for change in changes {
    if change.order is some(order) { @give_order(bo, "0", 1, change.number, order) }
  }

  @exercise_for("ann", "0")
}

// Boat 1 already has an area and a pattern, and boat 2 has neither.
test "any trial of two boats ends as the real requests do, even if it's refused" {
  var prepared = State {}
  prepared.start_as("ann", "0")
  _ = prepared.exercises.update(
    "0",
    row => row.boats.push(Boat("Tern", :all_weather, person("bo"))),
  )
  actual = prepared.really_give([Change { number: 1, area: some_areas[0], order: square_order(9) }])

  areas: List<Area?> = [none, some_areas[0], some_areas[1]]
  given: List<Order?> = [
    none,
    some(:return_home),
    square_order(4),
    square_order(20),
    square_order(100),
  ]
  choices = areas.flat_map(area => given.map(order => Change { number: 1, area, order }))
  for first in choices {
    for second in choices {
      changes = [Change { ..first, number: 2 }, second]
      var state = copy prepared

      // allow(lost-edit): Each case starts again from `prepared`.
      real = outcome(() => state.really_give(changes))
      match (outcome(() => Trial { boats: changes }.applied_to(actual)), real) {
        (:replied(tried), :replied(done)) => expect tried == done
        (:refused(tried), :refused(done)) => {
          expect tried.status == done.status and tried.code == done.code
          expect tried.reason == done.reason and tried.attachments()[0] == done.attachments()[0]
        }
        else => panic("only one of them was refused")
      }
    }
  }
}

test "an outlook starts from the saved chart, even if an earlier version drew it" {
  var state = State {}
  state.start_as("ann", "0")
  _ = state.charts.update(("0", 0), row => row.cells.reverse())
  expect replies.show_outlook(state, "bo", "0", 1, 0).cells == state.chart_for("bo", "0", 0).cells
}

test "an exercise that's over stays over" {
  var before = State {}, tx = saved_state.fake_tx("ann", Moment.epoch())
  before.start_as("ann", "0")
  before.call_off(tx, "0")
  var after = copy before
  _ = after.exercises.update("0", row => row.is_called_off = false)
  saved_state.run_rules(before, after, edit tx)
  expect tx.broken_rule is not none
}

test "a chart is never redrawn" {
  expect not is_allowed("ann", state => _ = state.charts.update(("0", 0), row => row.cells.clear()))
  expect not is_allowed("ann", state => state.charts.remove(("0", 0)))
}

test "a change touches at most one exercise" {
  expect is_allowed("ann", state => state.start_as("ann", "1"))
  expect not is_allowed("ann", state => {
    state.start_as("ann", "1")
    _ = state.exercises.update("0", row => row.boats[0].hand_over(none))
  })
}

test "a member coordinates at most 100 exercises" {
  count = each(100, 101)
  var before = State {}, tx = saved_state.fake_tx("ann", Moment.epoch())
  for i in 1..count { before.start_as("ann", "{i}") }
  var after = copy before
  after.start_as("ann", "last")
  saved_state.run_rules(before, after, edit tx)
  expect (tx.broken_rule is none) == (count == 100)
}

test "a removed member's exercises are deleted, and nobody else's are" {
  var state = State {}, tx = saved_state.fake_tx("ann", Moment.epoch())
  for name in ["ann", "bo"] { state.start_as(name, name) }
  expect state.remove_member_from_one(edit tx, "ann")
  expect not state.remove_member_from_one(edit tx, "ann")
  expect state.exercises.all().keys() == ["bo"] and state.truths.all().keys() == ["bo"]
  expect state.charts.all().keys() == [("bo", 0)]
}

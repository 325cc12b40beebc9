import json
import ./logbook { Round }
import ./orders { Refused }
import ./scenes/helpers/plans { narrow_square, square_that_finds_n54 }

fn person(name: Str) -> Person { Person { id: name, name } }

fn State.start_as(edit self, name: Str, id: Str) {
  _ = @start_exercise(id, person(name), "Tuesday", "gull")
  _ = @exercises.update(id, row => row.boats.push(Boat("Puffin", :inshore, person("bo"))))
}

// Starts an exercise from the seed "gull", whose dinghy is that seed's or else its twin.
pub fn start_with_twin(edit state: State, id: Str, coordinator: Person, is_twin: Bool) {
  _ = state.start_exercise(id, coordinator, "Tuesday", "gull")
  if is_twin {
    state.truths.put(id, truth.twin_of(Truth("gull"), rounds: 2))
  }
}

// Earlier versions saved a round's report even if it was timed after the find. This is such a
// store, where Bo's boat found the dinghy of "n54" at 06:29 and a yacht reported it at 07:16.
fn state_with_late_report() -> State {
  var state = State {}
  var exercise = state.start_exercise("0", person("ann"), "Tuesday", "n54")
  _ = exercise.add_boat(Boat("Puffin", :inshore, person("bo")))
  exercise.boats[0].assign(Area { west: 0, south: 0, east: 48_000, north: 48_000 })
  orders.give(edit exercise.boats[0], json.decode<Order>(square_that_finds_n54))
  exercise.play(1, Truth("n54"))
  exercise.log.rounds[0].report = Truth("n54").report_in(1, find: none)

  // They also let the report sway the sweep's chance, which would now be 2.461.
  state.charts.insert(("0", 1), Chart { ..chart.draw(exercise.log), swept_percent: 2.425 })
  state.exercises.put("0", exercise)
  state
}

test "a round that was saved with a report from after its find still shows it" {
  state = state_with_late_report()
  round = json.parse(json.encode(replies.show_round(state, "bo", "0", 1)))
  expect round.at("found").at("time").text() == "06:29"
  expect round.at("report").at("time").text() == "07:16"
  expect round.at("chart").at("swept_percent").json() == "2.425"
  expect replies.show_picture(state, "bo", "0", 1).bytes()?.contains("yacht 07:16") == true

  debrief = json.parse(json.encode(replies.show_debrief(state, "bo", "0")))
  expect debrief.at("reports").json()
    == "[\{\"report\":{round.at("report").json()},\"was_dinghy\":true}]"
}

test "a skipper can still leave an exercise that has such a round" {
  before = state_with_late_report()
  var after = copy before, tx = saved_state.fake_tx("bo", Moment.epoch())
  expect after.remove_member_from_one(edit tx, "bo")
  saved_state.run_rules(before, after, edit tx)
  expect tx.broken_rule is none
}

test "its rerun is played by today's rules, and leaves that round as it was" {
  before = state_with_late_report()
  var after = copy before, tx = saved_state.fake_tx("ann", Moment.epoch())
  _ = after.rerun(tx, "0", "1", "Thursday")
  saved_state.run_rules(before, after, edit tx)
  expect tx.broken_rule is none

  after.assign_area(tx, "1", 1, some_areas[0])
  skipper = saved_state.fake_tx("bo", Moment.epoch())
  after.give_order(skipper, "1", 1, 1, json.decode<Order>(square_that_finds_n54))
  after.close_round(tx, "1", 1)

  original = before.exercise_for("bo", "0")
  expect after.exercise_for("bo", "0") == original
  expect after.exercise_for("bo", "1").log.rounds
    == [Round { ..original.log.rounds[0], report: none }]
}

test "a rerun starts from the saved chart, even if an earlier version drew it" {
  var state = State {}
  state.start_as("ann", "0")
  _ = state.charts.update(("0", 0), row => row.cells.reverse())
  _ = state.rerun(saved_state.fake_tx("ann", Moment.epoch()), "0", "1", "Thursday")
  expect state.chart_for("bo", "1", 0) == state.chart_for("bo", "0", 0)
}

const some_areas: List<Area> = [
  Area { west: 0, south: 0, east: 48_000, north: 48_000 },
  Area { west: 24_000, south: 32_000, east: 26_000, north: 34_000 },
]

fn square_order(legs: Int) -> Order { json.decode<Order>(narrow_square(legs)) }

// Gives all of the areas and then all of the orders, and returns the exercise that results.
fn State.really_give(edit self, changes: [Change]) -> Exercise {
  [ann, bo] =
    ["ann", "bo"].map(name => saved_state.fake_tx(name, Moment.epoch())) else panic("there are two")
  for change in changes {
    if change.area is some(area) { @assign_area(ann, "0", change.number, area) }
  }

  for change in changes {
    if change.order is some(order) { @give_order(bo, "0", 1, change.number, order) }
  }

  @exercise_for("ann", "0")
}

// Only a trial's refusal names its boat, so that's left out.
type Ending = accepted(Exercise) | refused(Refused)

fn ending_of(attempt: fn() -> Exercise fails Refused | error.Error) -> Ending {
  :accepted(attempt() catch Refused(why) { return :refused(Refused { ..why, boat: none }) })
}

// Boat 1 already has an area and a pattern, and boat 2 has neither.
test "any trial of two boats ends as the real requests do, even if it's refused" {
  var prepared = State {}
  prepared.start_as("ann", "0")
  _ = prepared.exercises.update(
    "0",
    row => row.boats.push(Boat("Tern", :all_weather, person("bo"))),
  )
  actual = prepared.really_give([Change { number: 1, area: some_areas[0], order: square_order(9) }])

  areas: List<Area?> = [none, some_areas[0], some_areas[1]]
  given: List<Order?> = [
    none,
    some(:return_home),
    square_order(4),
    square_order(20),
    square_order(100),
  ]
  choices = areas.flat_map(area => given.map(order => Change { number: 1, area, order }))
  for first in choices {
    for second in choices {
      changes = [Change { ..first, number: 2 }, second]
      var state = copy prepared

      // allow(lost-edit): Each case starts again from `prepared`.
      real = ending_of(() => state.really_give(changes))
      expect ending_of(() => Trial { boats: changes }.applied_to(actual)) == real
    }
  }
}

test "an outlook starts from the saved chart, even if an earlier version drew it" {
  var state = State {}
  state.start_as("ann", "0")
  _ = state.charts.update(("0", 0), row => row.cells.reverse())
  expect replies.show_outlook(state, "bo", "0", 1, 0).cells == state.chart_for("bo", "0", 0).cells
}

test "a removed member's exercises are deleted, and nobody else's are" {
  var state = State {}, tx = saved_state.fake_tx("ann", Moment.epoch())
  for name in ["ann", "bo"] { state.start_as(name, name) }
  expect state.remove_member_from_one(edit tx, "ann")
  expect not state.remove_member_from_one(edit tx, "ann")
  expect state.exercises.all().keys() == ["bo"] and state.truths.all().keys() == ["bo"]
  expect state.charts.all().keys() == [("bo", 0)]
}

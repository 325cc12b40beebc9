// These tests break each rule in `State.rules` on purpose. The routes never do, so nothing else
// would notice if a rule were weakened or removed.
import ./briefing
import ./exercise { Person }

fn exercise_of(name: Str) -> Exercise {
  Exercise {
    title: "Tuesday",
    coordinator: Person { id: name, name },
    is_seed_chosen: true,
    briefing: briefing.invent("tuesday"),
  }
}

// Returns whether the rules let `user_id` make this edit, where Ann coordinates exercise "0".
fn is_allowed(user_id: Str, make_edit: fn(edit State)) -> Bool {
  var before = State {}
  before.add_exercise("0", exercise_of("ann"))
  var after = copy before, tx = saved_state.fake_tx(user_id, Moment.epoch())
  make_edit(edit after)
  saved_state.run_rules(before, after, edit tx)
  tx.broken_rule is none
}

test "only its coordinator starts or deletes an exercise" {
  expect is_allowed("ann", state => state.exercises.remove("0"))
  expect not is_allowed("bo", state => state.exercises.remove("0"))
  expect not is_allowed("bo", state => state.add_exercise("1", exercise_of("ann")))
  expect not is_allowed(each("ann", "bo"), state => state.exercises.put("0", exercise_of("bo")))
}

test "a member coordinates at most 100 exercises" {
  count = each(100, 101)
  is_saved = is_allowed("ann", state => {
    for i in 1..count { state.add_exercise("{i}", exercise_of("ann")) }
  })

  expect is_saved == (count == 100)
}

test "a removed member's exercises are deleted, and nobody else's are" {
  var state = State {}, tx = saved_state.fake_tx("ann", Moment.epoch())
  for name in ["ann", "bo"] { state.add_exercise(name, exercise_of(name)) }
  state.remove_member(edit tx, "ann")
  expect state.exercises.all().keys() == ["bo"]
}

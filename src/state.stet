// The stored data, and the rules that every change to it follows. The tables are private, so the
// methods here are the only way to an exercise, and each says who may use it.
import error
import server/saved_state { Tx }
import server/store
import ./exercise { Exercise }

const max_exercises = 100
const page_size = 50

data ExerciseIndexes { coordinator: store.Index<Text>, crew: store.Index<Text> }

ExerciseIndexes is store.Indexes<Text, Exercise> {
  fn add_keys(edit self, _id: Text, exercise: Exercise) {
    @coordinator.add(exercise.coordinator.id)
    @crew.add(exercise.coordinator.id)
  }
}

pub type State {
  exercises: store.Table<Text, Exercise, store.InMemory, ExerciseIndexes> = store.Table(),
}

pub State is store.Tables

pub const database = saved_state.Database<State>.new()

// Someone outside the crew gets 404, as if the exercise didn't exist.
pub fn State.exercise_for(self, member_id: Str, id: Str) -> Exercise {
  claim succeeds == (@exercises.row(id) is some(stored) and stored.has_in_crew(member_id))

  exercise = error.found(@exercises.get(id))
  if not exercise.has_in_crew(member_id) { fail error.not_found() }
  exercise
}

fn State.coordinated_by(self, member_id: Str, id: Str) -> Exercise {
  exercise = @exercise_for(member_id, id)
  if exercise.coordinator.id != member_id {
    fail error.forbidden("Only the coordinator may do that.", code: "not_coordinator")
  }

  exercise
}

// One page of the exercises whose crew has this member, newest first.
pub fn State.exercises_for(self, member_id: Str, cursor: Str) -> store.Page<(Text, Exercise)> {
  @exercises
    .all_with_key(it => it.crew, member_id)
    .reversed()
    .page(cursor, page_size, (id, row) => (id, row))
}

pub fn State.add_exercise(edit self, id: Str, take exercise: Exercise) {
  @exercises.insert(id, exercise)
}

pub fn State.delete_exercise(edit self, tx: Tx, id: Str) {
  _ = @coordinated_by(tx.user_id, id)
  @exercises.remove(id)
}

// Deletes the exercises that a removed member coordinated. The library calls it as that member.
pub fn State.remove_member(edit self, edit tx: Tx, _member_id: Str) {
  State { exercises: _ } = self  // A new table won't compile until it's listed here.
  for id in @exercises.all_with_key(it => it.coordinator, tx.user_id).keys() {
    @exercises.remove(id)
  }
}

pub State is saved_state.Stored {
  keeps_members = true

  // This runs after every change, whichever route made it. If a rule is broken, nothing is saved.
  fn rules(before: State, after: State, edit tx: Tx) {
    State { exercises } = after  // A new table won't compile until it's listed here.

    by_coordinator = exercises.all_changes(before.exercises, (_, was, now) => {
      was?.coordinator == now?.coordinator
        or ((was is none or now is none) and (was else now)?.coordinator.id == tx.user_id)
    })

    tx.guard_rule("only its coordinator starts or deletes an exercise", by_coordinator)

    count = exercises.count_by(it => it.coordinator, tx.user_id)
    tx.guard_rule(
      "a member coordinates at most 100 exercises",
      count <= max_exercises,
      message: "You coordinate too many exercises. Delete one first.",
    )
  }
}

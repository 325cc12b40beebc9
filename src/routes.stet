// The routes of an exercise. Each write checks and acts in one change.
import error
import json { Json }
import server/http { Created, Reply, Request, Response, SignedIn }
import server/verbs { Verbs }
import ./exercise { Name, Person }
import ./seed { Seed }
import ./state { database }
import ./views { ExercisePage, ExerciseView, RoundView }

pub fn add_routes(edit router: http.Router<Text>) {
  router.write("POST /exercises", create)
  router.read("GET /exercises", list)
  router.read("GET /exercises/:id", show)
  router.write("DELETE /exercises/:id", delete)
  router.read("GET /exercises/:id/rounds/:round", show_round)
}

data NewExercise is Json { title: Name, seed: Seed? }

fn create(caller: SignedIn<Text>, request: Request, new: NewExercise) -> Response {
  database.write(request, caller, (state, tx) => {
    id = tx.new_id()
    coordinator = Person { id: tx.user_id, name: error.found(tx.members.get(tx.user_id)).name }
    exercise = state.start_exercise(id, coordinator, new.title, new.seed)
    Created(views.exercise(id, exercise)).respond()
  })
}

data Cursor is http.Query { from: Text = "" }

fn list(caller: SignedIn<Text>, request: Request, cursor: Cursor) -> ExercisePage {
  database.read(request, state => views.exercise_page(state.exercises_for(caller.id, cursor.from)))
}

fn show(caller: SignedIn<Text>, request: Request, id: Str) -> ExerciseView {
  database.read(request, state => views.exercise(id, state.exercise_for(caller.id, id)))
}

fn delete(caller: SignedIn<Text>, request: Request, id: Str) -> Response {
  database.write(request, caller, (state, tx) => {
    state.delete_exercise(tx, id)
    http.empty(204)
  })
}

// Round 0 is how things stand at the launch.
fn show_round(caller: SignedIn<Text>, request: Request, id: Str, round: Int) -> RoundView {
  database.read(request, state => views.round(round, state.chart_for(caller.id, id, round)))
}

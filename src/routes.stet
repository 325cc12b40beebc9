// The routes of an exercise. Each write checks and acts in one change.
import error
import json { Json }
import server/http { Created, Reply, Request, Response, SignedIn }
import server/verbs { Verbs }
import ./exercise { Exercise, Name, Person }
import ./state { database }
import ./views

pub fn add_routes(edit router: http.Router<Text>) { router.write("POST /exercises", create) }

data NewExercise is Json { title: Name }

fn create(caller: SignedIn<Text>, request: Request, new: NewExercise) -> Response {
  database.write(request, caller, (state, tx) => {
    id = tx.new_id()
    coordinator = Person { id: tx.user_id, name: error.found(tx.members.get(tx.user_id)).name }
    exercise = Exercise { title: new.title, coordinator }
    state.add_exercise(id, exercise)
    Created(views.exercise(id, exercise)).respond()
  })
}

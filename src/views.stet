// What the service sends. Replies have their own types, so that a field added to a stored row
// isn't sent by accident.
import json { Json }
import server/store
import ./exercise { Exercise }

pub data ExerciseView is Json { id: Text, title: Text, coordinator: Text }

pub fn exercise(id: Str, shown: Exercise) -> ExerciseView {
  ExerciseView { id, title: shown.title, coordinator: shown.coordinator.name }
}

data Summary { id: Text, title: Text, coordinator: Text }
pub data ExercisePage is Json { exercises: List<Summary>, next: Text? }

pub fn exercise_page(page: store.Page<(Text, Exercise)>) -> ExercisePage {
  exercises = page.items.map(((id, shown)) => {
    Summary { id, title: shown.title, coordinator: shown.coordinator.name }
  })

  ExercisePage { exercises, next: page.next }
}

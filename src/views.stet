// What the service sends. Replies have their own types, so that a field added to a stored row
// isn't sent by accident.
import json { Json }
import ./exercise { Exercise }

pub data ExerciseView is Json { id: Text, title: Text, coordinator: Text }

pub fn exercise(id: Str, shown: Exercise) -> ExerciseView {
  ExerciseView { id, title: shown.title, coordinator: shown.coordinator.name }
}

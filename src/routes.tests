// The planning routes, with just enough of the others to start and end an exercise.
pub fn add_for_planning(edit router: http.Router<Text>) {
  router.write("POST /exercises", create)
  router.write("POST /exercises/:id/call-off", call_off)
  router.read("GET /exercises/:id/rounds/:round/outlook", show_outlook)
  router.read("GET /exercises/:id/rounds/:round/outlook.svg", show_outlook_picture)

  // Made-up trials are too many even alone, and only a write can be excepted from those.
  router.write("POST /exercises/:id/rounds/:round/trial", try_plan)
}

import server/members
import server/scenarios
import ./accounts

// `two_worlds` tries every pair of a chart's numbers as the id and the round of each read, and only
// has room to do that for two such routes. So this serves either the planning routes or the rest.
// Under any other name, it would keep its count of wrong passwords from one world to the next.
pub fn main() {
  is_planning = Env.get("ROUTES") == "planning"
  with saved_state.Store = database.open() {
    http.serve(
      "127.0.0.1",
      scenarios.port,
      http.Config {},
      request => members.identify_caller(request, database.members()),
      http.coded_errors,
      router => {
        accounts.add_routes(edit router)
        router.health("/healthz", () => true)
        if is_planning { add_for_planning(edit router) } else { add_routes(edit router) }
      },
      store: database.upkeep(),
    )
  }
}

fn add_for_planning(edit router: http.Router<Text>) {
  router.write("POST /exercises", create)
  router.write("POST /exercises/:id/call-off", call_off)
  router.read("GET /exercises/:id/rounds/:round/outlook", show_outlook)
  router.read("GET /exercises/:id/rounds/:round/outlook.svg", show_outlook_picture)

  // Made-up trials are too many even alone, and only a write can be excepted from those.
  router.write("POST /exercises/:id/rounds/:round/trial", try_plan)
}

import server/members
import server/scenarios
import ./accounts

// `two_worlds` tries every pair of a chart's numbers as the id and the round of each read, and only
// has room to do that for two such routes. So this serves either the planning routes or the rest.
// Under any other name, it would keep its count of wrong passwords from one world to the next.
pub fn main() {
  is_planning = Env.get("ROUTES") == "planning"
  with saved_state.Store = database.open() {
    http.serve(
      "127.0.0.1",
      scenarios.port,
      http.Config {},
      request => members.identify_caller(request, database.members()),
      http.coded_errors,
      router => {
        accounts.add_routes(edit router)
        router.health("/healthz", () => true)
        if is_planning {
          router.write("POST /exercises", create)
          add_planning_routes(edit router)
        } else {
          add_routes(edit router)
        }
      },
      store: database.upkeep(),
    )
  }
}

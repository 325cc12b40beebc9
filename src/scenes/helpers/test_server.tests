// A server for the few scenes that the real one won't do for. It signs members in and stores their
// data as that does.
import server/http { Request, Response, Router, SignedIn }
import server/saved_state
import server/scenarios
import server/verbs { Verbs }
import /src/accounts
import /src/main { add_real_routes, real_sign_in }
import /src/person { Person }
import /src/routes
import /src/state { database, start_with_twin }

// How it differs from the real server.
pub type Difference =
  | small_changes  // The store writes at most 16 KiB in one change, and not 64 MiB.
  | planting       // It also has `POST /plant/:id`.
  | only_planning  // It has the planning routes, and few others.
  | no_planning    // It has all but the planning routes.

pub fn with_test_server(difference: Difference, scene: fn()) {
  scenarios.run(main, settings: ["DIFFERENCE={difference.name}"], scene)
}

// Under any other name, it would keep its count of wrong passwords from one start to the next.
fn main() {
  difference = Difference.from_name(Env.get("DIFFERENCE") else "") else panic("it's always set")
  var options = saved_state.Options {}
  if difference is :small_changes { options.max_change_bytes = 16 << 10 }
  with saved_state.Store = database.open(options) {
    http.serve(
      "127.0.0.1",
      scenarios.port,
      http.Config {},
      real_sign_in,
      http.coded_errors,
      router => add_routes(edit router, difference),
      store: database.upkeep(),
    )
  }
}

fn add_routes(edit router: Router<Text>, difference: Difference) {
  match difference {
    :small_changes => add_real_routes(edit router)
    :planting => {
      add_real_routes(edit router)
      router.write("POST /plant/:id", plant)
    }
    :only_planning => {
      add_basic_routes(edit router)
      routes.add_for_planning(edit router)
    }
    :no_planning => {
      add_basic_routes(edit router)
      routes.add_routes(edit router)
    }
  }
}

fn add_basic_routes(edit router: Router<Text>) {
  accounts.add_routes(edit router)
  router.health("/healthz", () => true)
}

// Starts the exercise "real" or "twin". They have one briefing and two dinghies, which no seeds
// have.
fn plant(caller: SignedIn<Text>, request: Request, id: Str) -> Response {
  database.write(request, caller, (state, tx) => {
    start_with_twin(edit state, id, Person { id: tx.user_id, name: "ann" }, is_twin: id == "twin")
    http.empty(204)
  })
}

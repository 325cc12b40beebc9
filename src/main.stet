// Search for the Dinghy: a search exercise for lifeboat crews. NOTES.md lists the rules that must
// always hold, and README.md says how each is checked.

import cores
import settings
import system
import server/auth
import server/config
import server/http
import server/members
import server/saved_state
import ./accounts
import ./chart
import ./exercise
import ./replies
import ./routes
import ./state { database }
import ./truth

// No other code can draw a chart, or make or reveal a real dinghy. Each of these functions has a
// claim about how it does so. `State.rerun` only copies them, and has claims about that.
claim never uses chart.draw except [state.State.start_exercise, state.State.close_round]
claim never uses truth.Truth.new except [state.State.start_exercise]
claim never uses truth.Truth.debrief except [state.State.debrief_for]

// Apart from the debrief, the dinghy is consulted only to play a round, and never for a preview.
// secrecy.stet proves what the replies give away.
claim never uses truth.Truth.find_in except [exercise.Exercise.play]
claim never uses truth.Truth.report_in except [exercise.Exercise.play]
claim never uses exercise.Exercise.play except [state.State.close_round]
claim never uses state.State.close_round except [replies.close_round]

fn add_routes(edit router: http.Router<Text>) {
  accounts.add_routes(edit router)
  routes.add_routes(edit router)
  routes.add_planning_routes(edit router)
  router.health("/healthz", () => true)
}

fn sign_in(request: http.SignInRequest) -> auth.SignIn<Text> {
  members.identify_caller(request, database.members())
}

fn main() {
  system.private_file_modes()  // so that this machine's other users can't read what it saves
  host = settings.host("HOST") else "127.0.0.1"
  port = settings.port("PORT") else 8080

  // Other writers wait while a chart is drawn, so one member may have only a few requests open.
  http_config = http.Config { max_body: 65_536, logged_params: ["id"], calls_per_tenant: 8 }

  // Check the settings first, since opening the data may upgrade it, and that can't be undone.
  http_config.validate(host)
  with saved_state.Store = database.open() {
    cores.each(config.core_count(port), _ => {
      http.serve(
        host,
        port,
        http_config,
        sign_in,
        http.coded_errors,
        add_routes,
        store: database.upkeep(),
      )
    })
  }
}

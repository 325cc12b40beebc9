// What the scenes in scenes/ need of main.stet. They run the real server on a simulated network,
// disk and clock, with a file for each subject and their shared helpers in scenes/helpers/.
import server/scenarios

pub fn with_server(scene: fn()) { scenarios.run(main, scene) }

// These are for scenes/helpers/test_server.tests.
pub fn add_real_routes(edit router: http.Router<Text>) { add_routes(edit router) }
pub fn real_sign_in(request: http.SignInRequest) -> auth.SignIn<Text> { sign_in(request) }

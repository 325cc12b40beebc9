// Logging in and out, and deleting an account.
import server/scenarios { becomes_true, day, wait }
import /src/main { with_server }
import ./helpers/crew { add_boat, log_in, sign_up, start_exercise }
import ./helpers/test_server { with_test_server }

with scenarios

test "logging out ends only that session" {
  with_server(() => {
    _ = sign_up("ann")
    (first, second) = (log_in("ann"), log_in("ann"))
    expect first.post("/logout", "").status() == 204
    expect first.get("/exercises").status() == 401 and second.get("/exercises").status() == 200
  })
}

test "an old session needs the password to delete the account" {
  with_server(() => {
    ann = sign_up("ann")
    wait(day)
    expect ann.delete("/me").status() == 403
    expect ann.call("DELETE", "/me", `{"password":"ann password"}`).status() == 204
  })
}

test "a skipper's boat outlasts their account, and an exercise goes with its coordinator's" {
  with_server(() => {
    (ann, bo, cy) = (sign_up("ann"), sign_up("bo"), sign_up("cy"))
    path = start_exercise(ann)
    for name in ["bo", "cy"] { _ = add_boat(ann, path, name) }
    expect bo.delete("/me").status() == 204
    expect becomes_true(10s, () => not cy.get(path).contains(`"skipper":"bo"`))
    expect cy.get(path).int_at("boats.size") == 2

    expect ann.delete("/me").status() == 204
    expect becomes_true(10s, () => cy.get(path).status() == 404)
  })
}

// The real store's largest change is about 1,000 of the largest exercises.
test "an account is deleted however many exercises have named it as a skipper" {
  with_test_server(:small_changes, () => {
    (ann, bo, cy) = (sign_up("ann"), sign_up("bo"), sign_up("cy"))
    own = start_exercise(bo)
    _ = add_boat(bo, own, "cy")

    others = List.filled_by(12, _ => start_exercise(ann))
    for path in others {
      for _ in 1..=4 {
        expect add_boat(ann, path, "bo", name: "🛟".repeat(80)).status() == 201
      }
    }

    expect bo.delete("/me").status() == 204
    expect becomes_true(1m, () => cy.get(own).status() == 404)
    expect becomes_true(1m, () => others.all(path => not ann.get(path).contains(`"skipper"`)))
  })
}

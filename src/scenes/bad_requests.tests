// Requests that are malformed or too large, and which refusal comes first.
import server/scenarios
import ./helpers/answers { is_conflict }
import ./helpers/crew { rerun, send_order, sign_up, trial, with_crew }
import ./helpers/plans { change, hold, trial_of }

with scenarios

test "a rerun's body is checked before the crew, and a trial's after the crew but before its round" {
  with_crew((ann, _, path) => {
    cy = sign_up("cy")
    expect cy.post("{path}/rerun", `{}`).status() == 400 and rerun(cy, path).status() == 404
    expect cy.post("{path}/rounds/1/trial", `{`).status() == 404
    expect ann.post("{path}/rounds/2/trial", `{`).status() == 400
    expect is_conflict(trial(ann, path, 2, [change(9)]), "wrong_round")
  })
}

test "a cursor that isn't UTF-8 is refused" {
  with_crew((ann, _, _) => expect ann.get("/exercises?from=%FF").status() == 400)
}

test "an order may have 65,536 bytes, and a trial eight times as many" {
  (extra, status) = each((0, 200), (1, 413))
  with_crew((_, bo, path) => {
    expect send_order(bo, path, 1, 1, hold.pad_end(65_536 + extra)).status() == status
    expect bo.post("{path}/rounds/1/trial", trial_of([]).pad_end(524_288 + extra)).status()
      == status
  })
}

// Proves that outlooks and trials come true. Each proof sends several requests to any stored
// state, and compares the replies. Nothing calls this code.
part of state

// The chance in an outlook is the one that its round records, whatever that round brings.
pub fn State.keeps_promise(
  edit self,
  member_id: Str,
  closer: Tx,
  id: Str,
  round: Int,
  minutes_in: MinutesIn,
) -> Bool {
  claim if succeeds { result }

  promised = replies.show_outlook(self, member_id, id, round, minutes_in).plan_percent
  _ = replies.close_round(edit self, closer, id, round)
  replies.show_round(self, member_id, id, round).chart.swept_percent == promised
}

// A trial of one boat's area and order has the reply that the outlook has once they're really
// given. `applied_to` claims that a longer trial makes each boat's change in the same way.
pub fn State.bears_out_trial(
  edit self,
  member_id: Str,
  coordinator: Tx,
  skipper: Tx,
  id: Str,
  round: Int,
  minutes_in: MinutesIn,
  change: Change,
) -> ProofOnly<Bool> {
  claim if succeeds { result }

  changes = Trial { boats: [change] }
  tried = replies.try_plan(self, member_id, id, round, minutes_in, changes)
  expected = changes.applied_to(@exercise_for(member_id, id))

  Change { number, area, order } = change
  if area is some(assigned) { @assign_area(coordinator, id, number, assigned) }
  if order is some(given) { @give_order(skipper, id, round, number, given) }
  prove identical(@exercises.row(id), some(expected))
  real = replies.show_outlook(self, member_id, id, round, minutes_in)
  proof_only(identical(tried, real))
}

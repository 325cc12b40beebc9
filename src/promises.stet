// Proves that outlooks and trials come true, and that a rerun plays as its original does. Each
// proof sends several requests to any stored state, and compares the replies. Nothing calls this
// code.
part of state

// The chance in an outlook is the one that its round records, whatever that round brings.
pub fn State.keeps_promise(
  edit self,
  member_id: Str,
  closer: Tx,
  id: Str,
  round: Int,
  minutes_in: MinutesIn,
) -> Bool {
  claim if succeeds { result }

  promised = replies.show_outlook(self, member_id, id, round, minutes_in).plan_percent
  _ = replies.close_round(edit self, closer, id, round)
  replies.show_round(self, member_id, id, round).chart.swept_percent == promised
}

// A trial of one boat's area and order has the reply that the outlook has once they're really
// given. `applied_to` claims that a longer trial makes each boat's change in the same way.
pub fn State.bears_out_trial(
  edit self,
  member_id: Str,
  coordinator: Tx,
  skipper: Tx,
  id: Str,
  round: Int,
  minutes_in: MinutesIn,
  change: Change,
) -> ProofOnly<Bool> {
  claim if succeeds { result }

  changes = Trial { boats: [change] }
  expected = changes.applied_to(@exercise_for(member_id, id))
  tried = replies.try_plan(self, member_id, id, round, minutes_in, changes)

  Change { number, area, order } = change
  if area is some(assigned) { @assign_area(coordinator, id, number, assigned) }
  if order is some(given) { @give_order(skipper, id, round, number, given) }
  prove identical(@exercises.row(id), some(expected))
  real = replies.show_outlook(self, member_id, id, round, minutes_in)
  proof_only(identical(tried, http.json_of(200, real)))
}

// Two exercises with the same dinghy, log and boats have the same next round, whatever their ids
// and titles. They're then still alike, so that holds all day. `rerun` claims how one starts.
pub fn State.plays_alike(edit self, closer: Tx, id: Str, other_id: Str, round: Int) -> Bool {
  proved require @are_alike(id, other_id)
  claim if succeeds { result and @are_alike(id, other_id) }

  @close_round(closer, id, round)
  @close_round(closer, other_id, round)
  (one, other) = (@exercise_for(closer.user_id, id), @exercise_for(closer.user_id, other_id))
  prove one.boats.size == other.boats.size
  prove every i in 0..one.boats.size { one.boats[i] == other.boats[i] }
  prove one.boats == other.boats
  prove one.log.rounds.last()?.sweeps == other.log.rounds.last()?.sweeps
  prove one.log.rounds.last()?.boats == other.log.rounds.last()?.boats
  prove one.log.rounds.last() == other.log.rounds.last()
  prove one.log == other.log
  @chart_for(closer.user_id, id, round) == @chart_for(closer.user_id, other_id, round)
}

spec fn State.are_alike(self, id: Str, other_id: Str) -> Bool {
  @exercises.row(id) is some(one)
    and @exercises.row(other_id) is some(other)
    and one.log == other.log
    and one.boats == other.boats
    and @truths.row(id) == @truths.row(other_id)
}

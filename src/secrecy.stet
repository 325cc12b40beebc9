// Proves that the real dinghy is hidden from its own crew. Each proof sends one request, from
// anyone and about any exercise, to two worlds that differ only in the truth of one exercise: its
// seed, its drift, the lookouts' luck, and its reports. Refusals are compared too. Nothing calls
// this code.
//
// Add a proof here for each new function in replies.stet, and then list it in package.stet so that
// a route may call it. `create` has none, since it draws a new truth, but `start_exercise` claims
// what its reply is made from.
part of state

// One world is `state`. In the second, the exercise `secret_id` has the `other` truth.
pub data Worlds { state: State, secret_id: Text, other: Truth }

fn Worlds.second(self) -> State {
  var second = copy @state
  second.truths.put(@secret_id, @other)
  second
}

// This doesn't call `status`, or a mistake there would change the rule along with the code.
fn Worlds.is_search_on(self) -> Bool {
  @state.exercises.get(@secret_id) is some(stored)
    and not stored.is_called_off
    and stored.log.rounds.size < 8
    and stored.log.rounds.last()?.find is none
}

type Outcome<T> = replied(T) | refused(error.Error)

fn outcome<T>(reply: fn() -> T fails error.Error) -> Outcome<T> {
  :replied(reply() catch refusal { return :refused(refusal) })
}

// Whether a read has the same reply in both worlds, for as long as the search is on.
inline fn Worlds.read_alike<T>(self, reply: fn(State) -> T fails error.Error) -> ProofOnly<Bool> {
  if not @is_search_on() { return proof_only(true) }
  second = @second()
  (here, there) = (outcome(() => reply(@state)), outcome(() => reply(second)))
  proof_only(identical(here, there))
}

// Whether a write has the same reply in both worlds, and leaves them differing only in that one
// truth, so that no later request can tell them apart either. So it can't copy the truth to another
// exercise, except to `shared_with`.
inline fn Worlds.write_alike(
  self,
  reply: fn(edit State) -> Response fails error.Error,
  shared_with: Str? = none,
) -> ProofOnly<Bool> {
  var first = copy @state, second = @second()

  // allow(lost-edit): The worlds are only compared.
  (here, there) = (outcome(() => reply(edit first)), outcome(() => reply(edit second)))

  // A new table won't compile until it's listed here.
  State { exercises, charts, truths } = first
  proof_only(
    identical(here, there)
      and identical(exercises, second.exercises)
      and identical(charts, second.charts)
      and every id: Text {
        id == @secret_id or shared_with == id or truths.row(id) == second.truths.row(id)
      }
  )
}

pub fn Worlds.list(self, member_id: Str, cursor: Str) -> ProofOnly<Bool> fails nothing {
  claim result

  @read_alike(state => replies.list(state, member_id, cursor))
}

pub fn Worlds.check_in_crew(self, member_id: Str, id: Str) -> ProofOnly<Bool> fails nothing {
  claim result

  @read_alike(state => replies.check_in_crew(state, member_id, id))
}

pub fn Worlds.show(self, member_id: Str, id: Str) -> ProofOnly<Bool> fails nothing {
  claim result

  @read_alike(state => replies.show(state, member_id, id))
}

pub fn Worlds.show_round(self, member_id: Str, id: Str, round: Int) -> ProofOnly<Bool>
    fails nothing {
  claim result

  @read_alike(state => replies.show_round(state, member_id, id, round))
}

pub fn Worlds.show_picture(self, member_id: Str, id: Str, round: Int) -> ProofOnly<Bool>
    fails nothing {
  claim result

  @read_alike(state => replies.show_picture(state, member_id, id, round))
}

pub fn Worlds.show_outlook(
  self,
  member_id: Str,
  id: Str,
  round: Int,
  minutes_in: MinutesIn,
) -> ProofOnly<Bool> fails nothing {
  claim result

  @read_alike(state => replies.show_outlook(state, member_id, id, round, minutes_in))
}

pub fn Worlds.show_outlook_picture(
  self,
  member_id: Str,
  id: Str,
  round: Int,
  minutes_in: MinutesIn,
) -> ProofOnly<Bool> fails nothing {
  claim result

  @read_alike(state => replies.show_outlook_picture(state, member_id, id, round, minutes_in))
}

pub fn Worlds.try_plan(
  self,
  member_id: Str,
  id: Str,
  round: Int,
  minutes_in: MinutesIn,
  changes: Trial,
) -> ProofOnly<Bool> fails nothing {
  claim result

  @read_alike(state => replies.try_plan(state, member_id, id, round, minutes_in, changes))
}

pub fn Worlds.show_debrief(self, member_id: Str, id: Str) -> ProofOnly<Bool> fails nothing {
  claim result

  @read_alike(state => replies.show_debrief(state, member_id, id))
}

// A rerun's debrief will show its truth. So it's never given that of a search that's still on,
// unless that seed was chosen, and so could be played elsewhere anyway.
pub fn Worlds.rerun(self, tx: Tx, id: Str, new_id: Str, title: Name) -> ProofOnly<Bool>
    fails nothing {
  claim result

  is_secret = @is_search_on() and @state.exercises.get(@secret_id)?.is_seed_chosen == false
  shared_with: Str? = if id == @secret_id and not is_secret { new_id } else { none }
  @write_alike(state => replies.rerun(edit state, tx, id, new_id, title), shared_with)
}

pub fn Worlds.delete(self, tx: Tx, id: Str) -> ProofOnly<Bool> fails nothing {
  claim result

  @write_alike(state => replies.delete(edit state, tx, id))
}

pub fn Worlds.add_boat(
  self,
  tx: Tx,
  id: Str,
  name: Name,
  class: Class,
  skipper: Str,
) -> ProofOnly<Bool> fails nothing {
  claim result

  @write_alike(state => replies.add_boat(edit state, tx, id, name, class, skipper))
}

pub fn Worlds.appoint_skipper(self, tx: Tx, id: Str, number: Int, name: Str) -> ProofOnly<Bool>
    fails nothing {
  claim result

  @write_alike(state => replies.appoint_skipper(edit state, tx, id, number, name))
}

pub fn Worlds.stand_down(self, tx: Tx, id: Str, number: Int) -> ProofOnly<Bool> fails nothing {
  claim result

  @write_alike(state => replies.stand_down(edit state, tx, id, number))
}

pub fn Worlds.assign_area(self, tx: Tx, id: Str, number: Int, area: Area) -> ProofOnly<Bool>
    fails nothing {
  claim result

  @write_alike(state => replies.assign_area(edit state, tx, id, number, area))
}

pub fn Worlds.give_order(
  self,
  tx: Tx,
  id: Str,
  round: Int,
  number: Int,
  order: Order,
) -> ProofOnly<Bool> fails nothing {
  claim result

  @write_alike(state => replies.give_order(edit state, tx, id, round, number, order))
}

pub fn Worlds.call_off(self, tx: Tx, id: Str) -> ProofOnly<Bool> fails nothing {
  claim result

  @write_alike(state => replies.call_off(edit state, tx, id))
}

// Closing a round tells the crew its find and the report that came in, and nothing more. A close
// that's refused doesn't even tell those.
pub fn Worlds.close_round(self, tx: Tx, id: Str, round: Int) -> ProofOnly<Bool> fails nothing {
  claim result

  if id == @secret_id and @may_close(tx.user_id, round) and @differ_in_news(round) {
    return proof_only(true)
  }

  @write_alike(state => replies.close_round(edit state, tx, id, round))
}

fn Worlds.may_close(self, member_id: Str, round: Int) -> Bool {
  @is_search_on()
    and @state.exercises.get(@secret_id) is some(stored)
    and stored.coordinator.id == member_id
    and round == stored.log.rounds.size + 1
}

fn Worlds.differ_in_news(self, round: Int) -> Bool {
  stored = @state.exercises.get(@secret_id) else return false
  real = @state.truths.get(@secret_id) else return false
  sweeps = stored.planned_sweeps()
  find = real.find_in(round, sweeps)
  find != @other.find_in(round, sweeps)
    or real.report_in(round, find) != @other.report_in(round, find)
}

// The stored data. The tables are private, so the methods here are the only way to an exercise, and
// each says who may use it. rules.stet has the rules that every change to them follows.
part promises, rules, secrecy

import error
import server/http { Response }
import server/saved_state { Tx }
import server/store
import ./boat { Boat, Class }
import ./briefing
import ./chart { Chart, Prospect }
import ./day
import ./exercise { Exercise }
import ./logbook { Logbook }
import ./orders { Order }
import ./outlook { MinutesIn }
import ./person { Name, Person }
import ./replies
import ./sea { Area }
import ./seed { Seed }
import ./trial { Change, Trial }
import ./truth { Debrief, Truth }

const page_size = 50

data ExerciseIndexes { coordinator: store.Index<Text>, crew: store.Index<Text> }

ExerciseIndexes is store.Indexes<Text, Exercise> {
  fn add_keys(edit self, _id: Text, exercise: Exercise) {
    @coordinator.add(exercise.coordinator.id)
    @crew.add(exercise.coordinator.id)
    for each_boat in exercise.boats {
      if each_boat.skipper is some(skipper) { @crew.add(skipper.id) }
    }
  }
}

pub type State {
  exercises: store.Table<Text, Exercise, store.InMemory, ExerciseIndexes> = store.Table(),
  truths: store.Table<Text, Truth> = store.Table(),         // by exercise
  charts: store.Table<(Text, Int), Chart> = store.Table(),  // by exercise and rounds played
}

pub State is store.Tables

pub const database = saved_state.Database<State>.new()

spec fn State.is_in_crew(self, member_id: Str, id: Str) -> Bool {
  @exercises.row(id) is some(stored)
    and (stored.coordinator.id == member_id
      or any theirs in stored.boats { theirs.skipper?.id == member_id })
}

// Someone outside the crew gets 404, as if the exercise didn't exist.
pub fn State.exercise_for(self, member_id: Str, id: Str) -> Exercise {
  claim succeeds == @is_in_crew(member_id, id)
  claim if succeeds { identical(some(result), @exercises.row(id)) }

  exercise = error.found(@exercises.get(id))
  if not exercise.has_in_crew(member_id) { fail error.not_found() }
  exercise
}

fn State.coordinated_by(self, member_id: Str, id: Str) -> Exercise {
  exercise = @exercise_for(member_id, id)
  if exercise.coordinator.id != member_id {
    fail error.forbidden("Only the coordinator may do that.", code: "not_coordinator")
  }

  exercise
}

pub fn State.chart_for(self, member_id: Str, id: Str, round: Int) -> Chart {
  claim if succeeds {
    @is_in_crew(member_id, id) and @charts.row((id, round)) == result
  }

  _ = @exercise_for(member_id, id)
  error.found(@charts.get((id, round)))
}

// Returns none until the exercise is over.
pub fn State.debrief_for(self, member_id: Str, id: Str) -> Debrief? {
  claim if succeeds and result is not none {
    @is_in_crew(member_id, id)
      and @exercises.row(id) is some(stored)
      and (stored.is_called_off or stored.log.find() is not none or stored.log.minute() >= day.dusk)
  }

  // It tells of this exercise's own dinghy.
  claim if succeeds and result is some(revealed) {
    @exercises.row(id) is some(stored)
      and @truths.row(id) is some(real)
      and revealed == real.debrief(stored.log.rounds)
  }

  // Its reports are exactly those of the rounds, in order.
  claim if succeeds and result is some(revealed) {
    @exercises.row(id) is some(stored)
      and revealed.sightings.map(heard => heard.report)
        == stored.log.rounds.filter_map(played => played.report)
  }

  exercise = @exercise_for(member_id, id)
  if exercise.status() is :searching { return none }
  @truth(id).debrief(exercise.log.rounds)
}

fn State.truth(self, id: Str) -> Truth { @truths.get(id) else panic("every exercise has a truth") }

// One page of the exercises whose crew has this member, newest first.
pub fn State.exercises_for(self, member_id: Str, cursor: Str) -> store.Page<(Text, Exercise)> {
  @exercises
    .all_with_key(it => it.crew, member_id)
    .reversed()
    .page(cursor, page_size, (id, row) => (id, row))
}

pub fn State.start_exercise(
  edit self,
  id: Str,
  coordinator: Person,
  title: Name,
  chosen: Seed?,
) -> Exercise {
  claim if chosen is some(given) { @truths.row(id) == Truth(given) }
  claim if chosen is none {
    last seed.unguessable returned drawn and @truths.row(id) == Truth(drawn)
  }

  claim @truths.row(id) is some(real)
    and real.is_from_its_seed()
    and real.goes_with(result.log.briefing)

  // Of the seed, the crew is given only the briefing.
  claim @exercises.row(id) == result
    and result == Exercise {
      title,
      coordinator,
      is_seed_chosen: chosen is not none,
      log: Logbook { briefing: result.log.briefing },
    }

  claim @exercises.row(id) is some(stored)
    and stored.log.rounds.is_empty()
    and @charts.row((id, 0)) == chart.draw(stored.log)

  from = chosen else seed.unguessable()
  exercise = Exercise {
    title,
    coordinator,
    is_seed_chosen: chosen is not none,
    log: Logbook { briefing: briefing.invent(from) },
  }

  @exercises.insert(id, exercise)
  @truths.insert(id, Truth(from))
  @charts.insert((id, 0), chart.draw(exercise.log))
  exercise
}

// Starts the exercise `new_id`, with its own copy of the original's dinghy and first chart.
pub fn State.rerun(edit self, tx: Tx, id: Str, new_id: Str, title: Name) -> Exercise {
  // Its coordinator is refused only while the seed is a secret.
  claim succeeds
    == ((old self).exercises.row(id) is some(earlier)
      and earlier.coordinator.id == tx.user_id
      and (earlier.is_seed_chosen
        or earlier.is_called_off
        or earlier.log.find() is not none
        or earlier.log.minute() >= day.dusk))

  // It's the same search, from the launch.
  claim if succeeds {
    @exercises.row(id) is some(earlier)
      and @exercises.row(new_id) == result
      and result == Exercise {
        title,
        coordinator: earlier.coordinator,
        is_seed_chosen: true,
        log: Logbook { briefing: earlier.log.briefing },
        boats: result.boats,
      }
      and result.boats.size == earlier.boats.size
      and (every i in 0..earlier.boats.size { result.boats[i].is_relaunch_of(earlier.boats[i]) })
      and @truths.row(new_id) == @truths.row(id)
      and @charts.row((new_id, 0)) == @charts.row((id, 0))
  }

  // It changes nothing that was already there.
  claim if fails { identical(self, old self) }
  claim if succeeds {
    (old self).exercises.row(new_id) is none
      and @exercises.differs_only_at(old @exercises, new_id)
      and @truths.differs_only_at(old @truths, new_id)
      and @charts.differs_only_at(old @charts, (new_id, 0))
  }

  original = @coordinated_by(tx.user_id, id)

  // The rerun's reports and debrief would give away a dinghy that's still a secret.
  if not original.is_seed_chosen and original.status() is :searching {
    fail error.conflict(
      "Its seed is secret while the search is on. Finish it or call it off first.",
      code: "still_searching",
    )
  }

  real = @truth(id)
  if not real.goes_with(original.log.briefing) { panic("a seed always gives the same briefing") }
  launch = @charts.get((id, 0)) else panic("every exercise has a chart for the launch")
  exercise = original.afresh(title)
  @exercises.insert(new_id, exercise)
  @truths.insert(new_id, real)
  @charts.insert((new_id, 0), launch)
  exercise
}

// Returns the boat's number.
pub fn State.add_boat(edit self, tx: Tx, id: Str, take added: Boat) -> Int {
  var exercise = @coordinated_by(tx.user_id, id)
  number = exercise.add_boat(added)
  @exercises.put(id, exercise)
  number
}

pub fn State.appoint_skipper(edit self, tx: Tx, id: Str, number: Int, skipper: Person) {
  var exercise = @coordinated_by(tx.user_id, id)
  exercise.boat(number).hand_over(skipper)
  @exercises.put(id, exercise)
}

// A skipper may step down, or be stood down by the coordinator.
pub fn State.stand_down(edit self, tx: Tx, id: Str, number: Int) {
  var exercise = @exercise_for(tx.user_id, id)
  if not exercise.boat(number).has_skipper(tx.user_id) { _ = @coordinated_by(tx.user_id, id) }
  exercise.boat(number).hand_over(none)
  @exercises.put(id, exercise)
}

pub fn State.assign_area(edit self, tx: Tx, id: Str, number: Int, area: Area) {
  var exercise = @coordinated_by(tx.user_id, id)
  exercise.check_searching()
  exercise.boat(number).assign(area)
  @exercises.put(id, exercise)
}

pub fn State.give_order(edit self, tx: Tx, id: Str, round: Int, number: Int, order: Order) {
  var exercise = @exercise_for(tx.user_id, id)
  if not exercise.boat(number).has_skipper(tx.user_id) {
    fail error.forbidden("Only its skipper may give a boat orders.", code: "not_skipper")
  }

  exercise.check_open(round)
  orders.give(edit exercise.boat(number), order)
  @exercises.put(id, exercise)
}

pub fn State.close_round(edit self, tx: Tx, id: Str, round: Int) {
  // The new chart is drawn from the crew's log and nothing else.
  claim if succeeds {
    @exercises.row(id) is some(stored)
      and stored.log.rounds.size == round
      and @charts.row((id, round)) == chart.draw(stored.log)
  }

  // The round that's saved has the planned sweeps, and the report and find of its own dinghy.
  claim if succeeds {
    (old self).exercises.row(id) is some(earlier)
      and @truths.row(id) is some(real)
      and @exercises.row(id)?.log.rounds.last() is some(played)
      and played.sweeps == earlier.planned_sweeps()
      and played.report == real.report_in(round, played.find)
      and played.find == real.find_in(round, played.sweeps)
  }

  // Its chart records the chance that the orders had beforehand.
  claim if succeeds {
    (old self).exercises.row(id) is some(earlier)
      and @charts.row((id, round))?.swept_percent
        == Prospect(earlier.log).chance_of(earlier.planned_sweeps())
  }

  var exercise = @coordinated_by(tx.user_id, id)
  exercise.play(round, @truth(id))
  @charts.insert((id, round), chart.draw(exercise.log))
  @exercises.put(id, exercise)
}

pub fn State.call_off(edit self, tx: Tx, id: Str) {
  var exercise = @coordinated_by(tx.user_id, id)
  exercise.call_off()
  @exercises.put(id, exercise)
}

pub fn State.delete_exercise(edit self, tx: Tx, id: Str) {
  _ = @coordinated_by(tx.user_id, id)
  @erase(id)
}

fn State.erase(edit self, id: Str) {
  // A new table won't compile until it's listed here.
  State { exercises: _, truths: _, charts: _ } = self
  @exercises.remove(id)
  @truths.remove(id)
  _ = @charts.remove_range(:under(id))
}

// Deletes one exercise that a removed member coordinated, or leaves their boats in it without a
// skipper. The library calls it as that member, until it returns false because none is left.
pub fn State.remove_member_from_one(edit self, edit tx: Tx, _member_id: Str) -> Bool {
  [id] = @exercises.all_with_key(it => it.crew, tx.user_id).limit(1).keys() else return false
  var exercise = @exercises.get(id) else panic("an index lists only rows that exist")
  if exercise.coordinator.id == tx.user_id {
    @erase(id)
    return true
  }

  for edit theirs in exercise.boats {
    if theirs.has_skipper(tx.user_id) { theirs.hand_over(none) }
  }

  @exercises.put(id, exercise)
  true
}

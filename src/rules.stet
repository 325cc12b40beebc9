// The rules that guard every change to the stored data, whichever route made it. If one is broken,
// nothing is saved. A rule's `proved require` also proves that no route can break it.
part of state

const max_exercises = 100

pub State is saved_state.Stored {
  keeps_members = true

  // Each `proved require` has to be here. In a helper, it would be asked of any two states at all.
  fn rules(before: State, after: State, edit tx: Tx) {
    // A new table won't compile until it's listed here.
    State { exercises: _, truths: _, charts: _ } = after

    var kept = tx.keeps_rule(
      "only its coordinator starts or deletes an exercise",
      only_coordinator_starts_or_deletes(before, after, tx.user_id),
    )
    proved require kept

    kept = tx.keeps_rule(
      "a skipper changes only the orders and the helm of their own boats",
      skipper_changes_only_own_boats(before, after, tx.user_id),
    )
    proved require kept

    kept = tx.keeps_rule(
      "only its skipper sends a boat anywhere",
      only_skipper_sends_boat(before, after, tx.user_id),
    )
    proved require kept

    kept = tx.keeps_rule(
      "a boat's place and fuel change only as it sails in a round",
      boats_move_only_by_sailing(before, after),
    )
    proved require kept

    kept = tx.keeps_rule("the dinghy's drift never changes", drift_never_changes(before, after))
    proved require kept

    kept = tx.keeps_rule(
      "an exercise's briefing and dinghy come from one seed",
      briefing_and_dinghy_share_seed(before, after),
    )
    proved require kept

    kept =
      tx.keeps_rule("a new exercise has a new dinghy", new_exercise_has_new_dinghy(before, after))
    proved require kept

    kept = tx.keeps_rule(
      "a log only gains a round at a time, until the exercise is over",
      log_gains_one_round_at_a_time(before, after),
    )
    proved require kept

    kept = tx.keeps_rule("no report comes in after the find", no_report_after_find(before, after))
    proved require kept

    kept = tx.keeps_rule("an exercise that's over stays over", over_stays_over(before, after))
    proved require kept

    kept = tx.keeps_rule("a chart is never redrawn", charts_are_never_redrawn(before, after))
    proved require kept

    kept = tx.keeps_rule(
      "a change touches at most one exercise",
      change_touches_one_exercise(before, after),
    )
    proved require kept

    // No route checks this one, so it isn't proved. It refuses the request itself, with 409.
    tx.guard_rule(
      "a member coordinates at most 100 exercises",
      after.exercises.count_by(it => it.coordinator, tx.user_id) <= max_exercises,
      message: "You coordinate too many exercises. Delete one first.",
    )
  }
}

// Tests each exercise that's there both before and after the change.
inline fn all_edits(before: State, after: State, rule: fn(Exercise, Exercise) -> Bool) -> Bool {
  after.exercises.all_changes(before.exercises, (_, was, now) => match (was, now) {
    (some(earlier), some(later)) => rule(earlier, later)
    else => true
  })
}

fn only_coordinator_starts_or_deletes(before: State, after: State, member_id: Str) -> Bool {
  after.exercises.all_changes(before.exercises, (_, was, now) => {
    was?.coordinator == now?.coordinator
      or ((was is none or now is none) and (was else now)?.coordinator.id == member_id)
  })
}

fn skipper_changes_only_own_boats(before: State, after: State, member_id: Str) -> Bool {
  all_edits(before, after, (was, now) => {
    was.coordinator.id == member_id or is_skippers_change(member_id, was, now)
  })
}

fn is_skippers_change(member_id: Str, was: Exercise, now: Exercise) -> Bool {
  Exercise { ..now, boats: was.boats } == was
    and now.boats.size == was.boats.size
    and every i in 0..was.boats.size {
      now.boats[i] == was.boats[i]
        or (was.boats[i].has_skipper(member_id) and now.boats[i].differs_only_in_helm(was.boats[i]))
    }
}

fn only_skipper_sends_boat(before: State, after: State, member_id: Str) -> Bool {
  all_edits(before, after, (was, now) => has_new_orders_only_from(member_id, was, now))
}

fn has_new_orders_only_from(member_id: Str, was: Exercise, now: Exercise) -> Bool {
  every i in 0..now.boats.size {
    now.boats[i].plan is :hold
      or (i < was.boats.size
        and (now.boats[i].plan == was.boats[i].plan or was.boats[i].has_skipper(member_id)))
  }
}

fn boats_move_only_by_sailing(before: State, after: State) -> Bool {
  all_edits(before, after, (was, now) => moves_only_by_sailing(was, now))
}

fn moves_only_by_sailing(was: Exercise, now: Exercise) -> Bool {
  is_played = now.log.rounds.size != was.log.rounds.size
  now.boats.size >= was.boats.size and every i in 0..was.boats.size {
    (later, earlier) = (now.boats[i], was.boats[i])
    if is_played { later.has_sailed(earlier) } else { later.has_stayed(earlier) }
  }
}

// The truth comes and goes with its exercise, so it can't be swapped in two changes either.
fn drift_never_changes(before: State, after: State) -> Bool {
  after.truths.all_changes(before.truths, (id, was, now) => {
    was == now
      or (was is none and not before.exercises.has(id))
      or (now is none and not after.exercises.has(id))
  })
}

// Whether the seed was chosen or drawn. Only a new dinghy is judged, since the rules about the
// drift and the log then keep both as they are.
fn briefing_and_dinghy_share_seed(before: State, after: State) -> Bool {
  after.truths.all_changes(before.truths, (id, was, now) => match (was, now) {
    (none, some(real)) =>
      after.exercises.get(id) is some(started) and real.goes_with(started.log.briefing)
    else => true
  })
}

fn new_exercise_has_new_dinghy(before: State, after: State) -> Bool {
  after.exercises.all_changes(before.exercises, (id, was, now) => {
    was is not none or now is none or (after.truths.has(id) and not before.truths.has(id))
  })
}

fn log_gains_one_round_at_a_time(before: State, after: State) -> Bool {
  all_edits(before, after, (was, now) => {
    now.log == was.log or (was.status() is :searching and now.log.follows(was.log))
  })
}

// Only new rounds are judged. One that's already saved may have a later report, and keeps it.
fn no_report_after_find(before: State, after: State) -> Bool {
  after.exercises.all_changes(before.exercises, (_, was, now) => match now {
    some(later) => ends_at_find_from(was?.log.rounds.size else 0, later.log)
    none => true
  })
}

fn ends_at_find_from(first_new: Size, log: Logbook) -> Bool {
  every i in first_new..log.rounds.size {
    match (log.rounds[i].report, log.rounds[i].find) {
      (some(heard), some(find)) => heard.minute <= find.minute
      else => true
    }
  }
}

// Its crew may have seen the debrief.
fn over_stays_over(before: State, after: State) -> Bool {
  all_edits(before, after, (was, now) => {
    was.status() is :searching or now.status() is not :searching
  })
}

fn charts_are_never_redrawn(before: State, after: State) -> Bool {
  after.charts.all_changes(before.charts, ((id, _), was, now) => {
    was is none or was == now or (now is none and not after.exercises.has(id))
  })
}

// The store refuses a change that's too large, and nothing limits how many exercises a member is
// in. So work on several of them takes a change for each.
fn change_touches_one_exercise(before: State, after: State) -> Bool {
  after.exercises.all_changes(before.exercises, (id, _, _) => {
    after.exercises.all_changes(before.exercises, (other, _, _) => other == id)
  })
}

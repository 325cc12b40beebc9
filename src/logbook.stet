// Everything that the crew knows about the dinghy. The chart is drawn from this alone.
import ./briefing { Briefing }
import ./day
import ./drift
import ./report { Report }
import ./sea { Point, Position }
import ./sweep { Sweep }

pub data Find { boat: Int, minute: Int, at: Point }

// A boat at the end of a round.
pub data Fix { position: Position, fuel_ml: Int }

pub data Round {
  sweeps: List<Sweep>,
  report: Report? = none,
  find: Find? = none,
  boats: List<Fix> = [],
}

pub data Logbook { briefing: Briefing, rounds: List<Round> = [] }

// The exercise's time, at the end of the last round that was played.
pub fn Logbook.minute(self) -> Int { day.end_of_round(@rounds.size) }

pub fn Logbook.find(self) -> Find? { (try @rounds.last()).find }

pub fn Logbook.reports(self) -> List<Report> { @rounds.filter_map(round => round.report) }

// The minutes at which to mark the dinghy's course, up to the find or else the present.
pub fn Logbook.minutes_adrift(self) -> List<Int> {
  end = @find()?.minute else @minute()
  var minutes = List<Int>()
  for minute in @briefing.last_seen.earliest..end by drift.step_minutes { minutes.push(minute) }
  minutes + [end]
}

// What the crew knew at the end of this round.
pub fn Logbook.as_of(self, round: Int) -> Logbook {
  Logbook { briefing: @briefing, rounds: @rounds[..round] }
}

// Whether this is `earlier` with one more round.
pub fn Logbook.follows(self, earlier: Logbook) -> Bool {
  @briefing == earlier.briefing
    and @rounds.size == earlier.rounds.size + 1
    and @rounds[..earlier.rounds.size] == earlier.rounds
}

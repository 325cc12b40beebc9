// A passer-by's report of something that might be the dinghy.
import json { Json }
import random { Rng }
import ./day
import ./drift { Course, Drifter }
import ./sea { Point }
import ./sweep { Chance }

// How often each kind of witness has really seen the dinghy, and how well they know where they
// were.
pub table Witness | percent_right: Int | radius: Int {
  ferry           | 40                 | 3000
  yacht           | 50                 | 5000
  trawler         | 70                 | 4000
  aircraft        | 85                 | 6000
}

pub Witness is Json

pub data Report { witness: Witness, minute: Int, near: Point }

// A report, with what the crew isn't told about it.
pub data Sighting { report: Report, was_dinghy: Bool }

// Most rounds have none. A mistaken witness has seen other flotsam, which drifts as the dinghy
// might have, so a false report looks just as likely as a true one.
pub fn invent(edit rng: Rng, round: Int, real: Course, drifter: Drifter) -> Sighting? {
  if not rng.chance(0.3) { return none }
  witness = rng.choice(Witness.all) else panic("there are kinds of witness")
  minute = day.end_of_round(round - 1) + rng.below(day.round_minutes)
  was_dinghy = rng.below(100) < witness.percent_right
  seen = if was_dinghy { real.at(minute) } else { drifter.release(edit rng).at(minute) }
  near = sea.somewhere_within(edit rng, witness.radius, seen)
  Sighting { report: Report { witness, minute, near }, was_dinghy }
}

pub fn Report.fits(self, course: Course) -> Bool {
  course.at(@minute).is_within(@witness.radius, @near)
}

// How much weight a dinghy keeps if it doesn't fit this report, when one that fits keeps it all.
// Bayes' rule needs the chance that flotsam would have been there, which is `fitting / out_of`.
pub fn Report.doubt(self, fitting: Int, out_of: Int) -> Chance {
  require 0 <= fitting <= out_of, out_of > 0
  claim result > 0

  mistaken = (100 - @witness.percent_right) * fitting
  right = @witness.percent_right * out_of

  // One more than the rounded-down share, so that a report never rules a dinghy out.
  sweep.certain * mistaken / (mistaken + right) + 1
}

test "a report counts for more from a better witness, or from an unlikelier place" {
  yacht = Report { witness: :yacht, minute: 400, near: Point { x: 0, y: 0 } }
  expect yacht.doubt(25, 100) == 2001 and yacht.doubt(1, 100) == 100 and yacht.doubt(0, 100) == 1
  expect Report { ..yacht, witness: :aircraft }.doubt(25, 100) == 423
}

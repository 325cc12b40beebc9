// Everything that the crew knows about the dinghy. The chart is drawn from this alone.
import ./briefing { Briefing }
import ./day
import ./sea { Point }
import ./sweep { Sweep }

pub data Find { boat: Int, minute: Int, at: Point }

pub data Round { sweeps: List<Sweep>, find: Find? = none }

pub data Logbook { briefing: Briefing, rounds: List<Round> = [] }

// The exercise's time, at the end of the last round that was played.
pub fn Logbook.minute(self) -> Int { day.end_of_round(@rounds.size) }

pub fn Logbook.find(self) -> Find? { (try @rounds.last()).find }

// The exercise's own clock, which has nothing to do with real time. It counts minutes from
// midnight, and only moves when a round is closed.

pub const launch = 6 * 60
pub const round_minutes = 90
pub const round_count = 8
pub const dusk = launch + round_count * round_minutes

pub fn end_of_round(round: Int) -> Int { launch + round * round_minutes }

pub fn time_text(minute: Int) -> Text { "{(minute / 60).zero_pad(2)}:{(minute % 60).zero_pad(2)}" }

expect time_text(launch + 5) == "06:05" and time_text(dusk) == "18:00"

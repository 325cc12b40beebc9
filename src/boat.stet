// A lifeboat: where it is, who has the helm, and how much fuel it has.
import json { Json }
import server/store
import ./person { Name, Person }
import ./sea { Position }

// Speeds are in metres a minute. A boat cruises at 32 or 25 knots, and searches at 14 or 12.
pub table Class | tank_ml: Int | ml_per_metre: Int | cruising_speed: Int | search_speed: Int {
  inshore       | 240_000      | 2                 | 990                 | 430
  all_weather   | 1_200_000    | 6                 | 770                 | 370
}

pub Class is Json

pub type Boat {
  pub readonly name: Name,
  pub readonly class: Class,
  pub readonly skipper: Person?,
  pub readonly position: Position,
  pub readonly fuel_ml: Int,
}

pub Boat is store.Row

pub fn Boat.new(name: Name, class: Class, skipper: Person) -> Boat {
  Boat { name, class, skipper, position: sea.station, fuel_ml: class.tank_ml }
}

pub fn Boat.has_skipper(self, member_id: Str) -> Bool {
  @skipper is some(it) and it.id == member_id
}

pub fn Boat.hand_over(edit self, skipper: Person?) { @skipper = skipper }

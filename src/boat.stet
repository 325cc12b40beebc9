// A lifeboat: where it is, how much fuel it has, and what it will do in this round. Only this
// module can move one or give it a plan, so its claims hold for every boat.
import json { Json }
import server/store
import ./briefing { Visibility }
import ./day
import ./person { Name, Person }
import ./sea { Area, Position }
import ./sweep { Sweep }
import ./track { Track }

// Speeds are in metres a minute: a boat cruises at 32 or 25 knots, and searches at 14 or 12.
// `sight` is how far off its lookouts can spot a dinghy in good visibility.
pub table Class | tank_ml: Int | ml_per_metre: Int | cruising_speed: Int | search_speed: Int
    | sight: Int {
  inshore     | 240_000   | 2 | 990 | 430 | 800
  all_weather | 1_200_000 | 6 | 770 | 370 | 1200
}

pub Class is Json

pub type Litres = Decimal(3)

// Long enough for any track, and the legs to it and from it. Boat's claims are tested when a row is
// read, so they mustn't be able to overflow.
type Voyage = Int where 0 <= it <= 202 * sea.longest_distance

pub fn Class.fuel_for(self, metres: Voyage) -> Int { metres * @ml_per_metre }

pub fn Class.fuel_to_get_home(self, from: Position) -> Int { @fuel_for(from.distance(sea.station)) }

// The fuel to reach the track, follow it and get home from its end.
pub fn Class.fuel_to_search(self, from: Position, track: Track) -> Int {
  @fuel_for(from.distance(track.start()) + track.length() + track.end().distance(sea.station))
}

pub fn Class.minutes_to_cruise(self, from: Position, to: Position) -> Int {
  from.distance(to).ceil_div(@cruising_speed)
}

pub fn Class.minutes_to_search(self, from: Position, track: Track) -> Int {
  @minutes_to_cruise(from, track.start()) + track.length().ceil_div(@search_speed)
}

// A boat that holds its position burns nothing.
pub type Plan = hold | return_home | search(Track)

pub type Boat {
  pub readonly name: Name,
  pub readonly class: Class,
  pub readonly skipper: Person?,
  pub readonly position: Position,
  pub readonly fuel_ml: Int,
  pub readonly area: Area? = none,
  pub readonly plan: Plan = :hold,
}
  // It can get home from where it is, and from where its pattern will leave it.
  claim @class.fuel_for(@position.distance(sea.station)) <= @fuel_ml <= @class.tank_ml
  claim if @plan is :search(track) { @class.fuel_to_search(@position, track) <= @fuel_ml }

  // Its pattern is in its area, and fits in a round.
  claim if @plan is :search(track) { @area is some(area) and track.is_inside(area) }
  claim if @plan is :search(track) {
    @class.minutes_to_search(@position, track) <= day.round_minutes
  }

pub Boat is store.Row

pub fn Boat.new(name: Name, class: Class, skipper: Person?) -> Boat {
  Boat { name, class, skipper, position: sea.station, fuel_ml: class.tank_ml }
}

pub fn Boat.has_skipper(self, member_id: Str) -> Bool {
  claim result == (@skipper?.id == member_id)

  @skipper is some(it) and it.id == member_id
}

// Whether the two are the same apart from their skippers and plans.
pub fn Boat.differs_only_in_helm(self, other: Boat) -> Bool {
  (@name, @class, @position, @fuel_ml, @area)
    == (other.name, other.class, other.position, other.fuel_ml, other.area)
}

// An order doesn't outlast the skipper who gave it.
pub fn Boat.hand_over(edit self, skipper: Person?) {
  claim @skipper == skipper and @differs_only_in_helm(old self)

  if skipper != @skipper { @plan = :hold }
  @skipper = skipper
}

pub fn Boat.cancel_order(edit self) { @plan = :hold }

// A pattern that the new area doesn't contain is withdrawn.
pub fn Boat.assign(edit self, area: Area) {
  if @plan is :search(track) and not track.is_inside(area) { @plan = :hold }
  @area = area
}

// Why a pattern is refused. One that's `off_chart` has no track, so it never gets as far as a boat.
pub type Refusal =
  | off_chart
  | no_area
  | outside_area
  | short_of_fuel(needed_ml: Int, aboard_ml: Int)
  | too_long(minutes: Int)

fn Boat.refusal(self, track: Track) -> Refusal? {
  area = @area else return :no_area
  if not track.is_inside(area) { return :outside_area }
  needed_ml = @class.fuel_to_search(@position, track)
  if needed_ml > @fuel_ml { return :short_of_fuel(needed_ml, @fuel_ml) }
  minutes = @class.minutes_to_search(@position, track)
  if minutes > day.round_minutes { :too_long(minutes) } else { none }
}

// Replaces the boat's plan, unless the new one is refused.
pub fn Boat.order(edit self, plan: Plan) {
  claim if succeeds { self == Boat { ..old self, plan } } else { self == old self }

  // Nothing is refused without cause.
  claim succeeds == match plan {
    :hold | :return_home => true
    :search(track) => @area is some(area)
      and track.is_inside(area)
      and metres_to_search_and_return(@position, track) * @class.ml_per_metre <= @fuel_ml
      and @class.minutes_to_search(@position, track) <= day.round_minutes
  }

  if plan is :search(track) and @refusal(track) is some(refusal) { fail refusal }
  @plan = plan
}

spec fn metres_to_search_and_return(from: Position, track: Track) -> Int {
  stops = track.waypoints
  from.distance(stops[0])
    + range_list(1, stops.size).sum(i => stops[i - 1].distance(stops[i]))
    + stops[stops.size - 1].distance(sea.station)
}

pub fn Boat.sight(self, visibility: Visibility) -> Int {
  @class.sight * visibility.percent_of_sight / 100
}

// The sweep that its plan makes in a round that starts at `minute`. Nobody searches at cruising
// speed.
pub fn Boat.planned_sweep(self, number: Int, minute: Int, visibility: Visibility) -> Sweep? {
  :search(track) = @plan else return none
  began = minute + @class.minutes_to_cruise(@position, track.start())
  Sweep { boat: number, began, speed: @class.search_speed, sight: @sight(visibility), track }
}

// Carries out the plan. A boat that goes home is refuelled.
pub fn Boat.sail(edit self) {
  claim can_get_home(self) and @plan is :hold
  claim if old @plan is :hold { self == old self }
  claim @has_sailed(old self)

  match replace(edit @plan, :hold) {
    :hold => {}
    :return_home => {
      @position = sea.station
      @fuel_ml = @class.tank_ml
    }
    :search(track) => {
      @fuel_ml -= @class.fuel_for(@position.distance(track.start()) + track.length())
      @position = track.end()
    }
  }
}

// Whether it's where `earlier`'s plan ends, with the fuel that's then left. It's only for claims
// and rules, so `sail` mustn't call it.
pub fn Boat.has_sailed(self, earlier: Boat) -> Bool {
  @class == earlier.class and match earlier.plan {
    :hold => @has_stayed(earlier)
    :return_home => @position == sea.station and @fuel_ml == @class.tank_ml
    :search(track) => @position == track.end()
      and @fuel_ml
        == earlier.fuel_ml
          - (earlier.position.distance(track.start()) + track.length()) * @class.ml_per_metre
  }
}

pub fn Boat.has_stayed(self, earlier: Boat) -> Bool {
  @class == earlier.class and @position == earlier.position and @fuel_ml == earlier.fuel_ml
}

// Whether it's `earlier` after a round. This leaves none of its fields open.
pub spec fn Boat.is_round_after(self, earlier: Boat) -> Bool {
  @has_sailed(earlier)
    and (@name, @skipper, @area) == (earlier.name, earlier.skipper, earlier.area)
    and @plan is :hold
}

// Whether it's `earlier` with the same skipper, as it would be before its first area or order.
pub spec fn Boat.is_relaunch_of(self, earlier: Boat) -> Bool {
  (@name, @class, @skipper) == (earlier.name, earlier.class, earlier.skipper)
    and @position == sea.station
    and @fuel_ml == @class.tank_ml
    and @area is none
    and @plan is :hold
}

// This is plain geometry, and shares no arithmetic with the code that refuses patterns.
spec fn can_get_home(boat: Boat) -> Bool {
  range = boat.fuel_ml / boat.class.ml_per_metre
  range >= 0 and range * range >= sea.squared_gap(boat.position, sea.station)
}

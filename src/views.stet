// What the service sends. Replies have their own types, so that a field added to a stored row
// isn't sent by accident.
import json { Json }
import server/store
import ./boat { Boat, Class }
import ./briefing { Briefing, Hour, Knots, LastSeen, Visibility }
import ./chart { Chart }
import ./day { time_text }
import ./exercise { Exercise }
import ./sea { Point, Position }

pub data ExerciseView is Json {
  id: Text,
  title: Text,
  coordinator: Text,
  is_seed_chosen: Bool,
  boats: List<BoatView>,
  briefing: BriefingView,
}

pub fn exercise(id: Str, shown: Exercise) -> ExerciseView {
  ExerciseView {
    id,
    title: shown.title,
    coordinator: shown.coordinator.name,
    is_seed_chosen: shown.is_seed_chosen,
    boats: List.filled_by(shown.boats.size, i => boat(i + 1, shown.boats[i])),
    briefing: briefing_view(shown.log.briefing),
  }
}

data Summary { id: Text, title: Text, coordinator: Text }
pub data ExercisePage is Json { exercises: List<Summary>, next: Text? }

pub fn exercise_page(page: store.Page<(Text, Exercise)>) -> ExercisePage {
  exercises = page.items.map(((id, shown)) => {
    Summary { id, title: shown.title, coordinator: shown.coordinator.name }
  })

  ExercisePage { exercises, next: page.next }
}

data LastSeenView { near: Point, radius: Int, earliest: Text, latest: Text }
data HourView { time: Text, wind_from: Int, wind_knots: Knots, tide_toward: Int, tide_knots: Knots }
data BriefingView { last_seen: LastSeenView, visibility: Visibility, forecast: List<HourView> }

fn briefing_view(shown: Briefing) -> BriefingView {
  LastSeen { near, radius, earliest, latest } = shown.last_seen
  last_seen = LastSeenView {
    near,
    radius,
    earliest: time_text(earliest),
    latest: time_text(latest),
  }

  forecast = List.filled_by(shown.forecast.size, hour => {
    Hour { wind_from, wind_knots, tide_toward, tide_knots } = shown.forecast[hour]
    HourView { time: time_text(hour * 60), wind_from, wind_knots, tide_toward, tide_knots }
  })

  BriefingView { last_seen, visibility: shown.visibility, forecast }
}

type Litres = Decimal(3)

pub data BoatView is Json {
  number: Int,
  name: Text,
  class: Class,
  skipper: Text?,
  position: Position,
  fuel_litres: Litres,
}

pub fn boat(number: Int, shown: Boat) -> BoatView {
  BoatView {
    number,
    name: shown.name,
    class: shown.class,
    skipper: shown.skipper?.name,
    position: shown.position,
    fuel_litres: Litres.units(shown.fuel_ml),
  }
}

pub data RoundView is Json { round: Int, time: Text, chart: Chart }

pub fn round(number: Int, chances: Chart) -> RoundView {
  RoundView { round: number, time: time_text(day.end_of_round(number)), chart: chances }
}

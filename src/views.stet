// What the service sends. Replies have their own types, so that a field added to a stored row
// isn't sent by accident.
import format { Flat }
import json { Json }
import server/store
import ./boat { Boat, Class, Litres, Refusal }
import ./briefing { Briefing, Hour, Knots, LastSeen, Visibility }
import ./chart { Chart }
import ./day { time_text }
import ./exercise { Exercise, Status }
import ./grid { Cell, Percent }
import ./logbook { Find, Round }
import ./orders { Refused }
import ./outlook { Outlook }
import ./report { Report, Witness }
import ./sea { Area, Point, Position }
import ./truth { Debrief }

pub data ExerciseView is Json {
  id: Text,
  title: Text,
  coordinator: Text,
  is_seed_chosen: Bool,
  status: Status,
  open_round: Int?,
  time: Text,
  boats: List<BoatView>,
  briefing: BriefingView,
}

pub fn exercise(id: Str, shown: Exercise) -> ExerciseView {
  ExerciseView {
    id,
    title: shown.title,
    coordinator: shown.coordinator.name,
    is_seed_chosen: shown.is_seed_chosen,
    status: shown.status(),
    open_round: if shown.status() is :searching { shown.log.rounds.size + 1 } else { none },
    time: time_text(shown.log.minute()),
    boats: List.filled_by(shown.boats.size, i => boat(shown, i + 1)),
    briefing: briefing_view(shown.log.briefing),
  }
}

data Summary { id: Text, title: Text, coordinator: Text, status: Status }
pub data ExercisePage is Json { exercises: List<Summary>, next: Text? }

pub fn exercise_page(page: store.Page<(Text, Exercise)>) -> ExercisePage {
  exercises = page.items.map(((id, shown)) => {
    Summary { id, title: shown.title, coordinator: shown.coordinator.name, status: shown.status() }
  })

  ExercisePage { exercises, next: page.next }
}

data LastSeenView { near: Point, radius: Int, earliest: Text, latest: Text }
data HourView { time: Text, wind_from: Int, wind_knots: Knots, tide_toward: Int, tide_knots: Knots }
data BriefingView { last_seen: LastSeenView, visibility: Visibility, forecast: List<HourView> }

fn briefing_view(shown: Briefing) -> BriefingView {
  LastSeen { near, radius, earliest, latest } = shown.last_seen
  last_seen = LastSeenView {
    near,
    radius,
    earliest: time_text(earliest),
    latest: time_text(latest),
  }

  forecast = List.filled_by(shown.forecast.size, hour => {
    Hour { wind_from, wind_knots, tide_toward, tide_knots } = shown.forecast[hour]
    HourView { time: time_text(hour * 60), wind_from, wind_knots, tide_toward, tide_knots }
  })

  BriefingView { last_seen, visibility: shown.visibility, forecast }
}

// `litres` includes getting home afterward.
data SearchView { track: List<Position>, minutes: Int, litres: Litres }
type PlanView = hold | return_home | search(SearchView)
PlanView is Json { tag = :member("action") }

pub data BoatView is Json {
  number: Int,
  name: Text,
  class: Class,
  skipper: Text?,
  sight: Int,
  position: Position,
  fuel_litres: Litres,
  litres_to_get_home: Litres,
  area: Area?,
  order: PlanView,
}

pub fn boat(within: Exercise, number: Int) -> BoatView {
  shown = within.boats[number - 1]
  BoatView {
    number,
    name: shown.name,
    class: shown.class,
    skipper: shown.skipper?.name,
    sight: shown.sight(within.log.briefing.visibility),
    position: shown.position,
    fuel_litres: Litres.units(shown.fuel_ml),
    litres_to_get_home: Litres.units(shown.class.fuel_to_get_home(shown.position)),
    area: shown.area,
    order: plan_view(shown),
  }
}

fn plan_view(shown: Boat) -> PlanView {
  match shown.plan {
    :hold => :hold
    :return_home => :return_home
    :search(track) => :search(SearchView {
      track: track.waypoints,
      minutes: shown.class.minutes_to_search(shown.position, track),
      litres: Litres.units(shown.class.fuel_to_search(shown.position, track)),
    })
  }
}

pub data RefusalView is Json { error: Text, message: Text, legs_that_fit: Int? }

pub fn refusal(refused: Refused) -> RefusalView {
  (code, words) = explain(refused.reason)
  RefusalView {
    error: code,
    message: refused.boat.map(it => "Boat {it.number} ({it.name}): {words}") else words,
    legs_that_fit: refused.legs_that_fit,
  }
}

// A code for programs, and a sentence for people.
fn explain(reason: Refusal) -> (Text, Text) {
  match reason {
    :off_chart => ("off_chart", "The pattern leaves the chart.")
    :no_area => ("no_area", "The coordinator hasn't given this boat an area.")
    :outside_area => ("outside_area", "The pattern leaves this boat's area.")
    :short_of_fuel(needed_ml, aboard_ml) => (
      "short_of_fuel",
      "It takes {Litres.units(needed_ml)} litres to sail the pattern and get home, and the boat has {Litres.units(aboard_ml)}.",
    )
    :too_long(minutes) => (
      "too_long",
      "It takes {minutes} minutes to reach and sail the pattern, and a round has {day.round_minutes}.",
    )
  }
}

data ReportView { witness: Witness, percent_right: Int, time: Text, near: Point, radius: Int }

fn report_view(heard: Report) -> ReportView {
  Report { witness, minute, near } = heard
  ReportView {
    witness,
    percent_right: witness.percent_right,
    time: time_text(minute),
    near,
    radius: witness.radius,
  }
}

data FindView { boat: Int, time: Text, at: Point }

fn find_view(find: Find) -> FindView {
  FindView { boat: find.boat, time: time_text(find.minute), at: find.at }
}

// A boat at the end of a round, and the track that it swept, if any.
data FixView {
  number: Int,
  name: Text,
  position: Position,
  fuel_litres: Litres,
  swept: List<Position>?,
}

pub data RoundView is Json {
  round: Int,
  time: Text,
  report: ReportView?,
  found: FindView?,
  boats: List<FixView>,
  chart: Chart,
}

pub fn round(within: Exercise, number: Int, chances: Chart) -> RoundView {
  played = if number == 0 { Round { sweeps: [] } } else { within.log.rounds[number - 1] }
  boats = List.filled_by(played.boats.size, i => FixView {
    number: i + 1,
    name: within.boats[i].name,
    position: played.boats[i].position,
    fuel_litres: Litres.units(played.boats[i].fuel_ml),
    swept: played.sweeps.first_where(sailed => sailed.boat == i + 1)?.track.waypoints,
  })

  RoundView {
    round: number,
    time: time_text(day.end_of_round(number)),
    report: played.report.map(report_view),
    found: played.find.map(find_view),
    boats,
    chart: chances,
  }
}

data WorthView {
  boat: Flat<BoatView>,
  area_percent: Percent?,
  alone_percent: Percent,
  adds_percent: Percent,
}

pub data OutlookView is Json {
  round: Int,
  time: Text,
  cells: List<Cell>,
  off_chart_percent: Percent,
  plan_percent: Percent,
  boats: List<WorthView>,
}

pub fn outlook(planned: Exercise, ahead: Outlook) -> OutlookView {
  boats = List.filled_by(ahead.boats.size, i => WorthView {
    boat: Flat(boat(planned, i + 1)),
    area_percent: ahead.boats[i].area_percent,
    alone_percent: ahead.boats[i].alone_percent,
    adds_percent: ahead.boats[i].adds_percent,
  })

  OutlookView {
    round: ahead.round,
    time: time_text(ahead.minute),
    cells: ahead.cells,
    off_chart_percent: ahead.off_chart_percent,
    plan_percent: ahead.plan_percent,
    boats,
  }
}

data DriftView { time: Text, at: Point }
data SightingView { report: ReportView, was_dinghy: Bool }

pub data DebriefView is Json {
  status: Status,
  seed: Text,
  found: FindView?,
  reports: List<SightingView>,
  drift: List<DriftView>,
}

pub fn debrief(over: Exercise, revealed: Debrief) -> DebriefView {
  DebriefView {
    status: over.status(),
    seed: revealed.seed,
    found: over.log.find().map(find_view),
    reports: revealed.sightings.map(heard => SightingView {
      report: report_view(heard.report),
      was_dinghy: heard.was_dinghy,
    }),
    drift: over.log.minutes_adrift()
      .map(minute => DriftView { time: time_text(minute), at: revealed.course.at(minute) }),
  }
}

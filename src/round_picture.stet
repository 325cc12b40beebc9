// A round's picture: its chart and sweeps, with the weather and each boat's fuel beside them.
import markup
import ./chart { Chart }
import ./day { time_text }
import ./drift { Course }
import ./exercise { Exercise }
import ./logbook { Logbook }
import ./sheet

// `real` is the dinghy's course, once the crew may know it.
pub fn draw(shown: Exercise, round: Int, chances: Chart, real: Course?) -> Html {
  log = shown.log.as_of(round)
  layers = [
    sheet.heat(chances.cells),
    sheet.graticule(),
    last_sighting(log),
    sheet.reports(log),
    present_areas(shown, round),
    boats(log),
    outcome(log, real),
  ]

  sheet.draw(layers, [heading(shown, log, chances), fuel(shown, log)])
}

fn last_sighting(log: Logbook) -> Html {
  seen = log.briefing.last_seen
  sheet.ring(
    seen.near,
    seen.radius,
    "seen",
    "last seen {time_text(seen.earliest)}–{time_text(seen.latest)}",
  )
}

// Earlier rounds' areas aren't kept, so these go on the latest chart alone, while the search is on.
fn present_areas(shown: Exercise, round: Int) -> Html {
  if round != shown.log.rounds.size or shown.status() is not :searching { return "" }
  sheet.areas(shown.boats)
}

// The last round's sweeps, and where the boats ended it.
fn boats(log: Logbook) -> Html {
  round = log.rounds.last() else return ""
  Html.join([
    sheet.tracks(round.sweeps, "sweep"),
    sheet.markers(round.boats.map(fix => fix.position)),
  ])
}

fn outcome(log: Logbook, real: Course?) -> Html {
  course = real else return ""
  points = log.minutes_adrift().map(minute => course.at(minute))
  label = if log.find() is some(find) { "found {time_text(find.minute)}" } else { "the dinghy" }
  Html.join([
    sheet.line(points, "drift", "#111"),
    sheet.ring(points[points.size - 1], 400, "dinghy", label),
  ])
}

fn heading(shown: Exercise, log: Logbook, chances: Chart) -> Html {
  var facts: List<Text> = ["Visibility {log.briefing.visibility.name}"]
  if log.briefing.forecast.get(log.minute() / 60) is some(hour) {
    facts.push("Wind from {hour.wind_from.zero_pad(3)}° at {hour.wind_knots} kn")
    facts.push("Tide toward {hour.tide_toward.zero_pad(3)}° at {hour.tide_knots} kn")
  }

  if not log.rounds.is_empty() {
    facts.push("These sweeps had a {sheet.rounded(chances.swept_percent)} chance")
  }

  facts.push("Off the chart: {sheet.rounded(chances.off_chart_percent)}")

  stage = if log.rounds.is_empty() {
    "At the launch"
  } else {
    "After round {log.rounds.size} of {day.round_count}"
  }

  var panel: Html =
    "<text class='title' y='{sheet.title_y}'>{sheet.fitted_title(shown.title)}</text>"
  panel.add("<text y='{sheet.subtitle_y}'>{stage}, {time_text(log.minute())}</text>")
  for i, fact in facts { panel.add("<text y='{sheet.fact_y(i)}'>{fact}</text>") }
  panel.add(sheet.key(chances.cells))
  panel
}

// A gauge for each boat, with a mark at what it needs to get home.
fn fuel(shown: Exercise, log: Logbook) -> Html {
  var gauges: Html = ""
  for i, fix in (log.rounds.last() else return gauges).boats {
    (name, class, y) = (shown.boats[i].name, shown.boats[i].class, sheet.boat_y(i))
    home_ml = class.fuel_to_get_home(fix.position)
    label = sheet.fitted_name("{i + 1} {name}")
    gauges.add("""
      <text y="{y}">{label}</text><rect y="{y + 6}" width="{sheet.bar_width}" height="10" fill="#e3e7ea"/>
      <rect y="{y + 6}" width="{sheet.bar_width * fix.fuel_ml / class.tank_ml}" height="10" fill="{sheet.boat_colours[i]}"/>
      <rect x="{sheet.bar_width * home_ml / class.tank_ml}" y="{y + 3}" width="2" height="16" fill="#e2552f"/>
      <text class="small" y="{y + 32}">{litres(fix.fuel_ml)} litres, and {litres(home_ml)} to get home</text>
      """)
  }

  gauges
}

type RoundedLitres = Decimal(1)

// Both of a gauge's figures go through this, or a boat with just enough fuel could seem stranded.
fn litres(ml: Int) -> RoundedLitres {
  RoundedLitres.from_ratio(ml, 1000, :half_up) else panic("it's smaller than `ml`")
}

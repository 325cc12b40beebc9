// A round's chart as an SVG picture, with north at the top.
part outlook_picture

import markup
import unicode
import ./chart { Chart }
import ./day { time_text }
import ./drift { Course }
import ./exercise { Exercise }
import ./grid { Cell }
import ./logbook { Logbook, Round }
import ./outlook { Outlook }
import ./sea { Point, Position }
import ./sweep { Sweep }

const style: Html = embed "picture-style.html"

const pixels_per_km = 16
const side = sea.chart_size / 1000 * pixels_per_km

// The room beside the chart, in pixels.
const panel_width = 266

// From the faintest chance to the best.
const shades: List<Text> = [
  "#dcebf0", "#f6efc2", "#fbdc8e", "#fbb861", "#f58a43", "#e2552f", "#b3202c",
]

const boat_colours: List<Text> = [
  "#0b4fa8", "#13773a", "#7a2ea0", "#00838f", "#4a3b2a", "#c2188b", "#5c6b00", "#37474f",
]

// `real` is the dinghy's course, once the crew may know it.
pub fn draw(shown: Exercise, round: Int, chances: Chart, real: Course?) -> Html {
  log = shown.log.as_of(round)
  layers = [
    heat(chances.cells),
    graticule(),
    last_sighting(log),
    reports(log),
    areas(shown, round),
    boats(log),
    outcome(log, real),
  ]

  sheet(layers, [heading(shown, log, chances), fuel(shown, log)])
}

// The layers go on the sea, and the panel beside it.
fn sheet(layers: [Html], panel: [Html]) -> Html {
  """
    <svg xmlns="http://www.w3.org/2000/svg" viewBox="-64 -16 1130 820" width="1130" height="820">
    {style}<rect x="-64" y="-16" width="1130" height="820" fill="#fff"/>
    <rect x="-56" width="56" height="{side}" fill="#e9dfbd"/>
    <svg width="{side}" height="{side}"><rect width="{side}" height="{side}" fill="#eef6fa"/>{layers}</svg>
    {scales()}<g transform="translate(792 0)">{panel}</g></svg>
    """
}

fn pixels(metres: Int) -> Int { metres * pixels_per_km / 1000 }
fn across(at: Point) -> Int { pixels(at.x) }
fn down(at: Point) -> Int { side - pixels(at.y) }

fn line(points: [Point], class: Str, colour: Str) -> Html {
  corners = points.map(at => "{across(at)},{down(at)}").join(" ")
  "<polyline class='{class}' stroke='{colour}' points='{corners}'/>"
}

fn ring(centre: Point, radius: Int, class: Str, label: Str) -> Html {
  (x, y, r) = (across(centre), down(centre), pixels(radius))
  "<circle class='{class}' cx='{x}' cy='{y}' r='{r}'/><text class='tag' x='{x}' y='{y - r - 4}'>{label}</text>"
}

// Shades are relative to the best cell, so a chart that has spread out still shows where to go.
fn heat(cells: [Cell]) -> Html {
  best = (cells.first() else return "").percent
  Html.join(cells.map(cell => {
    corner = Point { x: cell.x - grid.cell_size / 2, y: cell.y + grid.cell_size / 2 }
    shade = shades[(cell.percent.units * shades.size - 1) / best.units]
    size = pixels(grid.cell_size)
    square: Html = "<rect x='{across(corner)}' y='{down(corner)}' width='{size}' height='{size}' fill='{shade}'/>"
    square
  }))
}

fn graticule() -> Html {
  var lines: Html = ""
  for at in 0..=side by 4 * pixels_per_km {
    lines.add("<path class='grid' d='M{at} 0V{side}M0 {at}H{side}'/>")
  }

  lines
}

fn scales() -> Html {
  y = down(sea.station.point())
  var marks: Html = "<path d='M0 {y}l-10 -8v16z' fill='#0b2545'/><text class='tag' x='-30' y='{y + 22}'>station</text>"
  for km in 0..=sea.chart_size / 1000 by 4 {
    at = km * pixels_per_km
    marks.add(
      "<text class='tag' x='{at}' y='{side + 16}'>{km}</text><text class='tag' x='-22' y='{side - at + 4}'>{km}</text>"
    )
  }

  marks.add("<text class='tag' x='{side / 2}' y='{side + 32}'>kilometres east of the shore</text>")
  marks
}

fn last_sighting(log: Logbook) -> Html {
  seen = log.briefing.last_seen
  ring(
    seen.near,
    seen.radius,
    "seen",
    "last seen {time_text(seen.earliest)}–{time_text(seen.latest)}",
  )
}

fn reports(log: Logbook) -> Html {
  Html.join(log.rounds.filter_map(round => round.report).map(heard => {
    ring(
      heard.near,
      heard.witness.radius,
      "report",
      "{heard.witness.name} {time_text(heard.minute)}",
    )
  }))
}

// Only today's areas are kept, so they go on the latest chart alone.
fn areas(shown: Exercise, round: Int) -> Html {
  var outlines: Html = ""
  if round != shown.log.rounds.size or shown.status() is not :searching { return outlines }
  for i, each_boat in shown.boats {
    sea.Area { west, south, east, north } = each_boat.area else continue
    corners = [(west, south), (east, south), (east, north), (west, north), (west, south)]
    outlines.add(line(corners.map(((x, y)) => Point { x, y }), "area", boat_colours[i]))
  }

  outlines
}

// The last round's sweeps, and where the boats ended it.
fn boats(log: Logbook) -> Html {
  round = log.rounds.last() else return ""
  Html.join([tracks(round.sweeps, "sweep"), markers(round.boats.map(fix => fix.position))])
}

fn tracks(sweeps: [Sweep], class: Str) -> Html {
  Html.join(sweeps.map(sailed => {
    line(sailed.track.waypoints.map(at => at.point()), class, boat_colours[sailed.boat - 1])
  }))
}

// Boats that are in one place, as they all are at the launch, are drawn side by side. They run
// toward the middle of the chart, so that none is pushed off it.
fn markers(places: [Position]) -> Html {
  Html.join(List.filled_by(places.size, i => {
    at = places[i]
    alongside = places[..i].count(other => other == at)
    inward = if at.x < sea.chart_size / 2 { 1 } else { -1 }
    marker(i + 1, inset(across(at.point())) + inward * 16 * alongside, inset(down(at.point())))
  }))
}

// The chart's edge would hide half of a marker, and its number.
fn inset(pixel: Int) -> Int { pixel.clamp(8, side - 8) }

fn marker(boat: Int, x: Int, y: Int) -> Html {
  "<circle cx='{x}' cy='{y}' r='8' fill='{boat_colours[boat - 1]}'/><text class='tag boat' x='{x}' y='{y + 4}'>{boat}</text>"
}

fn outcome(log: Logbook, real: Course?) -> Html {
  course = real else return ""
  points = log.minutes_adrift().map(minute => course.at(minute))
  label = if log.find() is some(find) { "found {time_text(find.minute)}" } else { "the dinghy" }
  Html.join([line(points, "drift", "#111"), ring(points[points.size - 1], 400, "dinghy", label)])
}

fn heading(shown: Exercise, log: Logbook, chances: Chart) -> Html {
  var facts: List<Text> = ["Visibility {log.briefing.visibility.name}"]
  if log.briefing.forecast.get(log.minute() / 60) is some(hour) {
    facts.push("Wind from {hour.wind_from.zero_pad(3)}° at {hour.wind_knots} kn")
    facts.push("Tide toward {hour.tide_toward.zero_pad(3)}° at {hour.tide_knots} kn")
  }

  if not log.rounds.is_empty() {
    facts.push("These sweeps had a {rounded(chances.swept_percent)} chance")
  }

  facts.push("Off the chart: {rounded(chances.off_chart_percent)}")

  stage = if log.rounds.is_empty() {
    "At the launch"
  } else {
    "After round {log.rounds.size} of {day.round_count}"
  }

  title = shortened(shown.title, font_size: 20, room: panel_width)
  var panel: Html = "<text class='title' y='20'>{title}</text><text y='44'>{stage}, {time_text(log.minute())}</text>"
  for i, fact in facts { panel.add("<text y='{80 + 20 * i}'>{fact}</text>") }
  panel.add(key(chances.cells))
  panel
}

fn key(cells: [Cell]) -> Html {
  best = cells.first() else return ""
  var marks: Html = "<text y='204'>Chance per square, up to {rounded(best.percent)}</text>"
  for i, shade in shades {
    marks.add("<rect x='{35 * i}' y='212' width='35' height='14' fill='{shade}'/>")
  }

  marks
}

fn rounded(percent: grid.Percent) -> Text { "{F64(percent).to_fixed(1)}%" }

type RoundedLitres = Decimal(1)

// Both of a gauge's figures go through this, or a boat with just enough fuel could seem stranded.
fn litres(ml: Int) -> RoundedLitres {
  RoundedLitres.from_ratio(ml, 1000, :half_up) else panic("it's smaller than `ml`")
}

// A gauge for each boat, with a mark at what it needs to get home.
fn fuel(shown: Exercise, log: Logbook) -> Html {
  var gauges: Html = ""
  for i, fix in (log.rounds.last() else return gauges).boats {
    (name, class, y) = (shown.boats[i].name, shown.boats[i].class, 270 + 60 * i)
    home_ml = class.fuel_for(fix.position.distance(sea.station))
    label = shortened("{i + 1} {name}", font_size: 14, room: panel_width)
    gauges.add("""
      <text y="{y}">{label}</text><rect y="{y + 6}" width="245" height="10" fill="#e3e7ea"/>
      <rect y="{y + 6}" width="{245 * fix.fuel_ml / class.tank_ml}" height="10" fill="{boat_colours[i]}"/>
      <rect x="{245 * home_ml / class.tank_ml}" y="{y + 3}" width="2" height="16" fill="#e2552f"/>
      <text class="small" y="{y + 32}">{litres(fix.fuel_ml)} litres, and {litres(home_ml)} to get home</text>
      """)
  }

  gauges
}

// Cuts a name to fit in `room` pixels, and marks the cut.
fn shortened(name: Str, font_size: Int, room: Int) -> Text {
  tenths = room * 10 / font_size
  letters = unicode.graphemes(name).list()
  if letters.sum(letter => tenths_wide(letter)) <= tenths { return name }

  var kept = "", width = tenths_wide("…")
  for letter in letters {
    width += tenths_wide(letter)
    if width > tenths { break }
    kept.add(letter)
  }

  "{kept}…"
}

// In tenths of the font's size. The viewer chooses the font, so this allows for a wide, bold one.
fn tenths_wide(letter: Str) -> Int {
  if letter.size > 1 { return 14 }
  match letter[0] {
    ' ' | '.' | ',' | 'i' | 'j' | 'l' | 'I' => 4
    'm' | 'w' | 'M' | 'W' | '@' | '%' => 11
    'a'..='z' | '0'..='9' => 7
    else => 9
  }
}

test "a name is only cut if it's too wide, and never inside a letter" {
  expect shortened("Margaret and John Mills", 14, 244) == "Margaret and John Mills"
  expect shortened("n".repeat(80), 14, 244) == "n".repeat(22) + "…"
  expect shortened("W".repeat(80), 14, 244) == "W".repeat(14) + "…"
  expect shortened("🇮🇪".repeat(40), 14, 244) == "🇮🇪".repeat(11) + "…"
}

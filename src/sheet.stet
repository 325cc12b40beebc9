// The SVG sheet that a round's picture and the outlook's share: a chart with north at the top, a
// panel beside it, and the marks that both draw.
import markup
import ./boat { Boat }
import ./day { time_text }
import ./grid { Cell }
import ./lettering { shortened }
import ./logbook { Logbook }
import ./sea { Point, Position }
import ./sweep { Sweep }

const style: Html = embed "sheet-style.html"

// The layout is in pixels, from the chart's top left corner.
const width = 1130
const height = 820
const left_margin = 64
const top_margin = 16
const right_margin = 8
const land_width = 56

const pixels_per_km = 16
const side = sea.chart_size / 1000 * pixels_per_km
const km_between_lines = 4

pub const marker_radius = 8
pub const marker_width = 2 * marker_radius

const panel_x = side + 24
const panel_width = width - left_margin - panel_x - right_margin

// The panel's lines, from the top down.
pub const title_y = 20
pub const subtitle_y = 44
pub fn fact_y(index: Int) -> Int { 80 + 20 * index }
const key_y = 204
pub fn boat_y(index: Int) -> Int { 270 + 60 * index }

// The key and the fuel gauges are this wide.
pub const bar_width = 245

// A number can't be interpolated into a style, so these are read from it as the program is built.
const title_font_size = pixels_in_style_after(`.title { font-size: `)
const text_font_size = pixels_in_style_after(`text { font: `)

fn pixels_in_style_after(words: Str) -> Int {
  rest = style.text().cut_text(words).1 else panic("the style sheet has these words")
  rest.cut_text("px").0.to_int() else panic("they're followed by a size")
}

// From the faintest chance to the best.
const shades: List<Text> = [
  "#dcebf0", "#f6efc2", "#fbdc8e", "#fbb861", "#f58a43", "#e2552f", "#b3202c",
]

pub const boat_colours: List<Text> = [
  "#0b4fa8", "#13773a", "#7a2ea0", "#00838f", "#4a3b2a", "#c2188b", "#5c6b00", "#37474f",
]

// The layers go on the sea, and the panel beside it.
pub fn draw(layers: [Html], panel: [Html]) -> Html {
  """
    <svg xmlns="http://www.w3.org/2000/svg" viewBox="{-left_margin} {-top_margin} {width} {height}" width="{width}" height="{height}">
    {style}<rect x="{-left_margin}" y="{-top_margin}" width="{width}" height="{height}" fill="#fff"/>
    <rect x="{-land_width}" width="{land_width}" height="{side}" fill="#e9dfbd"/>
    <svg width="{side}" height="{side}"><rect width="{side}" height="{side}" fill="#eef6fa"/>{layers}</svg>
    {scales()}<g transform="translate({panel_x} 0)">{panel}</g></svg>
    """
}

fn pixels(metres: Int) -> Int { metres * pixels_per_km / 1000 }
fn across(at: Point) -> Int { pixels(at.x) }
fn down(at: Point) -> Int { side - pixels(at.y) }

pub fn line(points: [Point], class: Str, colour: Str) -> Html {
  corners = points.map(at => "{across(at)},{down(at)}").join(" ")
  "<polyline class='{class}' stroke='{colour}' points='{corners}'/>"
}

pub fn ring(centre: Point, radius: Int, class: Str, label: Str) -> Html {
  (x, y, r) = (across(centre), down(centre), pixels(radius))
  "<circle class='{class}' cx='{x}' cy='{y}' r='{r}'/><text class='tag' x='{x}' y='{y - r - 4}'>{label}</text>"
}

// Shades are relative to the best cell, so a chart that has spread out still shows where to go.
pub fn heat(cells: [Cell]) -> Html {
  best = (cells.first() else return "").percent
  Html.join(cells.map(cell => {
    corner = Point { x: cell.x - grid.cell_size / 2, y: cell.y + grid.cell_size / 2 }
    shade = shades[(cell.percent.units * shades.size - 1) / best.units]
    size = pixels(grid.cell_size)
    square: Html = "<rect x='{across(corner)}' y='{down(corner)}' width='{size}' height='{size}' fill='{shade}'/>"
    square
  }))
}

pub fn graticule() -> Html {
  var lines: Html = ""
  for at in 0..=side by km_between_lines * pixels_per_km {
    lines.add("<path class='grid' d='M{at} 0V{side}M0 {at}H{side}'/>")
  }

  lines
}

fn scales() -> Html {
  y = down(sea.station.point())
  var marks: Html = "<path d='M0 {y}l-10 -8v16z' fill='#0b2545'/><text class='tag' x='-30' y='{y + 22}'>station</text>"
  for km in 0..=sea.chart_size / 1000 by km_between_lines {
    at = km * pixels_per_km
    marks.add(
      "<text class='tag' x='{at}' y='{side + 16}'>{km}</text><text class='tag' x='-22' y='{side - at + 4}'>{km}</text>"
    )
  }

  marks.add("<text class='tag' x='{side / 2}' y='{side + 32}'>kilometres east of the shore</text>")
  marks
}

pub fn reports(log: Logbook) -> Html {
  Html.join(log.reports().map(heard => {
    ring(
      heard.near,
      heard.witness.radius,
      "report",
      "{heard.witness.name} {time_text(heard.minute)}",
    )
  }))
}

pub fn areas(boats: [Boat]) -> Html {
  var outlines: Html = ""
  for i, each_boat in boats {
    sea.Area { west, south, east, north } = each_boat.area else continue
    corners = [(west, south), (east, south), (east, north), (west, north), (west, south)]
    outlines.add(line(corners.map(((x, y)) => Point { x, y }), "area", boat_colours[i]))
  }

  outlines
}

pub fn tracks(sweeps: [Sweep], class: Str) -> Html {
  Html.join(sweeps.map(sailed => {
    line(sailed.track.waypoints.map(at => at.point()), class, boat_colours[sailed.boat - 1])
  }))
}

// Boats that are in one place, as they all are at the launch, are drawn side by side. They run
// toward the middle of the chart, so that none is pushed off it.
pub fn markers(places: [Position]) -> Html {
  Html.join(List.filled_by(places.size, i => {
    at = places[i]
    alongside = places[..i].count(other => other == at)
    inward = if at.x < sea.chart_size / 2 { 1 } else { -1 }
    x = inset(across(at.point())) + inward * marker_width * alongside
    marker(i + 1, x, inset(down(at.point())))
  }))
}

// The chart's edge would hide half of a marker, and its number.
fn inset(pixel: Int) -> Int { pixel.clamp(marker_radius, side - marker_radius) }

pub fn marker(boat: Int, x: Int, y: Int) -> Html {
  "<circle cx='{x}' cy='{y}' r='{marker_radius}' fill='{boat_colours[boat - 1]}'/><text class='tag boat' x='{x}' y='{y + 4}'>{boat}</text>"
}

pub fn fitted_title(title: Str) -> Text { shortened(title, title_font_size, room: panel_width) }

pub fn fitted_name(name: Str, indent: Int = 0) -> Text {
  shortened(name, text_font_size, room: panel_width - indent)
}

pub fn key(cells: [Cell]) -> Html {
  best = cells.first() else return ""
  var marks: Html = "<text y='{key_y}'>Chance per square, up to {rounded(best.percent)}</text>"
  swatch = bar_width / shades.size
  for i, shade in shades {
    marks.add(
      "<rect x='{swatch * i}' y='{key_y + 8}' width='{swatch}' height='14' fill='{shade}'/>"
    )
  }

  marks
}

pub fn rounded(percent: grid.Percent) -> Text { "{F64(percent).to_fixed(1)}%" }

// The outlook's picture: its chart and the planned tracks, with what each order is worth beside
// them.
import markup
import ./day { time_text }
import ./exercise { Exercise }
import ./outlook { Outlook }
import ./sheet

const style: Html = embed "outlook-style.html"

pub fn draw(planned: Exercise, ahead: Outlook) -> Html {
  earlier = planned.log.rounds.flat_map(played => played.sweeps)
  layers = [
    style,
    sheet.heat(ahead.cells),
    sheet.graticule(),
    sheet.tracks(earlier, "earlier"),
    sheet.reports(planned.log),
    sheet.areas(planned.boats),
    sheet.tracks(planned.planned_sweeps(), "planned"),
    sheet.markers(planned.boats.map(waiting => waiting.position)),
  ]

  sheet.draw(layers, [heading(planned, ahead), figures(planned, ahead)])
}

fn heading(planned: Exercise, ahead: Outlook) -> Html {
  """
    <text class="title" y="{sheet.title_y}">{sheet.fitted_title(planned.title)}</text>
    <text y="{sheet.subtitle_y}">Outlook for {time_text(ahead.minute)}, round {ahead.round} of {day.round_count}</text>
    <text y="{sheet.fact_y(0)}">These orders have a {sheet.rounded(ahead.plan_percent)} chance</text>
    <text y="{sheet.fact_y(1)}">Off the chart: {sheet.rounded(ahead.off_chart_percent)}</text>
    <text class="small" y="{note_y(0)}">Dashed boxes are the boats' areas.</text>
    <text class="small" y="{note_y(1)}">Bold lines are their planned tracks.</text>
    <text class="small" y="{note_y(2)}">Faint lines are earlier sweeps.</text>{sheet.key(ahead.cells)}
    """
}

// The notes are in small print, and come a line below the two facts.
fn note_y(index: Int) -> Int { sheet.fact_y(3) + 16 * index }

fn figures(planned: Exercise, ahead: Outlook) -> Html {
  indent = sheet.marker_width + 6
  var rows: Html = ""
  for i, worth in ahead.boats {
    (shown, y) = (planned.boats[i], sheet.boat_y(i))
    area = worth.area_percent.map(share => "Its area has {sheet.rounded(share)}") else "No area"
    order = match shown.plan {
      :hold => "Holds"
      :return_home => "Returns home"
      :search(_) => "Searches: {sheet.rounded(worth.alone_percent)} alone, adds {sheet.rounded(worth.adds_percent)}"
    }

    rows.add("""
      {sheet.marker(i + 1, sheet.marker_radius, y - 5)}<text x="{indent}" y="{y}">{sheet.fitted_name(shown.name, indent)}</text>
      <text class="small" x="{indent}" y="{y + 17}">{area}</text>
      <text class="small" x="{indent}" y="{y + 32}">{order}</text>
      """)
  }

  rows
}

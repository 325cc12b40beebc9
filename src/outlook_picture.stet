// The outlook as a picture, on the same sheet as a round's chart.
part of picture

const outlook_style: Html = embed "outlook-style.html"

pub fn draw_outlook(planned: Exercise, ahead: Outlook) -> Html {
  earlier = planned.log.rounds.flat_map(played => played.sweeps)
  layers = [
    outlook_style,
    heat(ahead.cells),
    graticule(),
    tracks(earlier, "earlier"),
    reports(planned.log),
    areas(planned, planned.log.rounds.size),
    tracks(planned.planned_sweeps(), "planned"),
    markers(planned.boats.map(waiting => waiting.position)),
  ]

  sheet(layers, [outlook_heading(planned, ahead), figures(planned, ahead)])
}

fn outlook_heading(planned: Exercise, ahead: Outlook) -> Html {
  """
    <text class="title" y="20">{shortened(planned.title, font_size: 20, room: panel_width)}</text>
    <text y="44">Outlook for {time_text(ahead.minute)}, round {ahead.round} of {day.round_count}</text>
    <text y="80">These orders have a {rounded(ahead.plan_percent)} chance</text>
    <text y="100">Off the chart: {rounded(ahead.off_chart_percent)}</text>
    <text class="small" y="140">Dashed boxes are the boats' areas.</text>
    <text class="small" y="156">Bold lines are their planned tracks.</text>
    <text class="small" y="172">Faint lines are earlier sweeps.</text>{key(ahead.cells)}
    """
}

fn figures(planned: Exercise, ahead: Outlook) -> Html {
  indent = 22
  var rows: Html = ""
  for i, worth in ahead.boats {
    (shown, y) = (planned.boats[i], 270 + 60 * i)
    area = worth.area_percent.map(share => "Its area has {rounded(share)}") else "No area"
    order = match shown.plan {
      :hold => "Holds"
      :return_home => "Returns home"
      :search(_) =>
        "Searches: {rounded(worth.alone_percent)} alone, adds {rounded(worth.adds_percent)}"
    }

    rows.add("""
      {marker(i + 1, 8, y - 5)}<text x="{indent}" y="{y}">{shortened(shown.name, font_size: 14, room: panel_width - indent)}</text>
      <text class="small" x="{indent}" y="{y + 17}">{area}</text>
      <text class="small" x="{indent}" y="{y + 32}">{order}</text>
      """)
  }

  rows
}

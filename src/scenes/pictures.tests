// What a round's picture and the outlook's show.
import server/scenarios
import /src/main { with_server }
import ./helpers/crew {
  add_boat, assign, bring_in_tern, call_off, close, give_order, outlook, outlook_picture,
  round_picture, sign_up, start_exercise, with_crew,
}
import ./helpers/plans {
  go_home, hold, large_area, narrow_square, route_through, search, square_from, whole_chart,
  wide_square,
}
import ./helpers/svg { gauges_in, lines_in, markers_in, texts_in }

with scenarios

test "the picture escapes names, and shows the real drift only once the search is over" {
  with_crew((ann, bo, path) => {
    _ = add_boat(ann, path, "bo", name: "<b>Tern</b>", class: "all_weather")
    give_order(bo, path, 1, 1, search(1000, 3000))
    _ = close(ann, path, 1)
    during = bo.get("{path}/rounds/1/chart.svg")
    expect during.header("content-type").starts_with("image/svg+xml")
    expect during.body.contains("2 &lt;b&gt;Tern")
      and during.body.contains("234.0 litres, and 6.0 to get home")
    expect during.body.contains("16,384 48,384") and not during.body.contains("the dinghy")
    expect bo.get("{path}/rounds/2/chart.svg").status() == 404

    _ = call_off(ann, path)
    for round in 0..=1 { expect round_picture(bo, path, round).contains("the dinghy") }
  })
}

test "each round's gauge shows that a boat with little to spare can get home" {
  with_crew((ann, bo, path) => {
    for round in 1..=2 {
      give_order(bo, path, round, 1, narrow_square())
      _ = close(ann, path, round)
    }

    give_order(bo, path, 3, 1, square_from(25_000, 33_000, spacing: 800, legs: 10, heading: 180))
    _ = close(ann, path, 3)
    expect ann.get(path).contains(`"fuel_litres":47.318,"litres_to_get_home":47.090`)
    expect [1, 2, 3].flat_map(round => gauges_in(round_picture(ann, path, round))) == [
      "146.9 litres, and 52.1 to get home",
      "101.1 litres, and 52.1 to get home",
      "47.3 litres, and 47.1 to get home",
    ]
  })
}

const to_far_corner = route_through([(48_000, 48_000), (48_000, 41_666), (48_000, 48_000)])

test "a gauge rounds both its figures alike, with halves going up" {
  (order, figures, gauge) = each(
    (to_far_corner, ["107.332", "107.332"], "107.3 litres, and 107.3 to get home"),
    (search(0, 1025), ["237.950", "2.050"], "238.0 litres, and 2.1 to get home"),
    (hold, ["240.000", "0.000"], "240.0 litres, and 0.0 to get home"),
  )

  with_crew((ann, bo, path) => {
    give_order(bo, path, 1, 1, order)
    _ = close(ann, path, 1)
    expect ann.get(path)
      .contains("\"fuel_litres\":{figures[0]},\"litres_to_get_home\":{figures[1]}")
    expect gauges_in(round_picture(ann, path, 1)) == [gauge]
  })
}

test "a round's picture has the whole marker of a boat in the chart's corner" {
  with_crew((ann, bo, path) => {
    give_order(bo, path, 1, 1, to_far_corner)
    _ = close(ann, path, 1)
    give_order(bo, path, 2, 1, go_home)
    _ = close(ann, path, 2)
    expect markers_in(round_picture(ann, path, 1)) == [(760, 8)]
  })
}

test "a round's picture has boats at the station side by side" {
  with_server(() => {
    ann = sign_up("ann")
    path = start_exercise(ann)
    for _ in 1..=3 { _ = add_boat(ann, path, "ann") }
    _ = close(ann, path, 1)
    picture = round_picture(ann, path, 1)
    expect markers_in(picture) == [(8, 384), (24, 384), (40, 384)]
    expect gauges_in(picture) == List.filled(3, "240.0 litres, and 0.0 to get home")
  })
}

test "boats together on the eastern edge run west" {
  with_server(() => {
    ann = sign_up("ann")
    path = start_exercise(ann)
    for boat in 1..=2 {
      _ = add_boat(ann, path, "ann", name: "Tern", class: "all_weather")
      assign(ann, path, boat, whole_chart)
      give_order(ann, path, 1, boat, search(47_000, 48_000))
    }

    _ = close(ann, path, 1)
    expect markers_in(round_picture(ann, path, 1)) == [(760, 384), (744, 384)]
  })
}

test "a round's picture cuts a long title and a long boat name, and the exercise keeps them" {
  title = "Tuesday night training, the second watch, January"
  name = "Margaret and John Mills of Little Haven, the relief lifeboat"
  with_server(() => {
    ann = sign_up("ann")
    path = start_exercise(ann, title: title)
    _ = add_boat(ann, path, "ann")
    _ = add_boat(ann, path, "ann", name)
    _ = close(ann, path, 1)
    for round in 0..=1 {
      expect texts_in(round_picture(ann, path, round), "class='title'") == ["Tuesday night trai…"]
    }

    expect texts_in(round_picture(ann, path, 1), `y="`)
      == ["1 Puffin", "2 Margaret and John Mills o…"]
    shown = ann.get(path)
    expect shown.text_at("title") == title and shown.text_at("boats.1.name") == name
  })
}

test "of the rounds' pictures, only the latest has the areas, and none once the search is over" {
  outline = "288,352 512,352 512,128 288,128 288,352"
  with_crew((ann, bo, path) => {
    assign(ann, path, 1, large_area)
    expect lines_in(round_picture(bo, path, 0), "area") == [outline]

    _ = close(ann, path, 1)
    expect lines_in(round_picture(bo, path, 1), "area") == [outline]
    expect lines_in(round_picture(bo, path, 0), "area").is_empty()

    for round in 2..=8 { _ = close(ann, path, round) }
    for round in 0..=8 {
      expect lines_in(round_picture(bo, path, round), "area").is_empty()
    }
  })
}

test "a round's picture gives its time and its chances, and the weather until dusk" {
  with_crew((ann, bo, path) => {
    assign(ann, path, 1, large_area)
    launched = round_picture(bo, path, 0)
    expect texts_in(launched, "class='tag'").has("last seen 01:10–02:30")
    expect texts_in(launched, "class='title'") == ["Tuesday"]
    expect texts_in(launched, "y='") == [
      "At the launch, 06:00",
      "Visibility poor",
      "Wind from 118° at 15.0 kn",
      "Tide toward 045° at 0.5 kn",
      "Off the chart: 0.0%",
      "Chance per square, up to 0.8%",
    ]

    give_order(bo, path, 1, 1, narrow_square())
    for round in 1..=8 { _ = close(ann, path, round) }
    first = texts_in(round_picture(bo, path, 1), "y='")
    expect first.has("After round 1 of 8, 07:30") and first.has("Wind from 106° at 13.0 kn")
    expect first.has("These sweeps had a 3.0% chance")

    last = texts_in(round_picture(bo, path, 8), "y='")
    expect last.has("After round 8 of 8, 18:00")
    expect not last.any(line => line.starts_with("Wind") or line.starts_with("Tide"))
  })
}

test "the outlook's picture has the plan, the reports and every earlier sweep" {
  with_crew((ann, bo, path) => {
    cy = bring_in_tern(ann, path)
    for round in 1..=2 { _ = close(ann, path, round) }
    give_order(bo, path, 3, 1, narrow_square())
    give_order(cy, path, 3, 2, wide_square())
    picture = outlook_picture(bo, path, 3)
    for words in [
      "Outlook for 09:45, round 3 of 8",
      "These orders have a 10.9% chance",
      "Searches: 3.4% alone, adds 1.7%",
      "Searches: 9.2% alone, adds 7.5%",
      "<circle class='report'",
      "trawler 08:39",
    ] {
      expect picture.contains(words)
    }

    planned = lines_in(picture, "planned")
    expect planned.size == 2 and lines_in(picture, "area").size == 2
    expect planned[0].starts_with("400,240 400,228 ") and planned[1].starts_with("384,256 384,240 ")
    expect lines_in(picture, "earlier").is_empty()
    for minute in [0, 90] {
      expect outlook_picture(bo, path, 3, "?minute={minute}").count("width='16' height='16'")
        == outlook(bo, path, 3, "?minute={minute}").int_at("cells.size")
    }

    expect bo.get("{path}/rounds/3/outlook.svg?minute=91").status() == 400

    for round in 4..=5 {
      _ = close(ann, path, round - 1)
      later = outlook_picture(bo, path, round)
      expect lines_in(later, "earlier") == planned and lines_in(later, "planned").is_empty()
    }
  })
}

test "the outlook's picture shows every boat, with its name escaped and shortened" {
  with_crew((ann, bo, path) => {
    cy = bring_in_tern(ann, path)
    _ = add_boat(ann, path, "bo", name: "<b>" + "n".repeat(77))
    assign(ann, path, 1, `{"west":18500,"south":26500,"east":24500,"north":39500}`)
    give_order(cy, path, 1, 2, go_home)
    picture = outlook_picture(bo, path, 1, "?minute=0")
    for words in ["Its area has 36.5%", "Holds", "Returns home", "No area", "&lt;b&gt;nnn", "n…<"] {
      expect picture.contains(words)
    }

    for x in [8, 24, 40] { expect picture.contains("<circle cx='{x}' cy='384'") }
  })
}

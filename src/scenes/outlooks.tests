// Looking ahead into the open round.
import codec
import json
import sha256
import server/scenarios
import /src/grid { Cell, Percent }
import ./helpers/answers { alone_and_added, percent_at }
import ./helpers/crew { add_boat, assign, bring_in_tern, close, give_order, outlook, with_crew }
import ./helpers/plans { narrow_square, wide_square }

with scenarios

test "an outlook starts from the latest chart, and adds up each boat's area" {
  with_crew((ann, bo, path) => {
    _ = bring_in_tern(ann, path)
    assign(ann, path, 1, `{"west":18500,"south":26500,"east":24500,"north":39500}`)
    assign(ann, path, 2, `{"west":24500,"south":26500,"east":31500,"north":39500}`)
    _ = add_boat(ann, path, "bo")
    (ahead, launched) = (outlook(bo, path, 1, "?minute=0"), bo.get("{path}/rounds/0"))
    expect ahead.int_at("round") == 1 and ahead.text_at("time") == "06:00"
    for field in ["cells", "off_chart_percent"] {
      expect ahead.json_at(field) == launched.json_at("chart.{field}")
    }

    expect percent_at(ahead, "plan_percent") == 0
    figures = [`"area_percent":36.508,`, `"area_percent":44.338,`, ""]
    for i, area in figures {
      shown = bo.get(path).json_at("boats.{i}")
      expect ahead.json_at("boats.{i}")
        == "{shown[..shown.size - 1]},{area}" + `"alone_percent":0.000,"adds_percent":0.000}`
    }

    for minute in ["91", "-1", "4.5", "noon", ""] {
      expect outlook(bo, path, 1, "?minute={minute}").status() == 400
    }
  })
}

test "an outlook follows the drift through the round, and adds up to 100%" {
  (query, time, least, most) = each(
    ("?minute=0", "06:00", Percent.units(7404), Percent.units(7404)),
    ("", "06:45", Percent(19), Percent(25)),
    ("?minute=90", "07:30", Percent(33), Percent(39)),
  )

  with_crew(seed: "n54", (ann, bo, path) => {
    _ = bring_in_tern(ann, path)
    assign(ann, path, 1, `{"west":0,"south":30000,"east":48000,"north":48000}`)
    ahead = outlook(bo, path, 1, query)
    expect ahead.text_at("time") == time
    expect least <= percent_at(ahead, "boats.0.area_percent") <= most
    cells = json.decode<List<Cell>>(ahead.json_at("cells"))
    expect cells.sum(cell => cell.percent) + percent_at(ahead, "off_chart_percent") == 100
  })
}

test "an outlook says what the orders are worth, together and boat by boat" {
  with_crew((ann, bo, path) => {
    cy = bring_in_tern(ann, path)
    _ = close(ann, path, 1)
    expect close(ann, path, 2).text_at("report.witness") == "trawler"
    idle = outlook(bo, path, 3)
    give_order(bo, path, 3, 1, narrow_square())
    give_order(cy, path, 3, 2, wide_square())
    expect outlook(bo, path, 3).json_at("cells") == idle.json_at("cells")

    for minute in [0, 1, 45, 90] {
      ahead = outlook(bo, path, 3, "?minute={minute}")
      expect percent_at(ahead, "plan_percent") == 10.933
      expect alone_and_added(ahead, 1) == (3.431, 1.719)
      expect alone_and_added(ahead, 2) == (9.214, 7.502)
    }

    expect percent_at(close(ann, path, 3), "chart.swept_percent") == 10.933
  })
}

test "an outlook's end is the next chart, if that round has no sweep or report" {
  with_crew((ann, bo, path) => {
    cy = bring_in_tern(ann, path)
    give_order(cy, path, 1, 2, wide_square())
    for round in 1..=2 { _ = close(ann, path, round) }
    expect outlook(bo, path, 3, "?minute=90").json_at("cells")
      == close(ann, path, 3).json_at("chart.cells")
  })
}

test "a round with a report records the chance that was promised" {
  with_crew((ann, bo, path) => {
    cy = bring_in_tern(ann, path)
    _ = close(ann, path, 1)
    give_order(bo, path, 2, 1, narrow_square())
    give_order(cy, path, 2, 2, wide_square())
    promised = percent_at(outlook(bo, path, 2), "plan_percent")
    closed = close(ann, path, 2)
    expect closed.text_at("report.time") == "08:39"
    expect 7 < promised < 9 and percent_at(closed, "chart.swept_percent") == promised

    // These are the squares that it had before there were outlooks.
    expect codec.hex(sha256.sha256(closed.json_at("chart.cells")))
      == "18f4d269326aa8d27beb8a819d08e8e72faa1e62f139aafe6f52d8d1c00b18a9"
  })
}

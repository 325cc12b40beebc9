import json
import ./boat { Boat, Class, Litres }
import ./briefing
import ./logbook { Fix, Round }
import ./person { Name, Person }
import ./scenes/helpers/svg { gauges_in }
import ./sea { Point, Position }

pub const no_chances = Chart {
  cells: [],
  off_chart_percent: 100,
  swept_percent: 0,
  drift_ahead: Point { x: 0, y: 0 },
}

pub fn after_first_round(title: Name, boats: List<Boat>, fixes: List<Fix>) -> Exercise {
  played = Round { sweeps: [], boats: fixes }
  Exercise {
    title,
    coordinator: Person { id: "ann", name: "ann" },
    is_seed_chosen: true,
    log: Logbook { briefing: briefing.invent("gull"), rounds: [played] },
    boats,
  }
}

// The litres aboard and the litres to get home, as a lone boat's gauge gives them.
fn gauge_figures(class: Class, fix: Fix) -> (Text, Text) {
  shown = after_first_round("Tuesday", [Boat("Puffin", class, none)], [fix])
  [gauge] = gauges_in(draw(shown, 1, no_chances, none).xml()) else panic("there's one boat")
  words = gauge.words().list()
  (copy words[0], copy words[3])
}

test "a gauge never shows too little fuel to get home, however little is spare" (
  class: Class,
  position: Position,
  spare_ml: u8,
) {
  fuel_ml = class.fuel_for(position.distance(sea.station)) + spare_ml
  (aboard, needed) = gauge_figures(class, Fix { position, fuel_ml })
  expect json.decode<Litres>(aboard) >= json.decode<Litres>(needed)
}

test "a gauge's figures are the nearest tenths of a litre, with halves going up" (
  class: Class,
  position: Position,
  spare_ml: u32,
) {
  home_ml = class.fuel_for(position.distance(sea.station))
  fuel_ml = home_ml + spare_ml % (class.tank_ml - home_ml + 1)
  (aboard, needed) = gauge_figures(class, Fix { position, fuel_ml })
  for (figure, exact_ml) in [(aboard, fuel_ml), (needed, home_ml)] {
    expect -50 < json.decode<Litres>(figure).units - exact_ml <= 50
    expect figure.cut('.').1?.size == 1
  }
}

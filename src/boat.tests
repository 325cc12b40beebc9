const whole_chart = Area { west: 0, south: 0, east: 48_000, north: 48_000 }

fn person(name: Str) -> Person { Person { id: name, name } }

// An inshore boat that's 10 km east of the station. It burns 2 litres a kilometre.
fn at_sea(fuel_ml: Int) -> Boat {
  launched = Boat("Puffin", :inshore, person("bo"))
  Boat { ..launched, position: Position { x: 10_000, y: 24_000 }, fuel_ml, area: whole_chart }
}

// A search along the station's latitude.
fn search(from_x: sea.Coordinate, to_x: sea.Coordinate) -> Plan {
  :search(Track { waypoints: [Position { x: from_x, y: 24_000 }, Position { x: to_x, y: 24_000 }] })
}

test "a pattern needs the fuel to reach it, follow it and get home, to the millilitre" {
  var enough = at_sea(60_000), short = at_sea(59_999)  // It's 2 + 8 + 20 km.
  enough.order(search(12_000, 20_000))
  expect enough.plan == search(12_000, 20_000)
  expect short.order(search(12_000, 20_000)) fails :short_of_fuel(60_000, 59_999)
}

test "a refused pattern leaves the earlier order standing" {
  var boat = at_sea(20_000)
  boat.order(:return_home)
  expect boat.order(search(10_000, 10_001)) fails :short_of_fuel(_, _)
  expect boat.plan == :return_home
}

test "a pattern has to be finished within the round" {
  var boat = at_sea(240_000)
  boat.order(search(9010, 47_280))  // One minute to get there, and 89 to search.
  expect boat.order(search(9010, 47_281)) fails :too_long(91)
  expect boat.order(search(9009, 47_279)) fails :too_long(91)
}

test "a pattern has to be inside the boat's area" {
  var boat = Boat("Puffin", :inshore, person("bo"))
  expect boat.order(search(1000, 2000)) fails :no_area
  boat.assign(Area { west: 1000, south: 24_000, east: 2000, north: 25_000 })
  boat.order(search(1000, 2000))
  expect boat.order(search(999, 2000)) fails :outside_area
  expect boat.order(search(1000, 2001)) fails :outside_area
}

test "a new area withdraws a pattern only if that's now outside it" {
  var boat = at_sea(240_000)
  boat.order(search(12_000, 20_000))
  boat.assign(Area { ..whole_chart, east: 20_000 })
  expect boat.plan is :search(_)
  boat.assign(Area { ..whole_chart, east: 19_999 })
  expect boat.plan is :hold
}

test "a new skipper doesn't inherit an order" {
  var boat = at_sea(240_000)
  boat.order(:return_home)
  boat.hand_over(person("bo"))
  expect boat.plan is :return_home
  boat.hand_over(person("cy"))
  expect boat.plan is :hold
}

test "a boat burns fuel to the end of its track, and is refuelled at home" {
  var boat = at_sea(60_000)
  boat.order(search(12_000, 20_000))
  sailed = boat.planned_sweep(3, 360, :poor) else panic("it's searching")
  expect sailed.boat == 3 and sailed.began == 363 and sailed.sight == 480

  boat.sail()
  expect boat.position.x == 20_000 and boat.fuel_ml == 40_000
  boat.sail()
  expect boat.position.x == 20_000 and boat.fuel_ml == 40_000

  boat.order(:return_home)
  expect boat.planned_sweep(3, 540, :poor) is none
  boat.sail()
  expect boat.position == sea.station and boat.fuel_ml == 240_000
}

test "any boat can get home within a round from the chart's far corners" {
  corner = Position { x: 48_000, y: each(0, 48_000) }
  expect each(Class.all).minutes_to_cruise(corner, sea.station) <= day.round_minutes
}

// Trying areas and orders without giving them.
import server/scenarios
import ./helpers/answers { alone_and_added, is_conflict, percent_at, refusal }
import ./helpers/crew {
  add_boat, assign, bring_in_tern, close, give_order, look_ahead, outlook, send_order, sign_up,
  trial, with_crew,
}
import ./helpers/plans {
  change, go_home, narrow_square, search, small_area, square_that_finds_n54, wide_square,
}

with scenarios

test "a skipper tries another's boat, and the order then does just what the trial said" {
  with_crew((ann, bo, path) => {
    cy = bring_in_tern(ann, path)
    give_order(bo, path, 1, 1, narrow_square())
    before = outlook(bo, path, 1)
    expect percent_at(before, "plan_percent") == 3.037

    tried = trial(bo, path, 1, [change(2, order: wide_square())])
    expect percent_at(tried, "plan_percent") == 8.593
    expect alone_and_added(tried, 1) == (3.037, 1.905)
    expect alone_and_added(tried, 2) == (6.688, 5.556)
    expect tried.int_at("boats.1.order.minutes") == 88
    expect tried.json_at("boats.1.order.litres") == "408.618"

    expect cy.get(path).text_at("boats.1.order.action") == "hold"
    expect outlook(bo, path, 1).body == before.body and trial(bo, path, 1, []).body == before.body

    give_order(cy, path, 1, 2, wide_square())
    expect outlook(bo, path, 1).body == tried.body
    expect percent_at(close(ann, path, 1), "chart.swept_percent") == 8.593
  })
}

test "a trial of several areas and orders is the outlook once they're all given" {
  west = `{"west":0,"south":0,"east":20000,"north":48000}`
  query = "?minute={each(0, 90)}"
  with_crew((ann, bo, path) => {
    cy = bring_in_tern(ann, path)
    for round in 1..=2 { _ = close(ann, path, round) }
    for _ in 3..=4 { _ = add_boat(ann, path, "cy") }
    give_order(bo, path, 3, 1, narrow_square())
    give_order(cy, path, 3, 2, wide_square())
    changes = [
      change(4, small_area, narrow_square(legs: 4)),
      change(1, area: west),
      change(3, order: go_home),
    ]
    tried = trial(bo, path, 3, changes, query)

    assign(ann, path, 4, small_area)
    assign(ann, path, 1, west)
    give_order(cy, path, 3, 4, narrow_square(legs: 4))
    give_order(cy, path, 3, 3, go_home)
    expect outlook(bo, path, 3, query).body == tried.body
    expect [1, 3].all(boat => alone_and_added(tried, boat) == (0, 0))
  })
}

test "a trial's area withdraws or refuses a pattern, as a real one would" {
  with_crew((ann, bo, path) => {
    _ = bring_in_tern(ann, path)
    give_order(bo, path, 1, 1, narrow_square())
    before = bo.get(path)
    tried = trial(bo, path, 1, [change(1, area: small_area)])
    expect tried.text_at("boats.0.order.action") == "hold"
      and percent_at(tried, "plan_percent") == 0

    corner = `{"west":0,"south":0,"east":10000,"north":10000}`
    expect refusal(trial(bo, path, 1, [change(1, small_area, narrow_square())]))
      == ("outside_area", 4)
    expect refusal(trial(bo, path, 1, [change(1, corner, narrow_square())])) == ("outside_area", 0)
    expect bo.get(path).body == before.body
  })
}

test "a trial names the first boat that's refused, and checks its list" {
  with_crew((ann, bo, path) => {
    cy = bring_in_tern(ann, path)
    (thirsty, slow) =
      (change(1, order: narrow_square(legs: 20)), change(2, order: wide_square(legs: 12)))
    reason = send_order(cy, path, 1, 2, wide_square(legs: 12)).text_at("message")
    expect trial(bo, path, 1, [slow, thirsty]).text_at("message") == "Boat 2 (Tern): {reason}"
    expect trial(bo, path, 1, [thirsty, slow]).text_at("message").starts_with("Boat 1 (Puffin): ")

    route = trial(bo, path, 1, [change(2, order: search(0, 48_000))])
    expect route.text_at("error") == "too_long" and not route.contains("legs_that_fit")
    expect route.text_at("message").starts_with("Boat 2 (Tern): ")

    for unknown in [-1, 0, 3] {
      expect trial(bo, path, 1, [slow, change(unknown)]).status() == 404
    }

    expect trial(bo, path, 1, [slow, change(1), change(2)]).status() == 400
    expect trial(bo, path, 1, [change(1, area: `{"west":9,"south":0,"east":9,"north":9}`)]).status()
      == 400
    expect trial(bo, path, 1, [], "?minute=91").status() == 400
  })
}

test "a boat without a skipper can be tried" {
  with_crew((ann, bo, path) => {
    cy = bring_in_tern(ann, path)
    expect cy.delete("{path}/boats/2/skipper").status() == 204
    expect percent_at(trial(bo, path, 1, [change(2, order: wide_square())]), "plan_percent")
      == 6.688
  })
}

test "a trial doesn't find the dinghy, and only the crew looks ahead into the open round" {
  with_crew(seed: "n54", (ann, bo, path) => {
    _ = bring_in_tern(ann, path)
    outsider = sign_up("di")
    tried = trial(bo, path, 1, [change(1, order: square_that_finds_n54)])
    expect percent_at(tried, "plan_percent") == 2.461
    expect bo.get(path).text_at("status") == "searching"
    for round in 0..=2 {
      for reply in look_ahead(ann, path, round) {
        expect if round == 1 { reply.status() == 200 } else { is_conflict(reply, "wrong_round") }
      }

      for query in ["", "?minute=91"] {
        expect look_ahead(outsider, path, round, query).all(reply => reply.status() == 404)
      }
    }

    give_order(bo, path, 1, 1, square_that_finds_n54)
    closed = close(ann, path, 1)
    expect closed.text_at("found.time") == "06:29"
    expect percent_at(closed, "chart.swept_percent") == 2.461
    for round in 0..=2 {
      expect look_ahead(bo, path, round).all(reply => is_conflict(reply, "over"))
      expect look_ahead(outsider, path, round).all(reply => reply.status() == 404)
    }
  })
}

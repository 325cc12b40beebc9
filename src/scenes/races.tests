// Requests that are sent at the same time.
import tasks
import server/scenarios { becomes_true }
import ./helpers/answers { is_conflict }
import ./helpers/crew {
  bring_in_tern, call_off, close, listed_paths, path_of, rerun, send_order, trial, with_crew,
}
import ./helpers/plans { change, narrow_square, search, wide_square }

with scenarios

test "when two closes and an order race, the round is played once, with the order only if it was taken" {
  with_crew((ann, bo, path) => {
    statuses = simulate(only: [], () => tasks.map_index(3, i => {
      if i == 0 {
        send_order(bo, path, 1, 1, search(1000, 3000)).status()
      } else {
        close(ann, path, 1).status()
      }
    }))

    expect statuses[1..].sorted() == [200, 409]

    after = ann.get(path)
    expect after.int_at("open_round") == 2 and after.text_at("boats.0.order.action") == "hold"
    expect after.json_at("boats.0.fuel_litres")
      == if statuses[0] == 200 { "234.000" } else { "240.000" }
  })
}

test "a trial that races an order and a close sees the round before or after each" {
  with_crew((ann, bo, path) => {
    _ = bring_in_tern(ann, path)
    replies = simulate(only: [], () => tasks.map_index(3, i => match i {
      0 => trial(bo, path, 1, [change(2, order: wide_square())])
      1 => send_order(bo, path, 1, 1, narrow_square())
      else => close(ann, path, 1)
    }))

    is_ordered = replies[1].status() == 200
    if not is_conflict(replies[0], "wrong_round") {
      saw_order = replies[0].text_at("boats.0.order.action") == "search"
      expect is_ordered or not saw_order
      expect replies[0].json_at("plan_percent") == if saw_order { "8.593" } else { "6.688" }
    }

    expect replies[2].json_at("chart.swept_percent") == if is_ordered { "3.037" } else { "0.000" }
  })
}

test "a rerun that races its original's deletion is either whole or not started" {
  with_crew((ann, bo, original) => {
    replies = simulate(only: [], () => tasks.map_index(3, i => {
      if i == 0 { ann.delete(original) } else { rerun(ann, original) }
    }))

    expect replies[0].status() == 204
    started = replies[1..].filter(reply => reply.status() != 404).map(reply => path_of(reply))
    expect listed_paths(bo).sorted() == started.sorted()
    for again in started {
      expect call_off(ann, again).status() == 204
      expect bo.get("{again}/debrief").text_at("seed") == "gull"
    }
  })
}

test "a skipper who deletes their account during a rerun is left in neither exercise" {
  with_crew((ann, bo, original) => {
    replies = simulate(only: [], () => tasks.map_index(2, i => {
      if i == 0 { bo.delete("/me") } else { rerun(ann, original) }
    }))

    expect replies[0].status() == 204
    for path in [original, path_of(replies[1])] {
      expect becomes_true(10s, () => not ann.get(path).contains(`"skipper"`))
    }
  })
}

// Writes that are repeated under an idempotency key, even after a crash or a fault.
import server/scenarios { TestClient, kill, start }
import /src/main { with_server }
import ./helpers/crew {
  close, give_order, hand_over, listed_paths, path_of, rerun, send_order, sign_up,
  start_with_drawn_seed, with_crew,
}
import ./helpers/plans { go_home, search, whole_chart }

with scenarios

test "an exercise is started once for each idempotency key, even after a crash" {
  with_server(() => {
    ann = sign_up("ann").with_header("idempotency-key", "k")
    first = start_with_drawn_seed(ann)
    expect first.status() == 201 and first.text_at("coordinator") == "ann"

    kill()
    start([])
    expect start_with_drawn_seed(ann).text_at("id") == first.text_at("id")
  })
}

test "a skipper who was stood down isn't shown their boat by repeating an order" {
  with_crew((ann, bo, path) => {
    retrier = bo.with_header("idempotency-key", "k")
    give_order(retrier, path, 1, 1, go_home)
    expect ann.delete("{path}/boats/1/skipper").status() == 204
    expect send_order(retrier, path, 1, 1, go_home).status() == 404
  })
}

type Parting = stays | is_replaced | is_stood_down | steps_down | exercise_is_deleted

test "a repeated write gets its first reply, but shows an exercise only to those still in its crew" {
  parting = each(Parting.all)
  with_crew((ann, bo, path) => {
    writes: List<(TestClient, Text, Text, Text)> = [
      (ann, "POST", "/boats", `{"name":"Tern","class":"inshore","skipper":"ann"}`),
      (ann, "PUT", "/boats/2/skipper", `{"skipper":"bo"}`),
      (bo, "DELETE", "/boats/2/skipper", ""),
      (ann, "PUT", "/boats/1/area", whole_chart),
      (bo, "PUT", "/rounds/1/orders/1", search(1000, 3000)),
      (ann, "POST", "/rounds/1/close", ""),
      (ann, "POST", "/call-off", ""),
    ]

    first = writes.map(((member, method, rest, body)) => {
      member.with_header("idempotency-key", "{method}{rest}").call(method, "{path}{rest}", body)
    })

    match parting {
      :stays => {}
      :is_replaced => _ = hand_over(ann, path, 1, "ann")
      :is_stood_down => _ = ann.delete("{path}/boats/1/skipper")
      :steps_down => _ = bo.delete("{path}/boats/1/skipper")
      :exercise_is_deleted => _ = ann.delete(path)
    }

    expect (bo.get(path).status() == 200) == (parting is :stays)
    for i, (member, method, rest, body) in writes {
      expect first[i].status() < 300
      shown = member.get(path)
      expected = if shown.status() == 200 or first[i].body.is_empty() { first[i] } else { shown }
      repeat =
        member.with_header("idempotency-key", "{method}{rest}").call(method, "{path}{rest}", body)
      expect repeat.status() == expected.status() and repeat.body == expected.body
    }
  })
}

test "whatever fails, a closed round is kept, and a retry doesn't burn its fuel twice" {
  set_time_limit(3m)
  with_crew((ann, bo, path) => {
    give_order(bo, path, 1, 1, search(1000, 3000))
    closer = ann.with_header("idempotency-key", "k")
    first = simulate(() => close(closer, path, 1))
    if first.end is :status(200) { expect bo.get("{path}/rounds/1").body == first.body }

    expect close(closer, path, 1).json_at("boats.0.fuel_litres") == "234.000"
    expect bo.get(path).int_at("open_round") == 2
  })
}

test "whatever fails, a retried rerun is started once and whole, even once its original is gone" {
  set_time_limit(3m)
  with_crew((ann, bo, original) => {
    launched = bo.get("{original}/rounds/0").body
    retrier = ann.with_header("idempotency-key", "k")
    first = simulate(() => rerun(retrier, original))
    second = rerun(retrier, original)
    if first.end is :status(201) { expect second.body == first.body }

    expect ann.delete(original).status() == 204
    expect rerun(retrier, original).body == second.body
    again = path_of(second)
    expect listed_paths(bo) == [again] and bo.get("{again}/rounds/0").body == launched
    expect close(ann, again, 1).status() == 200
  })
}

// Starting, listing, reading and deleting exercises.
import json
import server/scenarios
import /src/main { with_server }
import ./helpers/crew { close, path_of, sign_up, start_exercise, start_with_drawn_seed }

with scenarios

test "an exercise can be read and deleted, but not by a stranger" {
  with_server(() => {
    (ann, bo) = (sign_up("ann"), sign_up("bo"))
    path = start_exercise(ann)
    expect bo.get(path).status() == 404 and bo.delete(path).status() == 404
    expect ann.get(path).text_at("title") == "Tuesday"
    expect ann.delete(path).status() == 204
    expect ann.get(path).status() == 404
  })
}

test "a chosen seed repeats a briefing, and the crew is told that it was chosen" {
  with_server(() => {
    ann = sign_up("ann")
    chosen = [0, 1].map(_ => ann.post("/exercises", `{"title":"Tuesday","seed":"gull"}`))
    expect chosen[0].json_at("briefing") == chosen[1].json_at("briefing")
    expect chosen[0].json_at("is_seed_chosen") == "true"
    expect chosen[0].text_at("briefing.forecast.17.time") == "17:00"

    drawn = [0, 1].map(_ => start_with_drawn_seed(ann))
    expect drawn[0].json_at("briefing") != drawn[1].json_at("briefing")
    expect drawn[0].json_at("is_seed_chosen") == "false"
  })
}

test "a drawn seed, once the debrief has told it, plays the same exercise again" {
  with_server(() => {
    ann = sign_up("ann")
    drawn = start_with_drawn_seed(ann)
    first = path_of(drawn)
    rounds = List.filled_by(8, i => close(ann, first, i + 1).body)
    debrief = ann.get("{first}/debrief")
    expect debrief.text_at("seed").size == 32 and not drawn.contains(debrief.text_at("seed"))

    repeat = json.object().put("title", "Thursday").put("seed", debrief.text_at("seed"))
    chosen = ann.post("/exercises", repeat.finish())
    second = path_of(chosen)
    expect chosen.json_at("briefing") == drawn.json_at("briefing")
    for i, round in rounds { expect close(ann, second, i + 1).body == round }
    expect ann.get("{second}/debrief").body == debrief.body
  })
}

test "a new exercise has a chart for the launch, and none for later" {
  with_server(() => {
    ann = sign_up("ann")
    path = start_exercise(ann)
    launch = ann.get("{path}/rounds/0")
    expect launch.text_at("time") == "06:00" and launch.int_at("chart.cells.size") > 50
    expect ann.get("{path}/rounds/1").status() == 404
      and ann.get("{path}/rounds/-1").status() == 404
  })
}

test "exercises are listed in pages, newest first, and a damaged cursor gives the first" {
  with_server(() => {
    ann = sign_up("ann")
    for number in 1..=51 {
      _ = ann.post("/exercises", "\{\"title\":\"Night {number}\"}")
    }

    first = ann.get("/exercises")
    expect first.int_at("exercises.size") == 50 and first.text_at("exercises.0.title") == "Night 51"
    second = ann.get("/exercises?from={first.text_at("next")}")
    expect second.int_at("exercises.size") == 1 and second.text_at("exercises.0.title") == "Night 1"

    cursor = first.text_at("next")
    for damaged in [cursor[1..], cursor[..cursor.size - 1], "nonsense"] {
      expect ann.get("/exercises?from={damaged}").body == first.body
    }
  })
}

// Passers-by's reports, in the rounds and in the debrief.
import server/scenarios { Reply }
import /src/main { with_server }
import ./helpers/crew {
  call_off, close, give_order, round_picture, sign_up, start_exercise, with_crew,
}
import ./helpers/plans { search, square_from, square_that_finds_n54 }

with scenarios

fn expect_only_report(debrief: Reply, round: Reply, was_dinghy: Bool) {
  expect debrief.int_at("reports.size") == 1
  expect debrief.json_at("reports.0.report") == round.json_at("report")
  expect debrief.json_at("reports.0.was_dinghy") == "{was_dinghy}"
}

test "a report arrives with its round, and is the same wherever the boats went" {
  with_crew((ann, bo, path) => {
    idle = start_exercise(ann)
    var reports = 0
    for round in 1..=8 {
      expect bo.get("{path}/rounds/{round}").status() == 404
      give_order(bo, path, round, 1, search(0, 1000))
      (searched, waited) = (close(ann, path, round), close(ann, idle, round))
      expect searched.contains("witness") == waited.contains("witness")
      if searched.contains("witness") {
        expect searched.json_at("report") == waited.json_at("report")
        reports += 1
      }
    }

    expect reports > 0
  })
}

test "a report from after the find isn't in the round, the picture or the debrief" {
  with_crew(seed: "n54", (ann, bo, path) => {
    give_order(bo, path, 1, 1, square_that_finds_n54)
    closed = close(ann, path, 1)
    expect closed.json_at("found") == `{"boat":1,"time":"06:29","at":{"x":18508,"y":31140}}`
    expect closed.json_at("boats.0.fuel_litres") == "174.502"
    expect not closed.contains(`"report"`) and ann.get("{path}/rounds/1").body == closed.body

    picture = round_picture(ann, path, 1)
    expect picture.contains("found 06:29") and not picture.contains("yacht")
    expect ann.get("{path}/debrief").json_at("reports") == "[]"
  })
}

test "that report comes in if nobody has found the dinghy" {
  with_crew(seed: "n54", (ann, _, path) => {
    closed = close(ann, path, 1)
    expect not closed.contains(`"found"`)
    expect closed.text_at("report.witness") == "yacht" and closed.text_at("report.time") == "07:16"
    expect closed.json_at("report.near") == `{"x":22535,"y":34493}`

    expect call_off(ann, path).status() == 204
    expect_only_report(ann.get("{path}/debrief"), closed, was_dinghy: true)
  })
}

// The ferry's report in "n5" is of 07:11, and the yacht's in "n96" is of 06:39.
test "a mistaken report doesn't come in after the find either, even by a minute" {
  (seed, x, y, found) = each(("n5", 25_000, 25_000, "06:28"), ("n96", 27_500, 18_500, "06:38"))
  with_crew(seed, (ann, bo, path) => {
    give_order(bo, path, 1, 1, square_from(x, y))
    closed = close(ann, path, 1)
    expect closed.text_at("found.time") == found and not closed.contains(`"report"`)
    expect ann.get("{path}/debrief").json_at("reports") == "[]"
  })
}

test "a report from before the find, or from the same minute, comes in" {
  (seed, x, y, found, witness, seen, was_dinghy) = each(
    ("n26", 29_000, 16_000, "06:31", "trawler", "06:27", true),
    ("n96", 27_000, 18_000, "06:39", "yacht", "06:39", false),
  )

  with_crew(seed, (ann, bo, path) => {
    give_order(bo, path, 1, 1, square_from(x, y))
    closed = close(ann, path, 1)
    expect closed.text_at("found.time") == found
    expect closed.text_at("report.witness") == witness and closed.text_at("report.time") == seen
    expect_only_report(ann.get("{path}/debrief"), closed, was_dinghy)
  })
}

// The second round's report would have been of 08:09.
test "a find leaves the reports of earlier rounds alone" {
  with_crew(seed: "n54", (ann, bo, path) => {
    _ = close(ann, path, 1)
    give_order(bo, path, 2, 1, square_from(20_000, 35_000))
    second = close(ann, path, 2)
    expect second.text_at("found.time") == "07:56" and not second.contains(`"report"`)

    first = ann.get("{path}/rounds/1")
    expect first.text_at("report.time") == "07:16"
    picture = round_picture(ann, path, 2)
    expect picture.count("<circle class='report'") == 1 and picture.contains("yacht 07:16")
    expect_only_report(ann.get("{path}/debrief"), first, was_dinghy: true)
  })
}

test "a whole day's debrief lists the rounds' reports in order, and says which were true" {
  with_server(() => {
    ann = sign_up("ann")
    path = start_exercise(ann)
    heard = List
      .filled_by(8, i => close(ann, path, i + 1))
      .filter(round => round.contains(`"report"`))
      .map(round => round.json_at("report"))

    debrief = ann.get("{path}/debrief")
    listed = List.filled_by(debrief.int_at("reports.size"), i => "reports.{i}")
    expect listed.map(item => debrief.json_at("{item}.report")) == heard
    expect listed.map(item => debrief.json_at("{item}.was_dinghy")) == ["true", "false", "true"]
  })
}

test "a day with a report in every round is played to its end" {
  with_crew(seed: "night 95265", (ann, bo, path) => {
    for round in 1..=8 {
      give_order(bo, path, round, 1, square_from(2000, 24_000))
      expect close(ann, path, round).contains(`"report"`)
    }
  })
}

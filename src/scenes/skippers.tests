// Adding boats, and naming their skippers.
import server/scenarios { Reply, TestClient, anonymous, as_user, kill, start }
import /src/main { with_server }
import ./helpers/crew {
  add_boat, assign, bring_in_tern, give_order, hand_over, listed_paths, rerun, send_order, sign_up,
  start_exercise, with_crew,
}
import ./helpers/plans { go_home, search, whole_chart }

with scenarios

test "the coordinator adds up to eight boats, whose skippers then see the exercise" {
  with_server(() => {
    (ann, bo) = (sign_up("ann"), sign_up("bo"))
    path = start_exercise(ann)
    expect add_boat(ann, path, "nobody").status() == 400
    expect add_boat(bo, path, "bo").status() == 404
    for number in 1..=8 { expect add_boat(ann, path, "bo").int_at("number") == number }
    expect add_boat(ann, path, "bo").text_at("error") == "too_many_boats"

    expect bo.get(path).json_at("boats.7.fuel_litres") == "240.000"
    expect bo.get("/exercises").int_at("exercises.size") == 1
    expect add_boat(bo, path, "bo").status() == 403 and bo.delete(path).status() == 403
  })
}

test "a member whose name is an email address can be a skipper" {
  with_server(() => {
    (ann, namesake, bob) = (sign_up("ann"), sign_up("bob"), sign_up("bob@example.org"))
    path = start_exercise(ann)
    added = add_boat(ann, path, "bob@example.org")
    expect added.status() == 201 and added.text_at("skipper") == "bob@example.org"
    expect listed_paths(bob) == [path] and namesake.get(path).status() == 404

    assign(ann, path, 1, whole_chart)
    give_order(bob, path, 1, 1, search(1000, 3000))
    expect rerun(ann, path).text_at("boats.0.skipper") == "bob@example.org"
  })
}

test "a boat is handed to a member with an @ in their name, in any case, but not to a stranger" {
  with_server(() => {
    names = ["Bob@Station", "bob @ home", "bob@"]
    for name in names { _ = sign_up(name) }
    kill()
    start([])

    ann = sign_up("ann")
    path = start_exercise(ann)
    _ = add_boat(ann, path, "ann")
    for name in names {
      handed = hand_over(ann, path, 1, name.upper_ascii())
      expect handed.status() == 200 and handed.text_at("skipper") == name
    }

    expect hand_over(ann, path, 1, "nobody@example.org").status() == 400
    expect ann.get(path).text_at("boats.0.skipper") == "bob@"
  })
}

// Every name of up to three of these pieces, in lower case and in capitals.
fn small_names() -> List<(Text, Text)> {
  pieces = [("bob", "BOB"), ("@", "@"), ("example.org", "EXAMPLE.ORG"), (" ", " "), ("é", "É")]
  var names = List<(Text, Text)>(), stems: List<(Text, Text)> = [("", "")]
  for _ in 1..=3 {
    stems = stems.flat_map(stem => pieces.map(piece => (stem.0 + piece.0, stem.1 + piece.1)))
    names += stems
  }

  names
}

fn try_to_join(name: Str) -> Reply {
  anonymous().post("/join", "name={name}&password=a+long+password", :form)
}

test "anyone who can join can be named as a skipper, and the boat goes to them alone" {
  with_server(() => {
    ann = sign_up("ann")
    path = start_exercise(ann)
    _ = add_boat(ann, path, "ann")
    var joined = List<(TestClient, List<Text>)>()
    for i, (lower, upper) in small_names() {
      (name, other_case) = if i % 2 == 0 { (lower, upper) } else { (upper, lower) }

      // Nobody can join with a space at either end of their name, and a lookup ignores one.
      if name != name.trim() {
        expect try_to_join(name).status() == 400
        expect hand_over(ann, path, 1, name).body == hand_over(ann, path, 1, name.trim()).body
        continue
      }

      expect hand_over(ann, path, 1, name).status() == 400
      reply = try_to_join(name)
      expect reply.status() == 200 and try_to_join(other_case).status() == 409
      joined.push((as_user(name).with_login(reply), [lower, upper]))
    }

    var former = ann
    for (member, spellings) in joined {
      for spelling in spellings {
        expect hand_over(ann, path, 1, spelling).text_at("skipper") == member.name
        give_order(member, path, 1, 1, go_home)
      }

      refused = if former.name == "ann" { 403 } else { 404 }
      expect send_order(former, path, 1, 1, go_home).status() == refused
      former = member
    }
  })
}

test "a skipper who is replaced or steps down no longer sees the exercise" {
  with_server(() => {
    (ann, bo, cy) = (sign_up("ann"), sign_up("bo"), sign_up("cy"))
    path = start_exercise(ann)
    for name in ["bo", "cy"] { _ = add_boat(ann, path, name) }
    expect hand_over(cy, path, 1, "cy").status() == 403
    expect cy.delete("{path}/boats/1/skipper").status() == 403
    expect ann.delete("{path}/boats/3/skipper").status() == 404

    expect hand_over(ann, path, 1, "ann").text_at("skipper") == "ann"
    expect cy.delete("{path}/boats/2/skipper").status() == 204
    for former in [bo, cy] {
      expect former.get(path).status() == 404 and former.get("{path}/rounds/0").status() == 404
      expect former.get("/exercises").int_at("exercises.size") == 0
    }
  })
}

test "moderate visibility cuts each boat's sight to 80%" {
  with_crew(seed: "n1", (ann, bo, path) => {
    _ = bring_in_tern(ann, path)
    shown = bo.get(path)
    expect shown.text_at("briefing.visibility") == "moderate"
    expect shown.int_at("boats.0.sight") == 640 and shown.int_at("boats.1.sight") == 960
  })
}

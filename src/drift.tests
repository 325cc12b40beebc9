import ./briefing { Hour }
import ./seed { Seed }

// The courses of dinghies that are last seen at (20000, 20000) at 01:00, in unchanging weather.
fn courses_in(hour: Hour) -> List<Course> {
  last_seen = LastSeen { near: Point { x: 20_000, y: 20_000 }, radius: 0, earliest: 60, latest: 60 }
  drifter = Drifter(Briefing { last_seen, visibility: :good, forecast: List.filled(18, hour) })
  var rng = random.new(1), courses = List<Course>()
  for _ in 0..500 { courses.push(drifter.release(edit rng)) }
  courses
}

fn mean_at(courses: [Course], minute: Int) -> Point {
  Point {
    x: courses.sum(course => course.at(minute).x) / courses.size,
    y: courses.sum(course => course.at(minute).y) / courses.size,
  }
}

test "a knot of tide carries a dinghy a mile an hour, the way that it sets" {
  courses = courses_in(Hour { wind_from: 0, wind_knots: 0, tide_toward: 0, tide_knots: 1 })
  expect mean_at(courses, 6 * 60).is_within(200, Point { x: 20_000, y: 20_000 + 5 * 1852 })
}

test "a west wind blows a dinghy east at about 3.5% of its speed, and off to either side" {
  courses = courses_in(Hour { wind_from: 270, wind_knots: 20, tide_toward: 0, tide_knots: 0 })
  expect mean_at(courses, 6 * 60).is_within(300, Point { x: 26_482, y: 20_000 })
  expect courses.count(course => course.at(6 * 60).y > 21_000) > 150
  expect courses.count(course => course.at(6 * 60).y < 19_000) > 150
}

test "a dinghy that's washed ashore stays there" {
  courses = courses_in(Hour { wind_from: 90, wind_knots: 20, tide_toward: 270, tide_knots: 2 })
  expect courses.all(
    course => course.at(9 * 60).x == 0 and course.at(day.dusk) == course.at(9 * 60)
  )
}

// No seed that's pinned in truth.tests reaches the shore. As there, don't update these numbers.
test "a dinghy always comes ashore at the same place" {
  courses = courses_in(Hour { wind_from: 90, wind_knots: 20, tide_toward: 270, tide_knots: 2 })
  expect courses[..3].map(course => course.at(day.dusk).y) == [18_102, 19_297, 22_490]
}

test "between steps, a dinghy moves in a straight line" {
  course = Course { points: [Point { x: 0, y: 100 }, Point { x: 50, y: 0 }] }
  expect course.at(4) == Point { x: 20, y: 60 }
}

test "a dinghy starts where it was last seen, and is never inland" (from: Seed, number: Int) {
  known = briefing.invent(from)
  var rng = random.new(number)
  course = Drifter(known).release(edit rng)
  expect course.at(known.last_seen.earliest).is_within(known.last_seen.radius, known.last_seen.near)
  for minute in 0..=day.dusk { expect course.at(minute).x >= 0 }
}

// A walk that favoured the middle of the circle, say, would make the chart too sure of itself.
test "a long walk of varied dinghies has the same mix as dinghies drawn afresh" {
  known = briefing.invent("gull")
  LastSeen { near, radius, .. } = known.last_seen
  drifter = Drifter(known)
  var rng = random.new(1), walked = List<Dinghy>(), fresh = List<Dinghy>()
  var latest = drifter.any_dinghy(edit rng)
  for _ in 0..200_000 {
    latest = drifter.vary(edit rng, latest)
    walked.push(latest)
    fresh.push(drifter.any_dinghy(edit rng))
  }

  expect walked.all(dinghy => dinghy.start.is_within(radius, near))
  kinds = [walked, fresh].map(dinghies => [
    dinghies.count(dinghy => dinghy.start.is_within(radius * 9 / 10, near)),
    dinghies.count(dinghy => dinghy.start.x < near.x - radius / 2),
    dinghies.count(dinghy => dinghy.first_step < 10),
    dinghies.count(dinghy => dinghy.hull.with_tide < 900),
    dinghies.count(dinghy => dinghy.hull.downwind > 45),
    dinghies.count(dinghy => dinghy.hull.to_the_right > 10),
  ])

  for i, count in kinds[0] { expect (count - kinds[1][i]).abs() < 4000 }
}

// The line that a boat follows over the ground while it searches.
import ./sea { Area, Position }

pub type Waypoints = List<Position> where 2 <= it.size <= 200

pub data Track { waypoints: Waypoints }

pub fn Track.start(self) -> Position { @waypoints[0] }
pub fn Track.end(self) -> Position { @waypoints[@waypoints.size - 1] }

// An area is a rectangle, so a leg is inside it if both its ends are.
pub fn Track.is_inside(self, area: Area) -> Bool { @waypoints.all(at => area.contains(at)) }

pub fn Track.length(self) -> Int {
  claim result == range_list(1, @waypoints.size).sum(i => @waypoints[i - 1].distance(@waypoints[i]))
  claim 0 <= result <= 200 * sea.longest_distance

  var metres = 0
  for i in 1..@waypoints.size { metres += @waypoints[i - 1].distance(@waypoints[i]) }
  metres
}

test "a track's length is that of all its legs" {
  corners = [(0, 0), (3000, 4000), (3000, 4000), (3000, 0)]
  expect Track { waypoints: corners.map(((x, y)) => Position { x, y }) }.length() == 9000
}

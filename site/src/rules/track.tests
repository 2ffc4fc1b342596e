import json

fn three_points() -> Track {
  Track([
    Waypoint { hour: 0, x: 1000, y: 400, strength: 100, radii: [100, 80, 60, 40] },
    Waypoint { hour: 40, x: 600, y: 400, strength: 200, radii: [200, 100, 80, 60] },
    Waypoint { hour: 96, x: 40, y: 400, strength: 120, radii: [90; 4] },
  ])
}

test "an edit stops at the nearest value that's allowed" {
  var track = three_points()
  track.move_to(1, -50, 9000)
  track.set_hour(1, 200)
  track.set_strength(1, 5)
  track.set_radius(1, :south_west, 999)
  expect track.waypoints[1]
    == Waypoint { hour: 93, x: 20, y: 780, strength: 70, radii: [200, 100, 320, 60] }
}

test "the ends keep their hours" {
  var track = three_points()
  track.set_hour(0, 10)
  track.set_hour(2, 50)
  expect track == three_points()
}

test "a new waypoint is halfway between its neighbors, and can be removed again" {
  var track = three_points()
  track.add_after(0, 800, 300)
  expect track.waypoints[1]
    == Waypoint { hour: 20, x: 800, y: 300, strength: 150, radii: [150, 90, 70, 50] }
  track.remove(1)
  expect track == three_points()
}

test "there's no room for a waypoint between two that are close in time, or after the last" {
  var track = three_points()
  track.set_hour(1, 5)
  expect [0, 1, 2].map(i => track.can_add_after(i)) == [false, true, false]
}

test "a saved track that goes back in time isn't read" {
  saved = json.encode(three_points())
  expect json.try_decode<Track>(saved) == three_points()
  expect json.try_decode<Track>(saved.replace(`"hour":40`, `"hour":95`)) is none
}

test "a waypoint's storm has gales out to each quadrant's own radius" (quadrant: Quadrant) {
  waypoint = three_points().waypoints[1]
  edge = waypoint.eye() + quadrant.axis() * F64(waypoint.radius(quadrant))
  expect waypoint.storm().wind_at(edge).is_near(60.0, 1e-6)
}

test "a saved track has to span the forecast, with three hours between waypoints" {
  saved = json.encode(three_points())
  for (hour, changed, is_read) in [(0, 1, false), (96, 95, false), (40, 2, false), (40, 3, true)] {
    text = saved.replace("\"hour\":{hour},", "\"hour\":{changed},")
    expect (json.try_decode<Track>(text) is not none) == is_read
  }
}

test "a track holds nine waypoints, which is as many as the page has letters for" {
  var track = three_points()
  for index in [1, 0, 3, 2, 1, 0] { track.add_after(index, 600, 400) }
  expect track.waypoints.size == 9 and not track.can_add_after(0)
}

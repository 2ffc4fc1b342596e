import ./geometry { point }
import ./samples { westward }
import ./track { Waypoint }

test "each handle changes its own part of a waypoint" {
  var track = westward(400)
  drag(edit track, :bend(0), point(10, -50))
  drag(edit track, :waypoint(1), point(-30, 5))
  drag(edit track, :timing(1), point(-8, -21))
  drag(edit track, :radius(1, :south_west), point(-30, 40))
  expect track.waypoints[1]
    == Waypoint { hour: 40, x: 580, y: 355, strength: 200, radii: [100, 100, 150, 100] }
  expect [track.waypoints[0], track.waypoints[2]] == westward(400).waypoints
}

test "no drag makes a track that can't be swept" (drags: List<(u8, Quadrant, F64, F64)>) {
  var track = westward(400)
  for (choice, quadrant, x, y) in drags {
    index = Int(choice / 4) % track.waypoints.size
    handle: Handle = match choice % 4 {
      0 if track.can_add_after(index) => :bend(index)
      1 => :radius(index, quadrant)
      2 => :timing(index)
      else => :waypoint(index)
    }

    drag(edit track, handle, Point { x, y })
  }

  expect Course(track, :far_left, 80).storms.all(storm => storm.eye.length().is_finite())
}

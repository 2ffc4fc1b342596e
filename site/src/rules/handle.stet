// What dragging each kind of handle does to a track.
import ./course { Course }
import ./geometry { Point }
import ./track { Track, Waypoint }
import ./wind { Quadrant }

// Each has a waypoint's index. A bend is halfway from that waypoint to the next, and adds one
// there.
pub type Handle = waypoint(Size) | bend(Size) | radius(Size, Quadrant) | timing(Size)

// The waypoint that a drag of this handle changes, or adds.
pub fn Handle.waypoint_index(self) -> Size {
  match self {
    :waypoint(index) | :radius(index, _) | :timing(index) => index
    :bend(index) => index + 1
  }
}

pub fn bend_position(track: Track, forecast: Course, index: Size) -> Point {
  halfway = (track.waypoints[index].hour + track.waypoints[index + 1].hour) / 2
  forecast.storm_at(halfway * 60).eye
}

fn reach_position(waypoint: Waypoint, quadrant: Quadrant) -> Point {
  waypoint.eye() + quadrant.axis() * F64(waypoint.radius(quadrant))
}

// A handle on the chart. A bend is hidden if there's no room for another waypoint there.
pub data Placed { handle: Handle, at: Point, is_hidden: Bool = false }

// Every handle on the chart, from the bottom up. Only the chosen waypoint has those for its reach.
pub fn chart_handles(track: Track, forecast: Course, chosen: Size) -> List<Placed> {
  var handles = Quadrant.all.map(quadrant => Placed {
    handle: :radius(chosen, quadrant),
    at: reach_position(track.waypoints[chosen], quadrant),
  })

  for index in 0..track.waypoints.size - 1 {
    at = bend_position(track, forecast, index)
    handles.push(Placed { handle: :bend(index), at, is_hidden: not track.can_add_after(index) })
  }

  for index, waypoint in track.waypoints {
    handles.push(Placed { handle: :waypoint(index), at: waypoint.eye() })
  }

  handles
}

// `by` is the whole distance since the drag began. It's in kilometers, except on the timeline,
// where x is in hours and y is in km/h.
pub fn drag(edit track: Track, handle: Handle, by: Point) {
  match handle {
    :waypoint(index) => {
      to = track.waypoints[index].eye() + by
      track.move_to(index, whole(to.x), whole(to.y))
    }
    :bend(index) => {
      to = bend_position(track, Course(track, :forecast, 0), index) + by
      track.add_after(index, whole(to.x), whole(to.y))
    }
    :radius(index, quadrant) => {
      radius = track.waypoints[index].radius(quadrant) + in_fives(by.dot(quadrant.axis()))
      track.set_radius(index, quadrant, radius)
    }
    :timing(index) => {
      track.set_hour(index, track.waypoints[index].hour + whole(by.x))
      track.set_strength(index, track.waypoints[index].strength + in_fives(by.y))
    }
  }
}

fn whole(amount: F64) -> Int { amount.round().to_int_clamped(-100_000, 100_000) }

// Advisories give winds and radii in fives, and it keeps a shaky hand from changing them.
fn in_fives(amount: F64) -> Int { whole(amount / 5.0) * 5 }

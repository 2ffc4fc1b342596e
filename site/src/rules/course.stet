// Sweeps the storm along a smooth curve through a track's waypoints, or along one to its side.
import ./clock { Minute, step_count, step_minutes, steps_per_hour }
import ./closure { Winds }
import ./geometry { Point, Spot, west }
import ./track { Track, Waypoint }
import ./wind { Storm, Stride }

// The five tracks that are drawn, played and counted for damage. Left and right are as the storm
// faces.
pub table Shift | label: Str  | share: F64 {
  far_left      | "Far left"  | -1.0
  left          | "Left"      | -0.5
  forecast      | "Forecast"  | 0.0
  right         | "Right"     | 0.5
  far_right     | "Far right" | 1.0
}

// Between two of its storms, which are a step apart, a course runs straight and evenly.
pub type Course { pub readonly storms: List<Storm>, strides: List<Stride> }

// A forecast gets worse the further ahead it looks, so the shift grows by `error` km each day.
pub fn Course.new(track: Track, shift: Shift, error: Int) -> Course {
  knots = knots_of(track.waypoints)
  forecast = List.filled_by(step_count + 1, step => along(knots, step * step_minutes))
  storms = shifted(forecast, F64(error) * shift.share)
  strides = List.filled_by(step_count, step => Stride(storms[step], storms[step + 1]))
  Course { storms, strides }
}

pub fn Course.storm_at(self, minute: Minute) -> Storm {
  step = min(minute / step_minutes, step_count - 1)
  @storms[step].toward(@storms[step + 1], F64(minute - step * step_minutes) / F64(step_minutes))
}

// The most wind that any of these spots can get in each step. Limits are whole numbers, so dropping
// the fraction never takes a wind from one side of a limit to the other.
pub fn Course.winds_over(self, spots: [Spot]) -> Winds {
  @strides.map(stride => stride.ceiling(spots).floor().to_int_clamped())
}

// The storm at one step of the forecast, and the way that it's going, unless it's standing still.
data Sighting { storm: Storm, heading: Point? }

// At a sharp turn, the tested tracks swing round by this many radians a step, and don't jump.
const widest_swing = (10.0).to_radians()

// Moves the storm to the right of the way that it faces. One that stands still faces the way that
// it last went, or else the way that it will first go.
fn shifted(forecast: [Sighting], km_a_day: F64) -> List<Storm> {
  var facing = forecast.filter_map(sighting => sighting.heading).first() else west
  var storms = List<Storm>()
  for step, sighting in forecast {
    if sighting.heading is some(heading) { facing = facing.turned_toward(heading, widest_swing) }
    km = km_a_day * F64(step) / F64(24 * steps_per_hour)
    storms.push(Storm { ..sighting.storm, eye: sighting.storm.eye + facing.turned_right() * km })
  }

  storms
}

data Knot { minute: Minute, storm: Storm, heading: Point }

// The curve passes each waypoint in the direction from the one before it to the one after.
fn knots_of(waypoints: [Waypoint]) -> List<Knot> {
  List.filled_by(waypoints.size, i => {
    (before, after) = (waypoints[max(i - 1, 0)], waypoints[min(i + 1, waypoints.size - 1)])
    Knot {
      minute: waypoints[i].hour * 60,
      storm: waypoints[i].storm(),
      heading: (after.eye() - before.eye()).direction(),
    }
  })
}

fn along(knots: [Knot], minute: Minute) -> Sighting {
  stretch =
    knots[1..].find_where(knot => knot.minute >= minute) else panic("a track spans the forecast")
  (from, to) = (knots[stretch], knots[stretch + 1])
  share = F64(minute - from.minute) / F64(to.minute - from.minute)
  (behind, ahead) = tangent(from, to, share)
  Sighting {
    storm: Storm { ..from.storm.toward(to.storm, share), eye: behind.toward(ahead, share) },
    heading: if behind == ahead { none } else { (ahead - behind).direction() },
  }
}

// A Bézier curve leaves one knot along its heading, and arrives along the next one's. Some share of
// the way along, it touches the line between these two points, at the same share of that line.
fn tangent(from: Knot, to: Knot, share: F64) -> (Point, Point) {
  (start, end) = (from.storm.eye, to.storm.eye)
  pull = (end - start).length() / 3.0
  (leaving, arriving) = (start + from.heading * pull, end - to.heading * pull)
  middle = leaving.toward(arriving, share)
  behind = start.toward(leaving, share).toward(middle, share)
  ahead = middle.toward(arriving.toward(end, share), share)
  (behind, ahead)
}

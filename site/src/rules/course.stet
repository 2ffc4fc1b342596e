// Sweeps the storm along a smooth curve through a track's waypoints, or along one to its side.
import ./clock { Minute, step_count, step_minutes }
import ./closure { Winds }
import ./geometry { Point, Spot }
import ./track { Track, Waypoint }
import ./wind { Storm, Stride }

// The tracks that are tested. Left and right are as the storm faces.
pub table Shift | label: Str  | share: F64 {
  far_left      | "Far left"  | -1.0
  left          | "Left"      | -0.5
  forecast      | "Forecast"  | 0.0
  right         | "Right"     | 0.5
  far_right     | "Far right" | 1.0
}

// Between two of its storms, which are a step apart, a course runs straight and evenly.
pub type Course { pub readonly storms: List<Storm>, strides: List<Stride> }

// A forecast gets worse the further ahead it looks, so the shift grows by `error` km each day.
pub fn Course.new(track: Track, shift: Shift, error: Int) -> Course {
  waypoints = shifted(track.waypoints, F64(error) * shift.share)
  storms = List.filled_by(step_count + 1, step => along(waypoints, step * step_minutes))
  strides = List.filled_by(step_count, step => Stride(storms[step], storms[step + 1]))
  Course { storms, strides }
}

pub fn Course.storm_at(self, minute: Minute) -> Storm {
  step = min(minute / step_minutes, step_count - 1)
  @storms[step].toward(@storms[step + 1], F64(minute - step * step_minutes) / F64(step_minutes))
}

// The most wind that any of these spots can get in each step. Limits are whole numbers, so dropping
// the fraction never takes a wind from one side of a limit to the other.
pub fn Course.winds_over(self, spots: [Spot]) -> Winds {
  @strides.map(stride => stride.ceiling(spots).floor().to_int_clamped())
}

data Knot { minute: Minute, storm: Storm, heading: Point }

fn shifted(waypoints: [Waypoint], km_a_day: F64) -> List<Knot> {
  eyes = waypoints.map(waypoint => waypoint.eye())
  moved = List.filled_by(
    eyes.size,
    i => eyes[i] + heading(eyes, i).turned_right() * (km_a_day * F64(waypoints[i].hour) / 24.0),
  )

  List.filled_by(eyes.size, i => Knot {
    minute: waypoints[i].hour * 60,
    storm: Storm { ..waypoints[i].storm(), eye: moved[i] },
    heading: heading(moved, i),
  })
}

// A storm that stands still faces the way that it last went, or else the way that it will first go.
fn heading(eyes: [Point], index: Int) -> Point {
  (before, here, after) =
    (eyes[max(index - 1, 0)], eyes[index], eyes[min(index + 1, eyes.size - 1)])
  if before != here or after != here { return (after - before).direction() }
  if eyes[..index].last_where(eye => eye != here) is some(last) { return (here - last).direction() }
  next = eyes.first_where(eye => eye != here) else here
  (next - here).direction()
}

fn along(knots: [Knot], minute: Minute) -> Storm {
  next = knots.find_where(knot => knot.minute > minute) else knots.size - 1
  (from, to) = (knots[next - 1], knots[next])
  share = F64(minute - from.minute) / F64(to.minute - from.minute)
  Storm { ..from.storm.toward(to.storm, share), eye: bend(from, to, share) }
}

// A Bézier curve that leaves one knot along its heading, and arrives along the next one's.
fn bend(from: Knot, to: Knot, share: F64) -> Point {
  (start, end) = (from.storm.eye, to.storm.eye)
  pull = (end - start).length() / 3.0
  (leaving, arriving) = (start + from.heading * pull, end - to.heading * pull)
  middle = leaving.toward(arriving, share)
  early = start.toward(leaving, share).toward(middle, share)
  late = middle.toward(arriving.toward(end, share), share)
  early.toward(late, share)
}

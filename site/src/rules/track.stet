// The forecast track, as the chief draws it.
import json { Json }
import ./clock { Hour, forecast_hours }
import ./geometry { Point, chart_height, chart_width, point }
import ./wind { Quadrant, Reach, Storm }

pub const weakest = 70
pub const strongest = 280
pub const shortest_reach = 30
pub const longest_reach = 320
pub const most_waypoints = 9
pub const least_hours_apart = 3

// Waypoints keep this far inside the chart, so that their handles can always be seen.
const margin = 20

pub type Strength = Int where weakest <= it <= strongest
pub type Radius = Int where shortest_reach <= it <= longest_reach

// Where the storm is at some hour, and what it's like. There's a radius for each Quadrant.
pub data Waypoint { hour: Hour, x: Int, y: Int, strength: Strength, radii: [Radius; 4] }
  where margin <= x <= chart_width - margin and margin <= y <= chart_height - margin

pub Waypoint is Json

pub fn Waypoint.eye(self) -> Point { point(@x, @y) }
pub fn Waypoint.radius(self, quadrant: Quadrant) -> Radius { @radii[Int(quadrant)] }

pub fn Waypoint.storm(self) -> Storm {
  reach = Reach {
    north_east: F64(@radius(:north_east)),
    south_east: F64(@radius(:south_east)),
    south_west: F64(@radius(:south_west)),
    north_west: F64(@radius(:north_west)),
  }

  Storm { eye: @eye(), strength: F64(@strength), reach }
}

// However it's edited, a track spans the whole forecast and never goes back in time.
pub type Track { pub readonly waypoints: List<Waypoint> }
  claim is_in_order(@waypoints)

pub Track is Json

fn is_in_order(waypoints: [Waypoint]) -> Bool {
  2 <= waypoints.size <= most_waypoints
    and waypoints[0].hour == 0
    and waypoints[waypoints.size - 1].hour == forecast_hours
    and (every i in 1..waypoints.size {
      waypoints[i - 1].hour + least_hours_apart <= waypoints[i].hour
    })
}

// This is said apart from is_in_order, so that loosening that can't let a broken track in.
pub proof fn spans_the_forecast(track: Track) {
  spec waypoints = track.waypoints
  claim waypoints.first()?.hour == 0 and waypoints.last()?.hour == forecast_hours
  claim every i in 1..waypoints.size { waypoints[i - 1].hour < waypoints[i].hour }
}

pub fn Track.new(take waypoints: List<Waypoint>) -> Track {
  require is_in_order(waypoints)

  Track { waypoints }
}

// The first and last waypoints are pinned to the forecast's two ends.
pub fn Track.is_end(self, index: Size) -> Bool { index == 0 or index == @waypoints.size - 1 }

// The earliest and latest hours that a waypoint can be given.
pub fn Track.hour_range(self, index: Size) -> (Int, Int) {
  if @is_end(index) { return (@waypoints[index].hour, @waypoints[index].hour) }
  (@waypoints[index - 1].hour + least_hours_apart, @waypoints[index + 1].hour - least_hours_apart)
}

// A handle can be dragged anywhere, so each of these edits stops at the nearest value that's
// allowed.

pub fn Track.move_to(edit self, index: Size, x: Int, y: Int) {
  @waypoints[index].x = x.clamp(margin, chart_width - margin)
  @waypoints[index].y = y.clamp(margin, chart_height - margin)
}

pub fn Track.set_hour(edit self, index: Size, hour: Int) {
  (earliest, latest) = @hour_range(index)
  @waypoints[index].hour = hour.clamp(earliest, latest)
}

pub fn Track.set_strength(edit self, index: Size, strength: Int) {
  @waypoints[index].strength = strength.clamp(weakest, strongest)
}

pub fn Track.set_radius(edit self, index: Size, quadrant: Quadrant, radius: Int) {
  @waypoints[index].radii[Int(quadrant)] = radius.clamp(shortest_reach, longest_reach)
}

pub fn Track.can_add_after(self, index: Size) -> Bool {
  @waypoints.size < most_waypoints
    and index + 1 < @waypoints.size
    and @waypoints[index + 1].hour - @waypoints[index].hour >= 2 * least_hours_apart
}

// Adds a waypoint at this position, halfway to the next one in time, strength and reach.
pub fn Track.add_after(edit self, index: Size, x: Int, y: Int) {
  require @can_add_after(index)

  (before, after) = (@waypoints[index], @waypoints[index + 1])
  var added = Waypoint {
    ..before,
    hour: (before.hour + after.hour) / 2,
    strength: (before.strength + after.strength) / 2,
  }

  for i in 0..4 { added.radii[i] = (before.radii[i] + after.radii[i]) / 2 }
  @waypoints.insert(index + 1, added)
  @move_to(index + 1, x, y)
}

pub fn Track.remove(edit self, index: Size) {
  require not @is_end(index)

  _ = @waypoints.remove(index)
}

// Positions on the chart, in kilometers, with x running east and y running south.
import math { tau }

pub const chart_width = 1200
pub const chart_height = 800

pub data Point { x: F64 = 0.0, y: F64 = 0.0 }
pub Point is vector

pub fn point(x: Int, y: Int) -> Point { Point { x: F64(x), y: F64(y) } }

pub fn Point.length(self) -> F64 { (@x * @x + @y * @y).sqrt() }
pub fn Point.dot(self, other: Point) -> F64 { @x * other.x + @y * other.y }
pub fn Point.toward(self, other: Point, share: F64) -> Point { self + (other - self) * share }

// A quarter turn to the right, for someone who faces this way.
pub fn Point.turned_right(self) -> Point { Point { x: -@y, y: @x } }

// Turns one direction toward another, by no more than this many radians.
pub fn Point.turned_toward(self, wanted: Point, most: F64) -> Point {
  if @dot(wanted) >= most.cos() { return wanted }
  angle = if @turned_right().dot(wanted) < 0.0 { -most } else { most }
  self * angle.cos() + @turned_right() * angle.sin()
}

// The direction that's this many whole turns clockwise from east.
pub fn compass(turns: F64) -> Point { Point { x: (turns * tau).cos(), y: (turns * tau).sin() } }

pub const west = Point { x: -1.0 }

// A vector of zero has no direction, so it's given the way that most typhoons go, which is west.
pub fn Point.direction(self) -> Point {
  if @length() == 0.0 { west } else { self / @length() }
}

// A small disc of land or sea, over which the wind is watched.
pub data Spot { center: Point, radius: F64 = 0.0 }

const widest_spot = 10.0

// A row of spots that leaves no part of the line uncovered.
pub fn cover(from: Point, to: Point) -> List<Spot> {
  length = (to - from).length()
  count = (length / widest_spot).ceil().to_int_clamped(1)
  List.filled_by(count, i => Spot {
    center: from.toward(to, (F64(i) + 0.5) / F64(count)),
    radius: length / F64(count) / 2.0,
  })
}

test "spots cover the whole of a line" (x: u8, y: u8, along: u8) {
  end = point(x, y)
  on_line = end * (F64(along) / 255.0)
  expect cover(Point {}, end).any(spot => (spot.center - on_line).length() <= spot.radius + 1e-9)
}

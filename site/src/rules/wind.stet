// The lopsided wind field round a storm's eye.
import ./geometry { Point, Spot }

// A storm's reach is how far out its wind blows this hard, in km/h.
pub const gale = 60

// The share of the reach that gets the full strength. The eye's calm is left out on purpose, since
// no crew should go out in it.
const core = 0.2

const diagonal = 0.5.sqrt()

pub table Quadrant | label: Str   | east: F64 | south: F64 {
  north_east       | "north-east" | 1.0       | -1.0
  south_east       | "south-east" | 1.0       | 1.0
  south_west       | "south-west" | -1.0      | 1.0
  north_west       | "north-west" | -1.0      | -1.0
}

pub fn Quadrant.axis(self) -> Point { Point { x: @east * diagonal, y: @south * diagonal } }

// How far gales reach along the middle of each quadrant, in kilometers.
pub data Reach { north_east: F64, south_east: F64, south_west: F64, north_west: F64 }
pub Reach is vector

// Blends the two nearest quadrants. The squares add up to one, since `direction` is one long.
fn Reach.toward(self, direction: Point) -> F64 {
  rising = (direction.x - direction.y) * diagonal
  falling = (direction.x + direction.y) * diagonal
  rising * rising * (if rising > 0.0 { @north_east } else { @south_west })
    + falling * falling * (if falling > 0.0 { @south_east } else { @north_west })
}

// Where the gales end in this direction, from the eye.
pub fn Reach.outline(self, direction: Point) -> Point { direction * @toward(direction) }

// The most that the outline's second derivative can be, in km per radian squared. The reach's own
// first is at most the lopsidedness, and its second is at most twice that.
pub fn Reach.sharpest_bend(self) -> F64 { @longest() + 4.0 * (@longest() - @shortest()) }

// The way that the outline faces, where it crosses this direction.
fn Reach.outward(self, direction: Point) -> Point {
  rising = (direction.x - direction.y) * diagonal
  falling = (direction.x + direction.y) * diagonal
  difference = (if falling > 0.0 { @south_east } else { @north_west })
    - (if rising > 0.0 { @north_east } else { @south_west })
  growth = 2.0 * rising * falling * difference  // In km for each radian clockwise.
  (@outline(direction) - direction.turned_right() * growth).direction()
}

fn Reach.longest(self) -> F64 {
  max(max(@north_east, @south_east), max(@south_west, @north_west))
}

fn Reach.shortest(self) -> F64 {
  min(min(@north_east, @south_east), min(@south_west, @north_west))
}

pub fn Reach.joined(self, other: Reach) -> Reach {
  Reach {
    north_east: max(@north_east, other.north_east),
    south_east: max(@south_east, other.south_east),
    south_west: max(@south_west, other.south_west),
    north_west: max(@north_west, other.north_west),
  }
}

// A storm at one moment. Its strength is its top wind in km/h, which is always above a gale's.
pub data Storm { eye: Point, strength: F64, reach: Reach }

pub fn Storm.toward(self, other: Storm, share: F64) -> Storm {
  Storm {
    eye: @eye.toward(other.eye, share),
    strength: @strength + (other.strength - @strength) * share,
    reach: @reach + (other.reach - @reach) * share,
  }
}

// Roughly how far apart two storms are, with a km/h of strength counted like a km of eye or reach.
pub fn Storm.change_to(self, other: Storm) -> F64 {
  growth = other.reach - @reach
  (other.eye - @eye).length()
    + max(growth.longest(), -growth.shortest())
    + (other.strength - @strength).abs()
}

// The wind at a distance that's measured in reaches. It never rises on the way out.
pub fn profile(strength: F64, reaches: F64) -> F64 {
  if reaches <= core { return strength }
  if reaches >= 1.0 { return F64(gale) / (reaches * reaches) }
  F64(gale) + (strength - F64(gale)) * (1.0 / reaches - 1.0) / (1.0 / core - 1.0)
}

pub fn Storm.wind_at(self, place: Point) -> F64 {
  offset = place - @eye
  profile(@strength, offset.length() / @reach.toward(offset.direction()))
}

// The farthest point in this direction that gets this wind, or none if the storm is too weak.
pub fn Storm.edge(self, wind: F64, direction: Point) -> Point? {
  if wind > @strength { return none }
  reaches = if wind <= F64(gale) {
    (F64(gale) / wind).sqrt()
  } else {
    1.0 / (1.0 + (wind - F64(gale)) / (@strength - F64(gale)) * (1.0 / core - 1.0))
  }

  @eye + direction * (reaches * @reach.toward(direction))
}

// A storm over one step of time, at its strongest and widest. Its eye is never farther than `drift`
// from the middle of the step's path.
pub type Stride { storm: Storm, drift: F64, longest: F64, lopsidedness: F64 }

pub fn Stride.new(start: Storm, end: Storm) -> Stride {
  reach = start.reach.joined(end.reach)
  strength = max(start.strength, end.strength)
  Stride {
    storm: Storm { eye: start.eye.toward(end.eye, 0.5), strength, reach },
    drift: (end.eye - start.eye).length() / 2.0,
    longest: reach.longest(),
    lopsidedness: reach.longest() - reach.shortest(),
  }
}

// No part of these spots gets more wind than this at any moment of the step. Reading the wind at a
// few moments and points would let a small, fast storm slip between them.
pub fn Stride.ceiling(self, spots: [Spot]) -> F64 {
  var nearest = F64.infinity()
  for spot in spots { nearest = min(nearest, @rough_distance(spot)) }
  profile(@storm.strength, nearest)
}

// A ceiling rests on a least distance from the eye, in reaches, and there are two ways to find one.
//
// This one is quick enough for every spot in every step, so it gives the figures. It treats all of
// the slack as if it led straight toward the eye, which overstates the wind by a little.
fn Stride.rough_distance(self, spot: Spot) -> F64 {
  offset = spot.center - @storm.eye
  distance = offset.length()
  slack = spot.radius + @drift
  gap = distance - slack
  if gap <= 0.0 { return 0.0 }

  // The bearing is within slack / gap radians of the offset's, and a radian can't change the reach
  // by more than the lopsidedness.
  reach = @storm.reach.toward(offset / distance) + @lopsidedness * slack / gap
  gap / min(reach, @longest)
}

// This one is for peak.stet, which halves its patches until their wind is known, and so needs less
// overstatement. It holds for any point that's `offset` from the eye, give or take any share of
// each arm. It's measured square to the outline, so an arm that runs along that costs little.
pub fn Reach.tight_distance(self, offset: Point, arms: [Point]) -> F64 {
  direction = offset.direction()
  outward = @outward(direction)
  var front = offset.dot(outward), slack = 0.0
  for arm in arms {
    front -= arm.dot(outward).abs()
    slack += arm.length()
  }

  gap = offset.length() - slack
  if gap <= 0.0 { return front / @longest() }

  // Each point's bearing is within slack / gap radians of the offset's.
  play = @sharpest_bend() * (slack / gap) * (slack / gap) / 2.0
  front / min(@outline(direction).dot(outward) + play, @longest())
}

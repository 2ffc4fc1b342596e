// The wind on the tracks that lie between two courses, whatever share of the way across they are.
//
// At any moment, those tracks' eyes lie on a line. As an eye slides along it, a place gets its most
// wind either at one end, which that end's course allows for, or else where the outline of the
// storm's gales runs parallel to the line as it passes the place. Such a part of the outline is a
// crest, and only those are tried here. So no track is skipped, and none is tried one by one.
import math { tau }
import ./clock { step_count }
import ./closure { Winds }
import ./course { Course }
import ./geometry { Point, Spot, compass }
import ./wind { Reach, Storm, profile }

pub type Cone { bands: List<Band> }

// The two courses are of the same storm, so only their eyes differ.
pub fn Cone.new(left: Course, right: Course) -> Cone {
  Cone {
    bands: List.filled_by(step_count, step => {
      Band(
        left.storms[step],
        left.storms[step + 1],
        right.storms[step].eye,
        right.storms[step + 1].eye,
      )
    }),
  }
}

// In each step, no track brings these spots more wind than the most of this and the two courses'.
pub fn Cone.winds_over(self, spots: [Spot]) -> Winds {
  @bands.map(band => band.ceiling(spots).floor().to_int_clamped())
}

// One step of the cone, with the storm at its strongest and widest.
data Band { strength: F64, crests: List<Crest> }

// The outline is searched for crests a degree at a time.
const arc_count = 360
const arc_radians = tau / F64(arc_count)
const bearings: List<Point> = List.filled_by(arc_count + 1, i => compass(F64(i) / F64(arc_count)))

// The storm goes from `start` to `end` on one course, while the other's eye goes between these two.
fn Band.new(start: Storm, end: Storm, other_start: Point, other_end: Point) -> Band {
  reach = start.reach.joined(end.reach)
  eyes = [start.eye, end.eye, other_start, other_end]
  ahead_at_start = (other_start - start.eye).turned_right()
  ahead_at_end = (other_end - end.eye).turned_right()
  ahead = (ahead_at_start + ahead_at_end).direction()

  // Over one arc, the outline's bend can't take it or its tangent this many km off its chord.
  play = reach.sharpest_bend() * arc_radians * arc_radians / 2.0
  (start_play, end_play) = (play * ahead_at_start.length(), play * ahead_at_end.length())

  // A crest is a run of arcs that don't clearly lead forward, or backward, all through the step.
  // Where the two courses are the same, every arc does, and so there are none.
  var crests = List<Crest>(), first = 0, last_at_start = 0.0, last_at_end = 0.0
  for i, bearing in bearings {
    edge = reach.outline(bearing)
    (at_start, at_end) = (edge.dot(ahead_at_start), edge.dot(ahead_at_end))
    leads_forward = at_start - last_at_start >= start_play and at_end - last_at_end >= end_play
    leads_back = last_at_start - at_start >= start_play and last_at_end - at_end >= end_play
    if leads_forward or leads_back {
      if first + 1 < i {
        crests.push(Crest(bearings[first..i], reach, eyes, ahead, play))
      }

      first = i
    }

    last_at_start = at_start
    last_at_end = at_end
  }

  if first < arc_count {
    crests.push(Crest(bearings[first..], reach, eyes, ahead, play))
  }

  Band { strength: max(start.strength, end.strength), crests }
}

fn Band.ceiling(self, spots: [Spot]) -> F64 {
  var nearest = F64.infinity()
  for crest in @crests {
    for spot in spots {
      if crest.can_face(spot) {
        nearest = min(nearest, crest.front.gap_to(spot) / crest.depth)
      }
    }
  }

  profile(@strength, nearest)
}

// Seen from any of a band's eyes, a crest faces only what's inside of its two sides and its back.
// Its gales blow `depth` km past its front.
data Crest { left: Fence, right: Fence, back: Fence, front: Fence, depth: F64 }

fn Crest.new(span: [Point], reach: Reach, eyes: [Point], ahead: Point, play: F64) -> Crest {
  (first, last) = (span[0], span[span.size - 1])
  outward = if first.dot(ahead) > 0.0 { ahead } else { ahead * -1.0 }
  var depth = 0.0
  for bearing in span {
    depth = max(depth, reach.outline(bearing).dot(outward) + play)
  }

  Crest {
    left: Fence(eyes, first.turned_right() * -1.0),
    right: Fence(eyes, last.turned_right()),
    back: Fence(eyes, outward * -1.0),
    front: Fence(eyes, outward),
    depth,
  }
}

fn Crest.can_face(self, spot: Spot) -> Bool {
  @back.gap_to(spot) <= 0.0 and @left.gap_to(spot) <= 0.0 and @right.gap_to(spot) <= 0.0
}

// A straight line that has all of some points on its inside, and touches one of them.
data Fence { outward: Point, distance: F64 }

fn Fence.new(points: [Point], outward: Point) -> Fence {
  var distance = -F64.infinity()
  for point in points { distance = max(distance, point.dot(outward)) }
  Fence { outward, distance }
}

// How far outside the spot is, which is negative if any of it is inside.
fn Fence.gap_to(self, spot: Spot) -> F64 { spot.center.dot(@outward) - spot.radius - @distance }

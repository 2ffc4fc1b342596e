// A slow, plain model of the wind that a district really gets. It only reads the wind at points and
// moments, on one track at a time, and shares no code with the figures for each step.
import ./course { Course }
import ./geometry { Point }
import ./islands { District }

// The most wind that's found in a step, on any track from `left` to `right`.
pub fn real_wind(district: District, left: Course, right: Course, step: Int) -> F64 {
  var most = 0.0
  for end in district.line_ends() { most = max(most, along(district.town, end, left, right, step)) }
  most
}

// Tries a grid of moments, tracks and points on a line, and then ever finer ones round the best.
fn along(town: Point, end: Point, left: Course, right: Course, step: Int) -> F64 {
  var most = 0.0, best = (0.5, 0.5, 0.5), spacing = 0.5, count = 6
  for _ in 0..16 {
    (moments, tracks, points) =
      (near(best.0, spacing, 1), near(best.1, spacing, count), near(best.2, spacing, count))
    for moment in moments {
      one = left.storms[step].toward(left.storms[step + 1], moment)
      other = right.storms[step].toward(right.storms[step + 1], moment)
      for track in tracks {
        storm = one.toward(other, track)
        for point in points {
          wind = storm.wind_at(town.toward(end, point))
          if wind > most {
            most = wind
            best = (moment, track, point)
          }
        }
      }
    }

    spacing *= 0.6
    count = 2
  }

  most
}

// Shares from 0 to 1 that are within `spacing` of the middle, with `count` to each side.
fn near(middle: F64, spacing: F64, count: Int) -> List<F64> {
  List.filled_by(2 * count + 1, i => (middle + spacing * F64(i - count) / F64(count)).clamp(0.0, 1.0))
}

// A slow, plain model of the wind that a district really gets. It only reads the wind at points and
// moments, on one track at a time, and shares no code with the figures for each step.
import ./course { Course }
import ./islands { District }

// The most wind that's found in a step, on any track from `left` to `right`. It can miss a little,
// and misses less on a finer grid.
pub fn real_wind(district: District, left: Course, right: Course, step: Int, grid: Int) -> F64 {
  var most = 0.0
  for end in district.line_ends() {
    most = max(most, highest(grid, (moment, track, point) => {
      one = left.storms[step].toward(left.storms[step + 1], moment)
      other = right.storms[step].toward(right.storms[step + 1], moment)
      one.toward(other, track).wind_at(district.town.toward(end, point))
    }))
  }

  most
}

// Tries a grid of three shares from 0 to 1, and then ever smaller ones round the best so far.
fn highest(grid: Int, wind_at: fn(F64, F64, F64) -> F64) -> F64 {
  var most = 0.0, best = (0.5, 0.5, 0.5), span = 0.5
  for _ in 0..16 {
    (xs, ys, zs) = (near(best.0, span, grid), near(best.1, span, grid), near(best.2, span, grid))
    for x in xs {
      for y in ys {
        for z in zs {
          wind = wind_at(x, y, z)
          if wind > most {
            most = wind
            best = (x, y, z)
          }
        }
      }
    }

    span *= 0.6
  }

  most
}

// `count` shares to each side of the middle, as far as `span` from it.
fn near(middle: F64, span: F64, count: Int) -> List<F64> {
  List.filled_by(2 * count + 1, i => (middle + span * F64(i - count) / F64(count)).clamp(0.0, 1.0))
}

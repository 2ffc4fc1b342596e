// The hour by which a district's worst wind has passed, so that crews may set out for it. Nobody
// knows what's down until then.
//
// A step's figure is the most that its wind could be, and overstates some steps more than others.
// So the worst wind may not come with the highest figure, and crews wait for both to be over.
import ./clock { Hour, step_count, steps_per_hour }
import ./closure { Winds }
import ./course { Course }
import ./exposure { Exposure }
import ./geometry { Point }
import ./islands { District }
import ./wind { Storm, profile }

// The exposure is the district's, on every track from `left` to `right`.
pub fn find_peak_over(district: District, exposure: Exposure, left: Course, right: Course) -> Hour {
  spec by_wind = worst_wind_over(district, exposure.figures, left, right)
  claim is_past_highest_figure(result, exposure)
  claim if exposure.peak() > district.poles.rating { result >= by_wind }
  claim result == highest_figure_over(exposure) or result == by_wind

  by_figures = highest_figure_over(exposure)

  // No crew sets out for poles that can't be damaged, so the slow search is left out for those.
  if exposure.peak() <= district.poles.rating { return by_figures }
  max(by_figures, worst_wind_over(district, exposure.figures, left, right))
}

pub spec fn is_past_highest_figure(hour: Int, exposure: Exposure) -> Bool {
  every step, figure in exposure.figures {
    if figure == exposure.peak() { step / steps_per_hour < hour }
  }
}

// The end of the last hour that has the highest figure.
fn highest_figure_over(exposure: Exposure) -> Hour {
  claim is_past_highest_figure(result, exposure)
  claim any step, figure in exposure.figures {
    figure == exposure.peak() and step / steps_per_hour == result - 1
  }

  highest = exposure.peak()
  last = exposure.figures.find_last_where(figure => figure == highest)
    else panic("the highest figure is in some step")
  last / steps_per_hour + 1
}

// A wind that's this close to a whole km/h may be taken as either side of it, whichever is later.
const tolerance = 0.05

// From this hour on, every track brings less than the worst wind, in whole km/h. Each step whose
// figure could hide that wind is halved, by its minutes, its tracks and the lines, until it's
// known.
fn worst_wind_over(district: District, figures: Winds, left: Course, right: Course) -> Hour {
  ends = district.line_ends()
  var worst = 0, found_in = 0
  for step in List.filled_by(step_count, i => i).sorted_by(step => -figures[step]) {
    if figures[step] <= worst { break }
    for end in ends {
      wind = Patch(left, right, step, district.town, end).surely_brings(worst)
      if wind > worst { found_in = step }
      worst = wind
    }
  }

  for step in reverse found_in + 1..step_count {
    if figures[step] < worst { continue }
    if ends.any(end => Patch(left, right, step, district.town, end).may_bring(worst)) {
      return step / steps_per_hour + 1
    }
  }

  found_in / steps_per_hour + 1
}

// Part of a line, for part of a step, on some of the tracks. The storm goes from `start` to `end`
// on the middle one, and on the outermost its eye is `start_spread` and `end_spread` to each side.
data Patch {
  start: Storm,
  end: Storm,
  start_spread: Point,
  end_spread: Point,
  from: Point,
  to: Point,
}

fn Patch.new(left: Course, right: Course, step: Int, from: Point, to: Point) -> Patch {
  start = left.storms[step].toward(right.storms[step], 0.5)
  end = left.storms[step + 1].toward(right.storms[step + 1], 0.5)
  Patch {
    start,
    end,
    start_spread: right.storms[step].eye - start.eye,
    end_spread: right.storms[step + 1].eye - end.eye,
    from,
    to,
  }
}

// The most wind, in whole km/h, that's found to blow in the patch, or `known` if that's more.
fn Patch.surely_brings(self, known: Int) -> Int {
  ceiling = @ceiling()
  if ceiling < F64(known + 1) { return known }
  sample = @sample()
  found = max(known, sample.floor().to_int_clamped())
  if ceiling - sample < tolerance { return found }
  (one, other) = @halves()
  if one.sample() >= other.sample() {
    other.surely_brings(one.surely_brings(found))
  } else {
    one.surely_brings(other.surely_brings(found))
  }
}

// It's only false if no part of the patch gets this wind.
fn Patch.may_bring(self, wind: Int) -> Bool {
  if @ceiling() < F64(wind) { return false }
  if @sample() >= F64(wind) - tolerance { return true }
  (one, other) = @halves()
  one.may_bring(wind) or other.may_bring(wind)
}

fn Patch.middle(self) -> Point { @from.toward(@to, 0.5) }
fn Patch.half_length(self) -> F64 { (@to - @from).length() / 2.0 }
fn Patch.spread(self) -> F64 { max(@start_spread.length(), @end_spread.length()) }

// A wind that really blows in the patch.
fn Patch.sample(self) -> F64 { max(@start.wind_at(@middle()), @end.wind_at(@middle())) }

// No part of the patch gets more wind than this.
fn Patch.ceiling(self) -> F64 {
  arms = [
    (@to - @from) / 2.0,
    (@end.eye - @start.eye) / 2.0,
    (@end_spread + @start_spread) / 2.0,
    (@end_spread - @start_spread) / 2.0,
  ]

  offset = @middle() - @start.eye.toward(@end.eye, 0.5)
  profile(
    max(@start.strength, @end.strength),
    @start.reach.joined(@end.reach).tight_distance(offset, arms),
  )
}

// Halves whichever of the minutes, the tracks and the line leaves the wind least certain.
fn Patch.halves(self) -> (Patch, Patch) {
  if @start.change_to(@end) > max(@spread(), @half_length()) {
    (storm, spread) = (@start.toward(@end, 0.5), @start_spread.toward(@end_spread, 0.5))
    (
      Patch { ..self, end: storm, end_spread: spread },
      Patch { ..self, start: storm, start_spread: spread },
    )
  } else if @spread() > @half_length() {
    (@side(-0.5), @side(0.5))
  } else {
    (Patch { ..self, to: @middle() }, Patch { ..self, from: @middle() })
  }
}

// The half of the tracks whose middle one is this share of the spread from the patch's.
fn Patch.side(self, share: F64) -> Patch {
  Patch {
    ..self,
    start: Storm { ..@start, eye: @start.eye + @start_spread * share },
    end: Storm { ..@end, eye: @end.eye + @end_spread * share },
    start_spread: @start_spread * 0.5,
    end_spread: @end_spread * 0.5,
  }
}

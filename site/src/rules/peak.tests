import ./plan { Drill, Plan }
import ./track { Strength, Track, Waypoint }

// When the worst wind is over at Lomi, if a storm stands over it with these strengths.
fn over_at_lomi(strengths: [(Hour, Strength)]) -> Hour {
  track = Track(strengths.map(((hour, strength)) => Waypoint {
    hour,
    x: 925,
    y: 472,
    strength,
    radii: [100; 4],
  }))

  plan = Plan(Drill { track, error: 0 })
  figures = plan.survey.at(:district(:lomi)).worst
  real_peak_over(:lomi, plan.course(:far_left), plan.course(:far_right), figures)
}

test "a wind that stays at its worst hasn't passed" {
  expect over_at_lomi([(0, 100), (10, 200), (50, 200), (96, 100)]) == 51
  expect over_at_lomi([(0, 200), (96, 200)]) == 96
}

test "a later wind is waited for if it's as bad, and not if it's 1 km/h less" {
  expect over_at_lomi([(0, 100), (10, 200), (30, 100), (70, 200), (96, 100)]) == 71
  expect over_at_lomi([(0, 100), (10, 200), (30, 100), (70, 199), (96, 100)]) == 11
}

test "fractions of a km/h don't count" {
  // The storm stands 50 km north of the top of Aluna's lines, at (505, 72). With a reach of 100 km,
  // the wind there falls from 100.75 to 100.25 km/h.
  track = Track([(0, 223), (96, 221)].map(((hour, strength)) => Waypoint {
    hour,
    x: 505,
    y: 22,
    strength,
    radii: [100; 4],
  }))

  expect Plan(Drill { track, error: 0 }).survey.at(:district(:aluna)).peak_over() == 96
}

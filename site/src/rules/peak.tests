import ./plan { Drill, Plan }
import ./samples { blow, exposure_to }
import ./track { Strength, Track, Waypoint }

// A storm that stands over Lomi, and has these strengths at these hours.
fn standing_over_lomi(strengths: [(Hour, Strength)]) -> Plan {
  track = Track(strengths.map(((hour, strength)) => Waypoint {
    hour,
    x: 925,
    y: 472,
    strength,
    radii: [100; 4],
  }))

  Plan(Drill { track, error: 0 })
}

fn over_at_lomi(strengths: [(Hour, Strength)]) -> Hour {
  plan = standing_over_lomi(strengths)
  figures = plan.survey.at(:district(:lomi)).figures
  worst_wind_over(:lomi, figures, plan.course(:far_left), plan.course(:far_right))
}

test "the highest figure can be on any of the five tracks, or between them" {
  on_one = exposure_to([blow(70, 630, 900), blow(40, 0, 3000), blow(95, 800, 1210)])
  between = Exposure([blow(70, 630, 900), blow(95, 800, 1000)], blow(120, 500, 1270), 60)
  expect highest_figure_over(on_one) == 21 and highest_figure_over(between) == 22
}

test "the worst wind is over by the later of the figures' hour and the wind's own" {
  // These figures are never below the wind, and are at their highest until hour 21.
  exposure = exposure_to([blow(200, 0, 96 * 60), blow(250, 800, 1210)])
  hours = [4, 29].map(worst_at => {
    course = standing_over_lomi([(0, 100), (worst_at, 200), (96, 100)]).course(:forecast)
    find_peak_over(:lomi, exposure, course, course)
  })

  expect hours == [21, 30]
}

test "a wind that stays at its worst hasn't passed" {
  expect over_at_lomi([(0, 100), (10, 200), (50, 200), (96, 100)]) == 51
  expect over_at_lomi([(0, 200), (96, 200)]) == 96
}

test "a later wind is waited for if it's as bad, and not if it's 1 km/h less" {
  expect over_at_lomi([(0, 100), (10, 200), (30, 100), (70, 200), (96, 100)]) == 71
  expect over_at_lomi([(0, 100), (10, 200), (30, 100), (70, 199), (96, 100)]) == 11
}

test "fractions of a km/h don't count" {
  // The storm stands 50 km north of the top of Aluna's lines, at (505, 72). With a reach of 100 km,
  // the wind there falls from 100.75 to 100.25 km/h.
  track = Track([(0, 223), (96, 221)].map(((hour, strength)) => Waypoint {
    hour,
    x: 505,
    y: 22,
    strength,
    radii: [100; 4],
  }))

  expect Plan(Drill { track, error: 0 }).survey.peak_over(:aluna) == 96
}

import ./closure { Closure }
import ./samples { closed_until, westward }

fn survey_along(y: Int, error: Int, limits: Limits = Limits {}) -> Survey {
  courses = Shift.all.map(shift => Course(westward(y), shift, error))
  Survey(courses, Cone(courses[0], courses[4]), limits)
}

test "a depot on the track is closed for ten hours each side of the eye" {
  // The eye passes Galang works, at x = 668, at 41:12.
  survey = survey_along(355, 0)
  expect survey.at(:depot(:galang_works)).closure == Closure { closes: 31, reopens: 52 }
  expect survey.at(:depot(:galang_works)).peak() == 220
  expect survey.at(:depot(:pandi_camp)).stays_open()
}

test "a ferry is closed while any of its route is at the ferries' own limit" {
  // It runs from x = 495 to x = 405. Winds of 40 km/h reach 122 km, which is from 46:17 to 79:43.
  survey = survey_along(375, 0, limits: Limits { crews: 120, ferries: 40 })
  expect survey.at(:ferry(:faro_kessa)).closure == Closure { closes: 46, reopens: 80 }
}

test "forecast error closes a depot that the forecast track misses" {
  expect survey_along(500, 0).at(:depot(:galang_works)).stays_open()
  expect survey_along(500, 40).at(:depot(:galang_works)).closing_track_count() == 1
}

test "the forecast ends in the storm if any one place is closed in its last hour" {
  expect not closed_until(places.map(place => (place, 95))).ends_in_storm()
  for place in places { expect closed_until([(place, 96)]).ends_in_storm() }
}

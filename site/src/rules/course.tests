import ./closure { Closure, closure_of }
import ./geometry { point }
import ./samples { westward }

fn is_at(storm: Storm, x: Int, y: Int) -> Bool { (storm.eye - point(x, y)).length() < 1e-6 }

test "a straight track is followed at an even pace" {
  course = Course(westward(400), :forecast, 50)
  expect is_at(course.storm_at(0), 1080, 400)
  expect is_at(course.storm_at(90), 1065, 400)
  expect is_at(course.storm_at(96 * 60), 120, 400)
}

test "a bent track passes through each waypoint at its hour, with its strength" {
  var track = westward(400)
  track.add_after(0, 700, 200)
  track.set_hour(1, 30)
  track.set_strength(1, 100)
  course = Course(track, :forecast, 50)
  expect is_at(course.storm_at(30 * 60), 700, 200)
  expect [0, 15, 30, 63].map(hour => course.storm_at(hour * 60).strength)
    == [220.0, 160.0, 100.0, 160.0]
}

test "a storm that's going west is shifted south for left and north for right, more each day" {
  for (shift, y) in [(Shift.far_left, 500), (:left, 450), (:right, 350), (:far_right, 300)] {
    course = Course(westward(400), shift, 25)
    expect is_at(course.storm_at(0), 1080, 400)
    expect is_at(course.storm_at(48 * 60), 600, (400 + y) / 2)
    expect is_at(course.storm_at(96 * 60), 120, y)
  }
}

test "a place 60 km off the track has gales while the eye is within 80 km of passing it" {
  // The eye passes x = 605 at 47:30, so gales last from 39:30 to 55:30.
  winds = Course(westward(400), :forecast, 0).winds_over([Spot { center: point(605, 460) }])
  expect closure_of(winds, 60) == Closure { closes: 39, reopens: 56 }
}

test "a storm that never moves keeps a place closed throughout" (shift: Shift) {
  var track = westward(400)
  track.move_to(1, 1080, 400)
  winds = Course(track, shift, 5).winds_over([Spot { center: point(1080, 450) }])
  expect closure_of(winds, 60) == Closure { closes: 0, reopens: 96 }
}

test "a small storm that crosses a place between two steps' ends still closes it" {
  track = Track([
    Waypoint { hour: 0, x: 1180, y: 400, strength: 70, radii: [30; 4] },
    Waypoint { hour: 3, x: 28, y: 400, strength: 70, radii: [30; 4] },
    Waypoint { hour: 96, x: 20, y: 400, strength: 70, radii: [30; 4] },
  ])

  // The eye goes 64 km in a step, and this is halfway through the first.
  place = point(1148, 400)
  course = Course(track, :forecast, 0)
  expect course.storms.all(storm => storm.wind_at(place) < 60.0)
  expect closure_of(course.winds_over([Spot { center: place }]), 60)
    == Closure { closes: 0, reopens: 1 }
}

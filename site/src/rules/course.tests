import ./clock { Hour }
import ./closure { Closure, closure_of }
import ./geometry { point }
import ./plan { ForecastError }
import ./samples { Stops, track_of, westward }
import ./scenarios { Scenario }
import ./wind { Reach }

fn is_at(storm: Storm, x: Int, y: Int) -> Bool { (storm.eye - point(x, y)).length() < 1e-6 }

test "a straight track is followed at an even pace" {
  course = Course(westward(400), :forecast, 50)
  expect is_at(course.storm_at(0), 1080, 400)
  expect is_at(course.storm_at(90), 1065, 400)
  expect is_at(course.storm_at(96 * 60), 120, 400)
}

test "a bent track passes through each waypoint at its hour, with its strength" {
  var track = westward(400)
  track.add_after(0, 700, 200)
  track.set_hour(1, 30)
  track.set_strength(1, 100)
  course = Course(track, :forecast, 50)
  expect is_at(course.storm_at(30 * 60), 700, 200)
  expect [0, 15, 30, 63].map(hour => course.storm_at(hour * 60).strength)
    == [220.0, 160.0, 100.0, 160.0]
}

test "a storm that's going west is shifted south for left and north for right, more each day" {
  for (shift, y) in [(Shift.far_left, 500), (:left, 450), (:right, 350), (:far_right, 300)] {
    course = Course(westward(400), shift, 25)
    expect is_at(course.storm_at(0), 1080, 400)
    expect is_at(course.storm_at(48 * 60), 600, (400 + y) / 2)
    expect is_at(course.storm_at(96 * 60), 120, y)
  }
}

fn through(stops: [(Hour, Int, Int)]) -> Track {
  Track(stops.map(((hour, x, y)) => Waypoint { hour, x, y, strength: 220, radii: [100; 4] }))
}

// Where the eye is on each tested track, from far left to far right, to the nearest kilometer.
fn eyes_at(track: Track, error: Int, hour: Hour) -> List<Point> {
  Shift.all.map(shift => {
    eye = Course(track, shift, error).storm_at(hour * 60).eye
    Point { x: eye.x.round(), y: eye.y.round() }
  })
}

// It goes west, north and then east. Each corner's neighbors are 400 km by 300 km apart, so the
// storm faces (-0.8, -0.6) at the first and (0.8, -0.6) at the second.
fn horseshoe() -> Track {
  through([(0, 1000, 700), (24, 600, 700), (60, 600, 400), (96, 1000, 400)])
}

test "on a bent track, each waypoint is shifted across the way that the storm faces there" {
  expect eyes_at(horseshoe(), 20, 24)
    == [point(588, 716), point(594, 708), point(600, 700), point(606, 692), point(612, 684)]
  expect eyes_at(horseshoe(), 20, 60)
    == [point(570, 360), point(585, 380), point(600, 400), point(615, 420), point(630, 440)]
  expect eyes_at(horseshoe(), 20, 96) == [320, 360, 400, 440, 480].map(y => point(1000, y))
}

test "between two corners, a track swings out in a curve" {
  // Halfway, a cubic Bézier is off its chord by 3/8 of its two pulls, which are each 80 km west.
  expect is_at(Course(horseshoe(), :forecast, 20).storm_at(42 * 60), 540, 550)
}

test "the forecast track turns through its waypoints without a kink" {
  course = Course(horseshoe(), :forecast, 80)
  minute = each(24, 60) * 60
  expect facing(course, minute - 10).dot(facing(course, minute)) > 0.999
}

test "when a storm sets off the way that it came, its tested tracks swing round in three hours" {
  track = through([(0, 1000, 400), (24, 600, 400), (48, 600, 400), (96, 1080, 400)])
  expect eyes_at(track, 48, 48) == [496, 448, 400, 352, 304].map(y => point(600, y))
  expect eyes_at(track, 48, 51) == [298, 349, 400, 451, 502].map(y => point(630, y))
}

// A jump would bring the storm's full strength to all that it jumped over.
test "on any track, a tested track never jumps" (stops: Stops, error: ForecastError, shift: Shift) {
  track = track_of(stops)
  (forecast, course) = (Course(track, :forecast, error), Course(track, shift, error))
  offs = List.filled_by(step_count + 1, step => course.storms[step].eye - forecast.storms[step].eye)
  for step in 0..step_count {
    // Ten degrees of a circle are 0.175 of its radius, and the shift grows by up to 0.56 km a step.
    expect (offs[step + 1] - offs[step]).length() <= 0.175 * offs[step].length() + 0.56
  }
}

fn facing(course: Course, minute: Minute) -> Point {
  (course.storm_at(minute + 10).eye - course.storm_at(minute).eye).direction()
}

test "in every hour of each ready-made storm, the tested tracks lie their share to its sides" {
  track = Scenario.all[each(0..Scenario.all.size)].track()
  forecast = Course(track, :forecast, 24)
  for (shift, km_an_hour) in [
    (Shift.far_left, -1.0),
    (:left, -0.5),
    (:right, 0.5),
    (:far_right, 1.0),
  ] {
    course = Course(track, shift, 24)
    for hour in 1..96 {
      ahead = facing(forecast, hour * 60)
      off = course.storm_at(hour * 60).eye - forecast.storm_at(hour * 60).eye
      rightward = ahead.x * off.y - ahead.y * off.x
      expect (rightward / (km_an_hour * F64(hour))).is_near(1.0, 0.001)
    }
  }
}

test "on any track, each tested track is always its share of the error off, and to its own side" (
  stops: Stops,
  error: ForecastError,
) {
  track = track_of(stops)
  forecast = Course(track, :forecast, error)
  for (shift, share) in [(Shift.far_left, -1.0), (:left, -0.5), (:right, 0.5), (:far_right, 1.0)] {
    course = Course(track, shift, error)
    var steady_minutes = 0
    for minute in 10..96 * 60 by 10 {
      wanted = share * F64(error) * F64(minute) / (24.0 * 60.0)
      off = course.storm_at(minute).eye - forecast.storm_at(minute).eye
      expect off.length().is_near(wanted.abs(), 0.5)

      // Just after a stop or a sharp turn, it's not plain which way is sideways.
      steady_minutes = if is_steady(forecast, minute) { steady_minutes + 10 } else { 0 }
      if steady_minutes < 4 * 60 { continue }
      ahead = facing(forecast, minute)
      expect (ahead.x * off.y - ahead.y * off.x).is_near(wanted, 0.5)
    }
  }
}

// The storm moves in the steps before and after this minute, and turns by under two degrees.
fn is_steady(course: Course, minute: Minute) -> Bool {
  here = course.storm_at(minute).eye
  course.storm_at(minute - 10).eye != here
    and course.storm_at(minute + 10).eye != here
    and facing(course, minute - 10).dot(facing(course, minute)) > 0.9995
}

test "a storm that stops is still shifted across the way that it was going" {
  northward = through([(0, 600, 780), (48, 600, 300), (96, 600, 300)])
  expect eyes_at(northward, 25, 96) == [500, 550, 600, 650, 700].map(x => point(x, 300))
  eastward =
    through([(0, 100, 700), (24, 100, 300), (48, 600, 300), (72, 600, 300), (96, 600, 300)])
  expect eyes_at(eastward, 20, 72) == [240, 270, 300, 330, 360].map(y => point(600, y))
  expect eyes_at(eastward, 20, 96) == [220, 260, 300, 340, 380].map(y => point(600, y))
}

test "a storm that hasn't moved yet is shifted across the way that it will first go" {
  waiting = through([(0, 600, 700), (24, 600, 700), (48, 600, 700), (72, 600, 300), (96, 100, 300)])
  expect eyes_at(waiting, 20, 24) == [580, 590, 600, 610, 620].map(x => point(x, 700))
}

test "on every tested track, strength and reach change evenly from one waypoint to the next" {
  track = Track([
    Waypoint { hour: 0, x: 1000, y: 400, strength: 100, radii: [100, 80, 60, 40] },
    Waypoint { hour: 40, x: 600, y: 500, strength: 220, radii: [220, 140, 90, 280] },
    Waypoint { hour: 96, x: 40, y: 100, strength: 120, radii: [90; 4] },
  ])

  // This is 1/32 of the way to the second waypoint, and halfway through a step.
  storm = Course(track, Shift.all[each(0..5)], 40).storm_at(75)
  Reach { north_east, south_east, south_west, north_west } = storm.reach
  expect [storm.strength, north_east, south_east, south_west, north_west].map(n => n.round_to(4))
    == [103.75, 103.75, 81.875, 60.9375, 47.5]
}

test "a wind that's a fraction below the limit doesn't close a place" {
  // Gales reach 100 km, so these get 60.04 and 59.88 km/h.
  course = Course(through([(0, 600, 400), (96, 600, 400)]), :forecast, 0)
  expect course.winds_over([Spot { center: Point { x: 600.0, y: 499.9 } }])[0] == 60
  expect course.winds_over([Spot { center: Point { x: 600.0, y: 500.1 } }])[0] == 59
}

test "a place 60 km off the track has gales while the eye is within 80 km of passing it" {
  // The eye passes x = 605 at 47:30, so gales last from 39:30 to 55:30.
  winds = Course(westward(400), :forecast, 0).winds_over([Spot { center: point(605, 460) }])
  expect closure_of(winds, 60) == Closure { closes: 39, reopens: 56 }
}

test "a storm that never moves keeps a place closed throughout" (shift: Shift) {
  var track = westward(400)
  track.move_to(1, 1080, 400)
  winds = Course(track, shift, 5).winds_over([Spot { center: point(1080, 450) }])
  expect closure_of(winds, 60) == Closure { closes: 0, reopens: 96 }
}

test "a small storm that crosses a place between two steps' ends still closes it" {
  track = Track([
    Waypoint { hour: 0, x: 1180, y: 400, strength: 70, radii: [30; 4] },
    Waypoint { hour: 3, x: 28, y: 400, strength: 70, radii: [30; 4] },
    Waypoint { hour: 96, x: 20, y: 400, strength: 70, radii: [30; 4] },
  ])

  // The eye goes 64 km in a step, and this is halfway through the first.
  place = point(1148, 400)
  course = Course(track, :forecast, 0)
  expect course.storms.all(storm => storm.wind_at(place) < 60.0)
  expect closure_of(course.winds_over([Spot { center: place }]), 60)
    == Closure { closes: 0, reopens: 1 }
}

import random
import ./clock { steps_per_hour }
import ./geometry { point }
import ./islands { Place }
import ./plan { ForecastError }
import ./samples { Stops, track_of, westward }
import ./track { Track, Waypoint }

fn winds_between(track: Track, error: Int, spots: [Spot]) -> Winds {
  Cone(Course(track, :far_left, error), Course(track, :far_right, error)).winds_over(spots)
}

test "a place inside the cone gets the wind of the track that runs straight over it" {
  // At Wed 00:00 the eyes lie along x = 600, and then go west. These are 0, 40, 50 and 200 km east.
  y = each(290, 400, 523)
  winds = [600, 640, 650, 800].map(x => {
    winds_between(westward(400), 80, [Spot { center: point(x, y) }])[48 * steps_per_hour]
  })

  expect winds == [220, 120, 100, 15]
}

test "a lopsided storm's worst track isn't the nearest one" {
  // Gales reach 175 km due east. They get furthest east, to 260.7 km, from an eye that's 140 km to
  // the south, since they reach 320 km to the north-east.
  track = Track([
    Waypoint { hour: 0, x: 1080, y: 400, strength: 220, radii: [320, 30, 30, 30] },
    Waypoint { hour: 96, x: 120, y: 400, strength: 220, radii: [320, 30, 30, 30] },
  ])

  gale_at = [860, 861].map(
    x => winds_between(track, 80, [Spot { center: point(x, 300) }])[48 * steps_per_hour] >= 60
  )
  expect gale_at == [true, false]
}

test "a storm that's growing fast is taken at its widest in each step" {
  // By Wed 03:00 the eyes lie along x = 570, and gales reach 320 km, which is 16 more than a step
  // ago.
  track = Track([(0, 30), (48, 30), (51, 320), (96, 320)].map(((hour, radius)) => Waypoint {
    hour,
    x: 1080 - 10 * hour,
    y: 400,
    strength: 220,
    radii: [radius; 4],
  }))

  winds = winds_between(track, 80, [Spot { center: point(252, 430) }])
  expect winds[51 * steps_per_hour - 2] < 60 <= winds[51 * steps_per_hour - 1]
}

test "with no error, there's nothing between the tracks" (stops: Stops, place: Place) {
  expect winds_between(track_of(stops), 0, place.spots()).all(wind => wind == 0)
}

// The islands are seldom where a slip would show, so this puts spots all round the storm itself.
test "no eye in the cone brings any part of a spot more than the cone's wind or a far track's" (
  stops: Stops,
  error: ForecastError,
  seed: u64,
) {
  set_time_limit(120s)
  track = track_of(stops)
  (left, right) = (Course(track, :far_left, error), Course(track, :far_right, error))
  cone = Cone(left, right)
  var rng = random.new(seed)
  for _ in 0..100 {
    minute = rng.below(96 * 60)
    (one, other) = (left.storm_at(minute), right.storm_at(minute))
    place = one.eye.toward(other.eye, rng.float()) + compass(rng.float()) * (300.0 * rng.float())
    radius = F64(rng.below(2)) * 5.0
    spots = [Spot { center: place + compass(rng.float()) * radius, radius }]
    most = [cone.winds_over(spots), left.winds_over(spots), right.winds_over(spots)]
    for i in 0..=400 {
      wind = one.toward(other, F64(i) / 400.0).wind_at(place)
      expect most.any(winds => wind < F64(winds[minute / 10] + 1) + 1e-9)
    }
  }
}

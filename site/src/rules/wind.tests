import ./geometry { cover, point }

const lopsided = Storm {
  eye: point(0, 0),
  strength: 220.0,
  reach: Reach { north_east: 200.0, south_east: 150.0, south_west: 50.0, north_west: 100.0 },
}

test "gales end at each quadrant's own reach" {
  for (quadrant, reach) in [
    (Quadrant.north_east, 200.0),
    (:south_east, 150.0),
    (:south_west, 50.0),
    (:north_west, 100.0),
  ] {
    expect lopsided.wind_at(quadrant.axis() * reach).is_near(60.0, 1e-6)
  }
}

test "due north, where the reach is 150 km, the wind falls away from the core" {
  winds = [0, 30, 50, 75, 150, 300].map(km => lopsided.wind_at(point(0, -km)).round())
  expect winds == [220.0, 220.0, 140.0, 100.0, 60.0, 15.0]
}

test "an edge is where the wind is just that strong" (wind: u8, x: i8, y: i8) {
  if wind == 0 { return }
  match lopsided.edge(F64(wind), point(x, y).direction()) {
    some(edge) => expect lopsided.wind_at(edge).is_near(F64(wind), 1e-6)
    none => expect wind > 220
  }
}

data Sample { x: i8, y: i8, extra_strength: u8, reach: [u8; 4] }

fn Sample.storm(self) -> Storm {
  radii = @reach.map(km => 30.0 + F64(km))
  Storm {
    eye: point(@x, @y),
    strength: 65.0 + F64(@extra_strength),
    reach: Reach {
      north_east: radii[0],
      south_east: radii[1],
      south_west: radii[2],
      north_west: radii[3],
    },
  }
}

test "no moment of a step brings any point of a line more wind than the ceiling" (
  start: Sample,
  later: Sample,
  pace: u8,
  line: [i8; 4],
) {
  end = start.storm().toward(later.storm(), 1.0 / (1.0 + F64(pace % 40)))
  (from, to) = (point(line[0], line[1]) * 2.0, point(line[2], line[3]) * 2.0)
  ceiling = Stride(start.storm(), end).ceiling(cover(from, to))
  for moment in 0..=8 {
    storm = start.storm().toward(end, F64(moment) / 8.0)
    for along in 0..=100 {
      expect storm.wind_at(from.toward(to, F64(along) / 100.0)) <= ceiling + 1e-6
    }
  }
}

test "a spot's far side can catch a longer reach than its center does" {
  spot = Spot { center: point(0, 110), radius: 10.0 }
  ceiling = Stride(lopsided, lopsided).ceiling([spot])
  for degrees in 0..360 {
    angle = F64(degrees).to_radians()
    rim = spot.center + Point { x: angle.cos(), y: angle.sin() } * spot.radius
    expect lopsided.wind_at(rim) <= ceiling
  }
}

test "at a usual pace, the ceiling is close to the real wind" {
  end = Storm { ..lopsided, eye: point(-2, 0) }
  ceiling = Stride(lopsided, end).ceiling(cover(point(0, -150), point(0, -250)))
  expect 60.0 <= ceiling < 63.0
}

test "no point within the arms of an offset is fewer reaches away than is allowed for" (
  sample: Sample,
  offset: (i8, i8),
  tips: [(i8, i8); 2],
  shrink: u8,
) {
  reach = sample.storm().reach
  middle = point(offset.0, offset.1)
  arms = tips.map(((x, y)) => point(x, y) / F64(1 + shrink % 64))
  fewest = reach.tight_distance(middle, arms)
  for i in -10..=10 {
    for j in -10..=10 {
      place = middle + arms[0] * (F64(i) / 10.0) + arms[1] * (F64(j) / 10.0)
      expect fewest <= place.length() / reach.toward(place.direction()) + 1e-9
    }
  }
}

test "roads stay on one island, and ferries go between two" {
  expect roads.all(road => road.from.island == road.to.island)
  expect Ferry.all.all(ferry => ferry.from.island != ferry.to.island)
}

// A journey's drive is only checked against the districts at its two ends.
test "the spots of two districts cover the whole road between them" (along: u8) {
  for road in roads {
    on_road = road.from.town.toward(road.to.town, F64(along) / 255.0)
    spots = Place.district(road.from).spots() + Place.district(road.to).spots()
    expect spots.any(spot => (spot.center - on_road).length() <= spot.radius + 1e-9)
  }
}

test "a district's lines go to its corner, its neighbor, its pier and its depot" {
  expect District.pandi.line_ends()
    == [point(790, 736), Point { x: 771.5, y: 673.5 }, point(865, 680), point(836, 747)]
}

fn watches(place: Place, from: Point, to: Point) -> Bool {
  spots = place.spots()
  every percent in 0..=100 {
    on_line = from.toward(to, F64(percent) / 100.0)
    spots.any(spot => (spot.center - on_line).length() <= spot.radius + 1e-9)
  }
}

test "every crossing is watched from town to pier, over the water, and on to the next town" {
  ferry = Ferry.all[each(0..Ferry.all.size)]
  expect watches(:district(ferry.from), ferry.from.town, ferry.from_pier)
  expect watches(:ferry(ferry), ferry.from_pier, ferry.to_pier)
  expect watches(:district(ferry.to), ferry.to_pier, ferry.to.town)
}

test "every depot is watched, and so is the drive from it to town" {
  depot = Depot.all[each(0..Depot.all.size)]
  expect watches(:depot(depot), depot.position, depot.position)
  expect watches(:district(depot.district), depot.position, depot.district.town)
}

test "every district is watched out to its corner, and halfway along each of its roads" {
  for district in District.all {
    expect watches(:district(district), district.town, district.corner)
  }

  for road in roads {
    halfway = (road.from.town + road.to.town) / 2.0
    for district in [road.from, road.to] {
      expect watches(:district(district), district.town, halfway)
    }
  }
}

test "no place is closed by wind that's more than 5 km from its lines or its route" {
  for place in places {
    lines: List<(Point, Point)> = match place {
      :district(district) => district.line_ends().map(end => (district.town, end))
      :depot(depot) => [(depot.position, depot.position)]
      :ferry(ferry) => [(ferry.from_pier, ferry.to_pier)]
    }

    for spot in place.spots() {
      expect spot.radius <= 5.0 and lines.any(((from, to)) => is_between(spot.center, from, to))
    }
  }
}

fn is_between(middle: Point, from: Point, to: Point) -> Bool {
  ((middle - from).length() + (to - middle).length()).is_near((to - from).length(), 1e-9)
}

test "the districts have no lines but those to corners, roads, piers and depots" {
  expect District.all.sum(district => Int(district.line_ends().size))
    == District.all.size + 2 * roads.size + 2 * Ferry.all.size + Depot.all.size
}

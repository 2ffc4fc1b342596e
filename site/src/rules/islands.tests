test "roads stay on one island, and ferries go between two" {
  expect roads.all(road => road.from.island == road.to.island)
  expect Ferry.all.all(ferry => ferry.from.island != ferry.to.island)
}

// A journey's drive is only checked against the districts at its two ends.
test "the spots of two districts cover the whole road between them" (along: u8) {
  for road in roads {
    on_road = road.from.town.toward(road.to.town, F64(along) / 255.0)
    spots = Place.district(road.from).spots() + Place.district(road.to).spots()
    expect spots.any(spot => (spot.center - on_road).length() <= spot.radius + 1e-9)
  }
}

test "a district's lines go to its corner, its neighbor, its pier and its depot" {
  expect District.pandi.line_ends()
    == [point(790, 736), Point { x: 771.5, y: 673.5 }, point(865, 680), point(836, 747)]
}

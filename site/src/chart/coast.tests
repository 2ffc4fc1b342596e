import ../rules/islands { Depot, Ferry }

// Whether a ray going east from here crosses the outline an odd number of times.
fn is_inside(here: Point, outline: [Point]) -> Bool {
  var crossings = 0
  for i, from in outline {
    to = outline[(i + 1) % outline.size]
    if (from.y > here.y) == (to.y > here.y) { continue }
    if from.toward(to, (here.y - from.y) / (to.y - from.y)).x > here.x { crossings += 1 }
  }

  crossings % 2 == 1
}

// The claims go by the tables to tell a drive from a crossing, so those have to match the chart.
test "every town and depot is drawn in its own district, on the island that its table gives" {
  for district in District.all { expect is_inside(district.town, area(district)) }
  for depot in Depot.all { expect is_inside(depot.position, area(depot.district)) }
}

test "every ferry has a pier on the shore of each island that it joins" {
  for ferry in Ferry.all {
    expect coast(ferry.from.island).has(ferry.from_pier)
    expect coast(ferry.to.island).has(ferry.to_pier)
  }
}

import test_tabs { BrowserTab, css }
import ../rules/plan { Drill }
import ../rules/samples { drill_of, harmless_drill, lingering_drill, no_safe_site_drill }
import ../rules/survey { Limits }
import ../steps { is_inside, open_repairs }

with test_tabs

fn orders(tab: BrowserTab, crew: Int) -> List<Text> {
  tab.click(css(".crew[data-crew='{crew}'] summary"))
  tab.texts(css(".crew[open] li > *")).chunks(2).map(parts => parts.join(": "))
}

test "a crew's bar opens to each leg, stint and rest, with its times" {
  tab = open_repairs(drill_of(:crossing))
  expect tab.count(css(".crew .week")) == 6 and tab.count(css(".crew[open]")) == 0
  expect orders(tab, 5) == [
    "Tue 04:00 to Tue 05:00: Drive to Pandi, 1 h",
    "Tue 18:00 to Wed 01:00: Ferry to Lomi, 7 h",
    "Wed 01:00 to Wed 09:00: Work at Lomi, 8 h",
    "Wed 09:00 to Wed 13:00: Ferry to Hinala, 4 h",
    "Wed 13:00 to Wed 15:00: Drive to Galang, 2 h",
    "Wed 15:00 to Wed 19:00: Work at Galang, 4 h",
    "Wed 19:00 to Thu 03:00: Rest at Galang, 8 h",
    "Thu 03:00 to Thu 05:00: Work at Galang, 2 h",
    "Thu 05:00 to Thu 07:00: Drive to Faro, 2 h",
    "Thu 07:00 to Thu 17:00: Work at Faro, 10 h",
    "Thu 17:00 to Fri 01:00: Rest at Faro, 8 h",
  ]

  firsts =
    [1, 2, 3].map(crew => orders(tab, crew).first_where(line => line.contains("Work")) else "")
  expect firsts == [
    "Wed 21:00 to Thu 09:00: Work at Faro, 12 h",
    "Wed 01:00 to Wed 13:00: Work at Lomi, 12 h",
    "Wed 13:00 to Thu 01:00: Work at Galang, 12 h",
  ]
}

// The hours of the week that these parts of crew 5's bar span on the screen.
fn spans(tab: BrowserTab, class: Str) -> List<(F64, F64)> {
  week = tab.bounding_box(css("[data-crew='5'] .week"))
  tab.bounding_boxes(css("[data-crew='5'] .{class}")).map(
    box => (
      ((box.x - week.x) / week.width * 168.0).round(),
      ((box.x + box.width - week.x) / week.width * 168.0).round(),
    )
  )
}

test "a bar has travel, work and rest at their own hours, under the days' names" {
  tab = open_repairs(drill_of(:crossing))
  expect spans(tab, "work") == [(49.0, 57.0), (63.0, 67.0), (75.0, 77.0), (79.0, 89.0)]
  expect spans(tab, "rest") == [(67.0, 75.0), (89.0, 97.0)]
  expect spans(tab, "travel")[1..] == [(42.0, 49.0), (57.0, 61.0), (61.0, 63.0), (77.0, 79.0)]
  expect spans(tab, "now")[0].0 == 38.0
  expect tab.texts(css(".days span")) == ["Mon", "Tue", "Wed", "Thu", "Fri", "Sat", "Sun"]
  (days, week) = (tab.bounding_box(css(".days")), tab.bounding_box(css("[data-crew='5'] .week")))
  expect days.x.is_near(week.x, 0.5) and days.width.is_near(week.width, 0.5)
}

test "a crew with no stint stands by" {
  (drill, first_idle) = each(
    (Drill { ..drill_of(:crossing), crew_count: 12 }, 12),
    (lingering_drill(), 4),
    (Drill { ..drill_of(:recurving, error: 40), crew_count: 5 }, 5),
    (Drill { ..drill_of(:stalling), limits: Limits { crews: 120 } }, 6),
    (no_safe_site_drill(), 1),
    (harmless_drill(), 1),
  )
  tab = open_repairs(drill)
  var expected = List<Text>()
  for crew in first_idle..=drill.crew_count { expected.extend(["Crew {crew}", "Stands by"]) }
  expect tab.texts(css(".idle > *")) == expected
  expect tab.count(css("[data-crew]")) == drill.crew_count
}

test "at 1280 by 720, all of the first storm's plan shows without scrolling" {
  tab = open_repairs(drill_of(:crossing))
  tab.resize(1280, 720)
  expect is_inside(tab.bounding_box(css("[data-crew='6']")), tab.bounding_box(css(".panel")))
}

test "at 1280 by 720, the tabs and the plan fit the panel's width, and no order is broken" {
  tab = open_repairs(Drill { ..drill_of(:giant), crew_count: 12 })
  tab.resize(1280, 720)
  panel = tab.bounding_box(css("aside"))
  expect tab.bounding_boxes(css("[role=tab], .headline")).all(box => is_inside(box, panel))
  _ = orders(tab, 1)
  expect not tab.overflows_horizontally(css("[role=tablist], .panel, .districts"))
  expect tab.bounding_boxes(css(".crew[open] li")).all(line => line.height < 24.0)
}

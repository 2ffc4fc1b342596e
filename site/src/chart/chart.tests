import test_tabs { BrowserTab, css }
import ../rules/samples { uncertain_drill }
import ../steps { open_drill, open_westward }

with test_tabs

test "a district is drawn closed from its closing hour up to its reopening hour" {
  // Nuvo has gales from 07:30 on Tuesday to 15:08 on Wednesday.
  tab = open_westward(650)
  for (minute, status, words) in [
    (31 * 60 - 10, "closing", "closes Tue 07:00"),
    (31 * 60, "closed", "opens Wed 16:00"),
    (64 * 60 - 10, "closed", "opens Wed 16:00"),
    (64 * 60, "reopened", "opened Wed 16:00"),
  ] {
    tab.type("Time", "{minute}")
    expect tab.count(css(".district.is-{status}[data-place=nuvo]")) == 1
    expect tab.texts(css(".label[data-place=nuvo] .time")) == [words]
  }
}

test "only the ferries near the storm are drawn closed" {
  tab = open_westward(650)
  tab.type("Time", "{40 * 60}")
  expect tab.attribute(css(".ferry.is-closed"), "data-place") == "iloa_nuvo"
  expect tab.attribute(css(".ferry.is-reopened"), "data-place") == "lomi_pandi"
}

fn eye(tab: BrowserTab) -> Text {
  "{tab.attribute(css(".eye"), "cx") else ""} {tab.attribute(css(".eye"), "cy") else ""}"
}

test "the storm is drawn on the chosen track, with a ring for each limit" {
  tab = open_westward(400, error: 30)
  tab.type("Time", "{48 * 60}")
  expect eye(tab) == "600 400"
  expect tab.attribute(css(".crew-limit"), "d")?.starts_with("M700 400L") == true
  expect tab.attribute(css(".ferry-limit"), "d")?.starts_with("M709.5 400L") == true
  tab.click("Far right")
  expect eye(tab) == "600 340"
  expect tab.attribute(css(".track.shown"), "d")?.ends_with("L120 280") == true
}

test "the swath runs from the first waypoint's ring to the last one's" {
  tab = open_westward(400)
  swath = tab.attribute(css(".swath"), "d") else ""
  expect swath.starts_with("M1180 400L") and swath.contains("ZM220 400L")
}

test "the rings, the swath and the legend follow the drill's own limits" {
  // Winds of 70 km/h reach 80 km, and those of 45 km/h reach 115.5 km.
  tab = open_drill(uncertain_drill())
  tab.type("Time", "{48 * 60}")
  tab.click("Far right")
  expect tab.attribute(css(".crew-limit"), "d")?.starts_with("M680 590L") == true
  expect tab.attribute(css(".ferry-limit"), "d")?.starts_with("M715.5 590L") == true
  expect tab.attribute(css(".swath"), "d")?.contains("ZM200 530L") == true
  expect tab.texts(css(".legend li:has(.ring)")) == ["Crews stop at 70 km/h", "Ferries at 45"]
}

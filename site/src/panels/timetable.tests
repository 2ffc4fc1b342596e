import test_tabs { BrowserTab, css }
import ../rules/plan { Drill }
import ../rules/samples { uncertain_drill, westward }
import ../steps { open_drill, open_westward }

with test_tabs

fn lines(tab: BrowserTab) -> List<Text> {
  (closes, reopens) = (tab.texts(css(".closes")), tab.texts(css(".reopens")))
  names = tab.texts(css("td .place"))
  List.filled_by(names.size, i => "{names[i]}: {closes[i]}, {reopens[i]}")
}

test "ferries are listed in the order that they close, each rounded outward" {
  // Their 50 km/h lasts from hour 7.8 to 32.03, 34.4 to 53.6, 54.4 to 84.5 and 71.4 to 89.7.
  // The storm meets the second and fourth side on, so their spots' 5 km start them half an hour
  // sooner.
  tab = open_westward(650)
  tab.click("Closing times")
  tab.click("Ferries")
  expect lines(tab).size == 10
  expect lines(tab)[..5] == [
    "Lomi–Pandi ferry: Mon 07:00, Tue 09:00",
    "Iloa–Nuvo ferry: Tue 09:00, Wed 06:00",
    "Mirra–Quilo ferry: Wed 06:00, Thu 13:00",
    "Kessa–Quilo ferry: Wed 22:00, Thu 18:00",
    "Aluna–Jari ferry: Stays open, –",
  ]
}

test "depots and districts have their own lists" {
  tab = open_westward(650)
  tab.click("Closing times")
  tab.click("Depots")
  expect lines(tab).size == 8 and lines(tab)[1] == "Mirra mill: Wed 02:00, Wed 20:00"
  tab.click("Districts")
  expect lines(tab).size == 17 and lines(tab)[2] == "Nuvo: Tue 07:00, Wed 16:00"
  tab.click("Place")
  expect lines(tab)[0] == "Aluna: Stays open, –"
}

test "a place that's still windy as the forecast ends gets no reopening time" {
  var track = westward(650)
  track.move_to(1, 288, 650)
  tab = open_drill(Drill { track, error: 0 })
  tab.click("Closing times")
  tab.click("Districts")
  expect lines(tab).any(line => line.starts_with("Quilo") and line.ends_with("Fri or later"))
  tab.type("Time", "5760")
  expect tab.texts(css(".label[data-place=quilo] .time")) == ["stays closed"]
}

test "a bar shows the closure on any track, and on the forecast track within it" {
  tab = open_westward(650)
  tab.click("Closing times")
  for bar in ["any-track", "forecast"] {
    expect tab.attribute(css("tr:has([data-name=Nuvo]) .{bar}"), "x") == "31"
    expect tab.attribute(css("tr:has([data-name=Nuvo]) .{bar}"), "width") == "33"
  }

  // The forecast track passes 145 km from Galang works, and only a shifted one closes it.
  shifted = open_westward(500, error: 40)
  shifted.click("Closing times")
  shifted.click("Depots")
  expect shifted.count(css(`tr:has([data-name="Galang works"]) .any-track`)) == 1
  expect shifted.count(css(`tr:has([data-name="Galang works"]) .forecast`)) == 0
}

test "places sort by when they close or reopen on any track" {
  tab = open_drill(uncertain_drill())
  tab.click("Closing times")
  tab.click("Districts")
  expect tab.texts(css("td .place"))[..6] == ["Pandi", "Osha", "Nuvo", "Iloa", "Mirra", "Quilo"]
  tab.click("Reopens")
  expect tab.texts(css("td .place"))[..6] == ["Pandi", "Iloa", "Osha", "Nuvo", "Mirra", "Quilo"]
}

test "a district that only a shifted track closes is marked closed, here and on the chart" {
  // The forecast track passes 125 km from Iloa's lines, and the far right one 73 km, on Tuesday.
  tab = open_drill(uncertain_drill())
  tab.type("Time", "{43 * 60}")
  tab.click("Closing times")
  expect tab.texts(css(".place.is-closed")) == ["Osha", "Iloa–Nuvo ferry", "Nuvo", "Iloa"]
  expect tab.texts(css(".label.is-closed .name")) == ["Iloa", "Nuvo", "Osha"]
  expect tab.count(css(".district.is-closed[data-place=iloa]")) == 1
}

import test_tabs { css }
import ./rules/samples { lingering_drill, uncertain_drill }
import ./rules/scenarios { Scenario }
import ./rules/survey { Limits }
import ./steps { open_drill }

// Its closing times were checked apart from the page, from exact distances to each line and route.
// The Iloa–Nuvo and Kessa–Quilo ferries are met side on, so their spots close them an hour sooner.
// Tracks between the five bring Mirra just the limit at Thu 01:00, and its mill at Wed 03:00 and
// Wed 19:00, so each of those rounds outward.
const expected: Str = embed "golden/briefing.txt"

test "the briefing has every site, each leg from the best, and each closure on any track"
    with test_tabs {
  tab = open_drill(uncertain_drill())
  tab.click("Far right")
  tab.click("Emba wharf")
  tab.click("Download a briefing")
  expect tab.downloads()[0].text() == expected
}

test "the timetable and the chart give the briefing's times, whichever track is shown"
    with test_tabs {
  tab = open_drill(uncertain_drill())
  tab.click(each("Forecast", "Far left"))
  tab.type("Time", "0")
  tab.click("Closing times")
  for place in places {
    name = place.label()
    line = expected.lines().last_where(line => line.starts_with("  {name}  ")) else panic("no line")
    times = line[name.size + 2..].trim()
    (closes, reopens) = (times.strip_prefix("Closed ") else times).cut_text(" to ")
    row = "tr:has([data-name='{name}'])"
    expect tab.texts(css("{row} .closes, {row} .reopens")) == [closes, reopens else "–"]

    tip = "{name}: {times}"
    match place {
      :district(district) => {
        label = if reopens is none { "" } else { "closes {closes}" }
        expect tab.texts(css(".label[data-place={district.name}] .time")).join("") == label
      }
      :depot(depot) => expect tab.attribute(css("[data-place={depot.name}]"), "data-tip") == tip
      :ferry(ferry) => expect tab.attribute(css("[data-place={ferry.name}]"), "data-tip") == tip
    }
  }
}

test "when the forecast ends in mid-storm, the page's verdict and the briefing's end by saying so"
    with test_tabs {
  tab = open_drill(lingering_drill())
  expect tab.texts(css(".verdict h2")) == ["Stage crews at Pandi camp"]
  verdict = tab.texts(css(".verdict p"))[0]
  expect verdict.ends_with(
    ". The forecast ends with the storm still over the islands, so a site that's safe until then may be hit later."
  )
  tab.click("Closing times")
  expect tab.texts(css("tr:has([data-name='Iloa–Nuvo ferry']) .reopens")) == ["Fri or later"]
  tab.click("Download a briefing")
  expect tab.downloads()[0].text().lines()[2] == "Stage crews at Pandi camp. {verdict}"
}

test "when no depot is safe, the briefing names no site and no journey" {
  drill = Drill { track: Scenario.giant.track(), error: 80, limits: Limits { crews: 40 } }
  expect briefing(drill, Plan(drill)).lines()[2..9] == [
    "No staging site is safe. Every depot gets 40 km/h or more on at least one tested track. Hold crews off the islands.",
    "",
    "Assumptions",
    "  Crews stop at 40 km/h, and ferries at 50 km/h.",
    "  The track may stray 80 km a day to either side.",
    "",
    "Closing times, on any tested track",
  ]
}

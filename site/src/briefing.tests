import test_tabs { css, open_tab }
import ./rules/islands { Depot }
import ./rules/samples {
  drill_of, harmless_drill, lingering_drill, no_safe_site_drill, uncertain_drill,
}
import ./steps { download_briefing, open_drill, open_westward }

// Its closing times were checked apart from the page, from exact distances to each line and route.
// The Iloa–Nuvo and Kessa–Quilo ferries are met side on, so their spots close them an hour sooner.
// Tracks between the five bring Mirra just the limit at Thu 01:00, and its mill at Wed 03:00 and
// Wed 19:00, so each of those rounds outward. Its repairs are those of the model in
// rules/repairs_model.tests.
const expected: Str = embed "golden/briefing.txt"

test "the briefing has every site, each leg from the staging site, and each closure on any track"
    with test_tabs {
  tab = open_drill(uncertain_drill())
  tab.click("Far right")
  tab.click("Emba wharf")
  expect download_briefing(tab) == expected
}

test "the briefing gives an unreached line no time, and lists every place" with test_tabs {
  tab = open_westward(650)
  text = download_briefing(tab)
  expect text.contains("Stage crews at Galang works.")
  expect text.contains("Crews stop at 60 km/h, and ferries at 50 km/h.")
  expect text.contains("To Osha: Wed 12:00\n    Tue 20:00  Drive to Galang, 1 h\n")
  expect text.contains("To Quilo: Not within the forecast\n")
  expect text.contains("\n  Nuvo                  Closed Tue 07:00 to Wed 16:00\n")
  expect text.lines().count(line => line.contains("Closed ") or line.contains("Stays open")) == 35
}

test "the timetable and the chart give the briefing's times, whichever track is shown"
    with test_tabs {
  tab = open_drill(uncertain_drill())
  tab.click(each("Forecast", "Far left"))
  tab.type("Time", "0")
  tab.click("Closing times")
  for place in places {
    name = place.label()
    line = expected.lines().last_where(line => line.starts_with("  {name}  ")) else panic("no line")
    times = line[name.size + 2..].trim()
    (closes, reopens) = (times.strip_prefix("Closed ") else times).cut_text(" to ")
    row = "tr:has([data-name='{name}'])"
    expect tab.texts(css("{row} .closes, {row} .reopens")) == [closes, reopens else "–"]

    tip = "{name}: {times}"
    match place {
      :district(district) => {
        label = if reopens is none { "" } else { "closes {closes}" }
        expect tab.texts(css(".label[data-place={district.name}] .time")).join("") == label
      }
      :depot(depot) => expect tab.attribute(css("[data-place={depot.name}]"), "data-tip") == tip
      :ferry(ferry) => expect tab.attribute(css("[data-place={ferry.name}]"), "data-tip") == tip
    }
  }
}

test "when the forecast ends in mid-storm, the page's verdict and the briefing's end by saying so"
    with test_tabs {
  tab = open_drill(lingering_drill())
  expect tab.texts(css(".verdict h2")) == ["Stage crews at Pandi camp"]
  reason = tab.texts(css(".verdict p"))[0]
  expect reason.ends_with(
    ". The forecast ends with the storm still over the islands, so a site that's safe until then may be hit later."
  )
  tab.click("Closing times")
  expect tab.texts(css("tr:has([data-name='Iloa–Nuvo ferry']) .reopens")) == ["Fri or later"]
  expect download_briefing(tab).lines()[2] == "Stage crews at Pandi camp. {reason}"
}

test "when no depot is safe, the briefing names no site and no journey" {
  drill = no_safe_site_drill()
  lines = briefing(drill, Plan(drill)).lines()
  expect lines[2]
    == "No staging site is safe. Every depot gets 40 km/h or more on at least one tested track. Hold crews off the islands."
  expect lines[3..5] == ["", "The storm's waypoints"]
  expect lines[15..22] == [
    "",
    "Assumptions",
    "  Crews stop at 40 km/h, and ferries at 50 km/h.",
    "  The track may stray 80 km a day to either side.",
    "",
    "Repairs",
    "  No repairs are planned without a safe site.",
  ]

  expect lines[22..38].has("  Lomi: 66 crew-hours, with 66 crew-hours left")
  expect lines[38..48].join("|")
    == "|Crews' orders|"
      + [1, 2, 3, 4, 5, 6].map(crew => "  Crew {crew}: Stands by|").join("")
      + "|Closing times, on any tested track"
}

test "when nothing is damaged, the briefing has no times for its sites and no journeys" {
  drill = harmless_drill()
  text = briefing(drill, Plan(drill))
  expect text.lines()[2].starts_with("Stage crews at Aluna yard. ")
  expect text.contains("""
    Safe sites, with average arrival
      Aluna yard
      Corvo airfield
      Emba wharf
      Galang works
      Jari quarry
      Quilo school

    Repairs
      No repairs are needed.

    """)
  expect text.lines().count(line => line.ends_with(": Stands by")) == 6
}

test "the briefing says which storm it's for, and has the repairs that the tab shows"
    with test_tabs {
  tab = open_tab("/")
  text = download_briefing(tab)
  expect text.lines().count(line => line.starts_with("     Reach ")) == 5
  expect text.contains("""
      C  Tue 14:00, at (750, 462), with 205 km/h
         Reach 200 km north-east, 150 km south-east, 115 km south-west, 160 km north-west
    """)
  expect text.contains("""
    Repairs
      With 6 crews, all power is back by Fri 05:00. This assumes calm after the forecast ends.
      Lomi: 32 crew-hours, power back Wed 13:00
      Hinala: 12 crew-hours, power back Wed 21:00
      Galang: 18 crew-hours, power back Thu 05:00
      Faro: 34 crew-hours, power back Thu 17:00
      Iloa: 14 crew-hours, power back Thu 17:00
      Dalisa: 4 crew-hours, power back Thu 19:00
      Kessa: 8 crew-hours, power back Fri 04:00
      Jari: 5 crew-hours, power back Fri 05:00

    """)

  tab.click("Repairs")
  tab.type("Crews", "12")
  var shown = "Crews' orders\n"
  for crew in 1..=11 {
    tab.click(css("[data-crew='{crew}'] summary"))
    shown.add("  Crew {crew}\n")
    for parts in tab.texts(css(".crew[open] li > *")).chunks(2) {
      shown.add("    {parts.join("  ")}\n")
    }
  }

  expect download_briefing(tab).contains("{shown}  Crew 12: Stands by\n\n")
}

fn crossing_briefing(choice: Depot?) -> Text {
  drill = Drill { ..drill_of(:crossing), choice }
  briefing(drill, Plan(drill))
}

test "the briefing has the chosen site's verdict, journeys and repairs" {
  text = crossing_briefing(:emba_wharf)
  expect text.lines()[2]
    == "Stage crews at Emba wharf. Your choice, ranked 4 of 5. It stays below 60 km/h on all 5 tested "
      + "tracks and between them. Crews reach the 3 hardest-hit lines by Wed 21:00."
  expect text.contains("\nJourneys from the chosen site\n") and not text.contains("recommended")
  expect text.lines().filter(line => line.starts_with("  To "))
    == ["  To Faro: Wed 21:00", "  To Lomi: Wed 16:00", "  To Galang: Wed 14:00"]
  expect text.contains("""
    Repairs
      With 6 crews, all power is back by Fri 12:00. This assumes calm after the forecast ends.
      Hinala: 12 crew-hours, power back Thu 00:00
    """)
}

test "a choice that's ruled out changes only the briefing's reason" {
  lead = "Your choice, Galang works, is ruled out. Pandi camp ranks first. "
  expect crossing_briefing(:galang_works)
    == crossing_briefing(none).replace("It stays below", "{lead}It stays below")
}

// The times here were worked out apart from the page, from exact distances to each line and route.
import test_tabs { css, open_tab }
import ../rules/damage { work_needed }
import ../rules/islands { District }
import ../rules/plan { Drill, Plan }
import ../rules/samples { bent_drill, no_safe_site_drill, slipping_drill, small_storm, westward }
import ../steps { open_drill, open_westward }

with test_tabs

test "a storm along Orosa is best met from Galang, though Quilo reopens too late to reach" {
  tab = open_westward(650)
  expect tab.texts(css(".verdict h2")) == ["Stage crews at Galang works"]
  expect tab.count(css(".verdict.is-open")) == 1 and tab.count(css(".verdict.is-closed")) == 0
  expect tab.texts(css(".verdict p")) == [
    "It stays below 60 km/h on all 5 tested tracks and between them. Crews reach 2 of the 3 hardest-hit lines by Thu 05:00.",
  ]

  expect tab.texts(css(".targets b")) == ["Mirra", "Osha", "Quilo"]
  expect tab.texts(css(".targets small"))[0] == "220 km/h on wooden poles rated 80"
  expect tab.texts(css(".site b"))
    == ["Galang works", "Emba wharf", "Corvo airfield", "Jari quarry", "Aluna yard"]
  expect tab.texts(css(".site small")) == [6, 2, 2, 4, 1].map(wind => "peak {wind} km/h")
  expect tab.texts(css(".average"))
    == ["Wed 20:30", "Thu 03:00", "Thu 05:00", "Thu 05:00", "Thu 07:00"].map(
      time => "{time} (2 of 3)"
    )
  expect tab.texts(css(".arrival")) == ["Thu 05:00", "Wed 12:00", "Not within the forecast"]
  expect tab.texts(css(".ruled-out b")) == ["Mirra mill", "Pandi camp", "Quilo school"]
  expect tab.texts(css(".ruled-out small"))[1] == "Up to 61 km/h, closed on 5 of 5 tracks"
}

test "the chart numbers the depots as the list does, and crosses out the rest" {
  tab = open_westward(650)
  expect tab.texts(css(".rank")) == ["1", "2", "3", "4", "5"]
  expect tab.texts(css(".depot text")) == ["5", "3", "2", "1", "4", "×", "×", "×"]
  expect tab.attribute(css(".depot.staging-site"), "data-place") == "galang_works"
}

test "a journey lists each drive, ferry and wait" {
  tab = open_westward(650)
  tab.click(css("summary", showing: "To Mirra"))

  // The core leaves the last of Mirra's spots, which is at its pier, at about Wed 17:30.
  expect tab.texts(css("details[open] time"))
    == ["Wed 18:00", "Wed 19:00", "Wed 21:00", "Thu 03:00"]
  expect tab.texts(css("details[open] li span")) == [
    "Drive to Galang, 1 h",
    "Drive to Iloa, 2 h",
    "Ferry to Nuvo, 5 h",
    "Drive to Mirra, 2 h, after waiting 1 h",
  ]
}

test "another site's journeys can be shown, until it's ruled out" {
  tab = open_westward(650)
  tab.click("Emba wharf")
  expect tab.texts(css(".shown .site b")) == ["Emba wharf"]
  expect tab.texts(css(".arrival"))[1] == "Wed 17:00"
  for _ in 0..11 { tab.press_in("Waypoint A", "shift+up") }
  expect tab.texts(css(".ruled-out b")).has("Emba wharf")
  expect tab.count(css(".shown.ranks-first")) == 1
}

test "when no depot is safe, none is recommended" {
  tab = open_drill(no_safe_site_drill())
  expect tab.texts(css(".verdict h2")) == ["No staging site is safe"]
  expect tab.count(css(".verdict.is-closed")) == 1 and tab.count(css(".verdict.is-open")) == 0
  expect tab.count(css(".site")) == 0 and tab.count(css(".ruled-out li")) == 8
  expect tab.count(css(".depot.staging-site")) == 0
}

test "a storm that stays at sea leaves the calmest depot first" {
  var track = westward(780)
  track.move_to(1, 1180, 780)
  tab = open_drill(Drill { track, error: 0 })
  expect tab.has_text(css(".verdict p"), "No line is damaged")
  expect tab.count(css(".targets li")) == 0 and tab.count(css(".site")) == 8
  expect tab.texts(css(".site b")).last() == "Pandi camp"
}

test "a line's bar is its share of the worst line's damage" {
  // Over the forecast, Mirra's wind is 2,405 km/h-hours above its rating, and Osha's is 2,295.
  tab = open_westward(650)
  bars = tab.bounding_boxes(css(".bar span"))
  expect (bars[1].width / bars[0].width).is_near(2295.0 / 2405.0, 0.02)
}

test "a depot that only one track closes is listed as ruled out, and not as a site" {
  tab = open_westward(500, error: 40)
  expect tab.texts(css(".ruled-out b"))[0] == "Galang works"
  expect tab.texts(css(".ruled-out small"))[0] == "Up to 73 km/h, closed on 1 of 5 tracks"
  expect not tab.texts(css(".site b")).has("Galang works")
  expect tab.count(css(".site")) + tab.count(css(".ruled-out li")) == 8
}

test "a depot that the eye can pass over between the five tracks is ruled out, and says so" {
  tab = open_drill(slipping_drill())
  expect tab.texts(css(".ruled-out li", showing: "Galang works"))[0]
    .ends_with("Up to 200 km/h, closed between the tracks")
  expect tab.texts(css(".ruled-out b")).has("Emba wharf")
  expect tab.texts(css(".site b")).has("Pandi camp")
}

test "a depot that one of the five tracks closes is still closed when more error spreads them" {
  (error, why) = each((20, "closed on 1 of 5 tracks"), (80, "220 km/h, closed between the tracks"))
  tab = open_drill(Drill { track: small_storm((1180, 705), (20, 705), 220), error })
  expect tab.texts(css(".ruled-out li", showing: "Quilo school"))[0].ends_with(why)
}

test "each hardest-hit line is given its own peak and poles" {
  survey = Plan(Drill { track: westward(300), error: 0 }).survey
  expect open_westward(300).texts(css(".targets small")) == [
    "220 km/h on concrete poles rated 110",
    "{survey.at(:district(:dalisa)).peak()} km/h on wooden poles rated 80",
    "{survey.at(:district(:faro)).peak()} km/h on wooden poles rated 80",
  ]
}

test "once the staging site is opened again, the list opens wherever the next storm stages crews" {
  tab = open_westward(650)
  tab.click("Emba wharf")
  tab.click("Galang works")
  tab.type("Storm", "Turning north")
  tab.click("Replace")
  expect tab.texts(css(".site b"))[1..].has("Galang works")
  expect tab.count(css(".shown.ranks-first")) == 1
}

test "a crew waits for a worst wind that comes long after one that's nearly as bad" {
  // Osha has had 167 km/h by Tue 08:00, and gets 175 at Tue 22:30.
  drill = bent_drill(:stalling, 3, 700, 600)
  plan = Plan(drill)
  osha = plan.targets.find_where(target => target.district == :osha) else panic("Osha is hit")
  for site in plan.sites {
    expect (site.journeys[osha]?.legs[0].departs else 0) >= 24 + 23
  }

  expect District.all.sum(district => work_needed(district, plan.survey)) == 68

  tab = open_drill(drill)
  expect tab.texts(css(".verdict h2")) == ["Stage crews at Pandi camp"]
  expect tab.texts(css(".average"))[0] == "Wed 20:00"
  expect tab.texts(css(".trip summary span"))
    == ["To Osha", "Wed 15:00", "To Nuvo", "Wed 20:00", "To Iloa", "Thu 01:00"]
}

test "on Straight across, no crew waits past the hour of its line's highest figure" {
  tab = open_tab("/")
  expect tab.texts(css(".verdict h2")) == ["Stage crews at Pandi camp"]
  expect tab.texts(css(".trip summary span"))
    == ["To Faro", "Wed 21:00", "To Lomi", "Wed 01:00", "To Galang", "Wed 13:00"]
  tab.click("Repairs")
  expect tab.has_text(css(".headline"), "all power is back by Fri 05:00")
}

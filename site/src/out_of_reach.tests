// What the page and the briefing say about a line that crews can't reach.
import test_tabs { BrowserTab, css }
import ./rules/clock { forecast_hours }
import ./rules/islands { Depot, District }
import ./rules/plan { CrewCount, Drill, Plan }
import ./rules/repairs { Repairs }
import ./rules/samples { bent_drill, drill_of }
import ./rules/scenarios { Scenario }
import ./rules/survey { Limits }
import ./rules/track { Strength, Track, Waypoint }
import ./steps {
  download_briefing, open_drill, open_repairs, pull, repairs_headline, saved_drill, verdict,
}
import ./wording { reason_of, reason_with }

const too_late =
  "The line's worst wind passes too late for a crew from here to arrive before the forecast ends."

const cut_off =
  "The way there doesn't reopen in time for a crew to arrive before the forecast ends."

const denial =
  "No site can reach a hardest-hit line before the forecast ends, so this is simply the calmest."

// Opens a site's trip to a line that it can't reach, and gives the reason that's shown.
fn trip_reason(tab: BrowserTab, site: Str, line: Str) -> Text {
  tab.click(site)
  tab.click(css("summary", showing: "To {line}"))
  expect tab.texts(css("details[open] summary span")) == ["To {line}", "Not within the forecast"]
  tab.texts(css("details[open] .legs")).join("|")
}

test "a line that's closed until the forecast ends is said to be cut off" with test_tabs {
  expect trip_reason(open_drill(bent_drill(:recurving, 4, 700, 150)), "Quilo school", "Hinala")
    == cut_off
}

test "a line that's too far to reach after its worst wind isn't said to be cut off" with test_tabs {
  var track = Scenario.stalling.track()
  track.set_strength(5, 210)
  expect trip_reason(open_drill(Drill { track, error: 25 }), "Corvo airfield", "Quilo") == too_late
}

test "when no place closes, no site blames a closure" with test_tabs {
  track = Track([
    Waypoint { hour: 0, x: 20, y: 780, strength: 100, radii: [100; 4] },
    Waypoint { hour: 96, x: 350, y: 640, strength: 100, radii: [100; 4] },
  ])

  tab = open_drill(Drill { track, error: 25, limits: Limits { crews: 105, ferries: 105 } })
  for depot in Depot.all { expect trip_reason(tab, depot.label, "Quilo") == too_late }
  expect tab.texts(css(".average")) == List.filled(8, "Not in time")
  briefing = download_briefing(tab)
  expect not briefing.contains("Closed") and not briefing.contains("No way through")
}

test "the verdict doesn't deny the repairs of lines that aren't the hardest hit" with test_tabs {
  tab = open_drill(bent_drill(:recurving, 4, 700, 150))
  expect tab.texts(css(".verdict h2")) == ["Stage crews at Quilo school"]
  expect tab.has_text(css(".verdict p"), denial)
  briefing = download_briefing(tab)
  expect briefing.contains(denial)
  for name in ["Galang: ", "Lomi: "] {
    expect briefing.lines().any(line => line.contains(name) and line.contains("power back Wed"))
  }
}

// Lines go out of reach when a storm ends up among the islands.
data Ending { scenario: Scenario, x: u8, y: u8, strength: Strength, limits: Limits }

fn Ending.drill(self) -> Drill {
  var track = @scenario.track()
  last = track.waypoints.size - 1
  track.move_to(last, 300 + Int(@x) * 3, 50 + Int(@y) * 2)
  track.set_strength(last, @strength)
  Drill { track, error: 25, limits: @limits }
}

// The lines that the verdict says crews can't reach.
fn denied(plan: Plan, drill: Drill) -> List<District> {
  reason = reason_with(plan, drill)
  if not reason.contains("No site can reach") and not reason.contains("can't reach") { return [] }
  if reason.contains("reach a hardest-hit line") {
    plan.targets.map(target => target.district)
  } else {
    District.all.map(district => district)
  }
}

fn expect_no_repair_denied(drill: Drill) {
  for choice in [none] + Plan(drill).sites.map(site => some(site.depot)) {
    chosen = Drill { ..drill, choice }
    plan = Plan(chosen)
    lines = denied(plan, chosen)
    if lines.is_empty() { continue }
    orders = Repairs(plan, drill.crew_count).crews.flat_map(crew => crew.orders)
    for district in lines {
      stints = orders.filter(order => order.duty == :work(district))
      expect stints.filter(stint => stint.starts <= forecast_hours) == []
    }
  }
}

test "wherever crews stage, no line that the verdict denies is reached by the repair plan" (
  ending: Ending,
  crew_count: CrewCount,
) {
  set_time_limit(120s)
  expect_no_repair_denied(Drill { ..ending.drill(), crew_count })
}

const roundabout = "One reaches Corvo from another repair by Thu 21:00."

// No site reaches a hardest-hit line, but with five crews or more, one that's already out does.
fn roundabout_drill() -> Drill {
  var drill = bent_drill(:recurving, 4, 450, 150)
  drill.track.set_strength(4, 280)
  drill
}

test "the verdict names a hardest-hit line that a crew only reaches from another repair" {
  var drill = roundabout_drill()
  expect_no_repair_denied(drill)

  expect reason_of(drill).contains(
    "No crew can go straight from a site to a hardest-hit line before the forecast ends, so this is "
      + "simply the calmest. {roundabout}"
  )
  drill.choice = :mirra_mill
  expect reason_of(drill).contains(
    "From here, crews can't go straight to a hardest-hit line before the forecast ends. {roundabout}"
  )
}

test "the verdict names that line in mid-drag too, while the repairs are hidden" with test_tabs {
  var drill = drill_of(:recurving)
  drill.track.set_strength(4, 280)
  tab = open_repairs(drill)
  tab.resize(1280, 720)
  pull(tab, (1150, 90), (450, 150))
  while_held = verdict(tab)
  expect while_held.starts_with("Stage crews at Quilo school. ") and while_held.contains(roundabout)
  expect tab.is_visible("The repairs are planned again when you let go.")

  tab.pointer_up()
  expect saved_drill(tab) == roundabout_drill() and verdict(tab) == while_held
  expect repairs_headline(tab) == "With 6 crews, 171 crew-hours are left at Fri 00:00."
  tab.click("Staging")
  sites: List<Text> = [
    "Quilo school Not in time",
    "Mirra mill Not in time",
    "Jari quarry No way through",
    "Pandi camp Not in time",
  ]

  expect tab.texts(css(".site b, .average")).chunks(2).map(parts => parts.join(" ")) == sites
  expect download_briefing(tab).contains("average arrival\n  {sites.join("\n  ")}\n\n")
}

test "the verdict only names that line while there are enough crews to reach it" with test_tabs {
  tab = open_repairs(roundabout_drill())
  tab.type("Crews", "4")
  expect verdict(tab).contains(denial) and not verdict(tab).contains("another repair")
  expect repairs_headline(tab) == "With 4 crews, 174 crew-hours are left at Fri 00:00."
  tab.type("Crews", "5")
  expect verdict(tab).contains(roundabout)
  expect repairs_headline(tab) == "With 5 crews, 171 crew-hours are left at Fri 00:00."
}

// Choosing the staging site, across the verdict, the list, the repairs and the chart.
import test_tabs { BrowserTab, css, open_tab }
import ./rules/plan { Drill }
import ./rules/samples { drill_of, harmless_drill }
import ./steps {
  assumes_calm, districts, download_briefing, drag_on_chart, is_inside, open_drill, open_save_with,
  pull, repairs_headline, saved_drill, stays_below, touch_slide, verdict,
}

with test_tabs

const follow = "Follow the ranking"

fn stage_at(tab: BrowserTab, site: Str) {
  tab.click("Staging")
  tab.click(site)
  tab.click("Stage here")
}

fn staged_at(site: Str) -> BrowserTab {
  tab = open_tab("/")
  stage_at(tab, site)
  tab
}

fn open_site(tab: BrowserTab) -> Text { tab.texts(css(".shown .site b")).join("|") }
fn marked(tab: BrowserTab) -> Text { tab.texts(css("li:has(> .choice) b")).join("|") }
fn highlighted(tab: BrowserTab) -> Text? { tab.attribute(css(".depot.staging-site"), "data-place") }

fn expect_as_ranked(tab: BrowserTab) {
  expect verdict(tab)
    == "Stage crews at Pandi camp. {stays_below} Crews reach the 3 hardest-hit lines by Wed 21:00."
  expect not tab.is_visible(follow) and highlighted(tab) == "pandi_camp"
  expect repairs_headline(tab) == "With 6 crews, all power is back by Fri 05:00. {assumes_calm}"
  tab.click("Staging")
  expect marked(tab) == ""
}

fn expect_emba(tab: BrowserTab) {
  expect verdict(tab)
    == "Stage crews at Emba wharf. Your choice, ranked 4 of 5. {stays_below} "
      + "Crews reach the 3 hardest-hit lines by Wed 21:00."
  expect tab.is_visible(follow) and highlighted(tab) == "emba_wharf"
  expect repairs_headline(tab) == "With 6 crews, all power is back by Fri 12:00. {assumes_calm}"
  tab.click("Staging")
  expect marked(tab) == "Emba wharf" and open_site(tab) == "Emba wharf"
}

test "opening a site chooses nothing, on a fresh page or in a drill from before there were choices" {
  older = `"error":25,"limits":{"crews":60,"ferries":50},"crew_count":6`
  tab = if each(false, true) { open_save_with(:crossing, older) } else { open_tab("/") }
  tab.click("Emba wharf")
  expect open_site(tab) == "Emba wharf" and tab.is_disabled("Undo")
  expect_as_ranked(tab)
}

test "Stage here moves the verdict, the repairs, the chart's crews and the briefing to that site" {
  tab = staged_at("Emba wharf")
  expect_emba(tab)
  expect tab.texts(css(".choice")) == ["Your choice"]
  expect tab.texts(css(".site b"))
    == ["Pandi camp", "Mirra mill", "Quilo school", "Emba wharf", "Corvo airfield"]
  expect tab.attribute(css(".route.crew-1"), "d")?.starts_with("M940 120L") == true

  // Opening the first-ranked site shows its journeys, and changes nothing else.
  tab.click("Pandi camp")
  expect open_site(tab) == "Pandi camp" and marked(tab) == "Emba wharf"
  tab.click("Repairs")
  expect districts(tab)[0] == "Hinala, 12 crew-hours, Thu 00:00"
  ways = tab.attribute(css(".route"), "d") else ""
  expect ways.starts_with("M940 120L") and not ways.contains("836 747")
  tab.click(css("[data-crew='2'] summary"))
  stint = tab.texts(css(".crew[open] li")).first_where(order => order.contains("Work")) else ""
  expect stint.starts_with("Wed 16:00") and stint.contains("Work at Lomi")

  text = download_briefing(tab)
  expect text.lines()[2] == verdict(tab) and text.contains("\nRepairs\n  {repairs_headline(tab)}\n")
  expect text.contains("\nJourneys from the chosen site\n  To Faro: Wed 21:00\n")
  expect text.contains("  Wed 16:00 to Thu 04:00  Work at Lomi, 12 h\n")
}

test "a choice changes no closing time, no district's work and no rank" {
  tab = open_tab("/")
  var readings = List<List<Text>>()
  for site in ["", "Emba wharf"] {
    if site != "" { stage_at(tab, site) }
    ranks = tab.texts(css(".site, .ruled-out li, .depot text"))
    tab.click("Repairs")
    work = districts(tab).map(row => Text(row.cut_last(',').0)).sorted()
    tab.click("Closing times")
    readings.push(ranks + work + tab.texts(css(".closes, .reopens")))
  }

  expect readings[0] == readings[1] and readings[0].size >= 16 + 8 + 2 * 35
}

test "making or dropping a choice is one step to undo, and is saved" {
  tab = staged_at("Emba wharf")
  stage_at(tab, "Corvo airfield")
  expect verdict(tab)
    == "Stage crews at Corvo airfield. Your choice, ranked 5 of 5. {stays_below} "
      + "Crews reach the 3 hardest-hit lines by Thu 02:00."
  expect repairs_headline(tab) == "With 6 crews, all power is back by Fri 14:00. {assumes_calm}"
  tab.click("Undo")
  expect_emba(tab)
  tab.reload()
  expect open_site(tab) == "Emba wharf"
  expect_emba(tab)
  tab.click(follow)
  expect_as_ranked(tab)
  expect saved_drill(tab) == drill_of(:crossing)
  tab.click("Undo")
  expect_emba(tab)
  expect tab.is_disabled("Undo")
}

test "a choice stays through a change of crews or of storm" {
  tab = open_tab("/")
  tab.click("Repairs")
  tab.type("Crews", "12")
  expect repairs_headline(tab) == "With 12 crews, all power is back by Thu 20:00."
  stage_at(tab, "Mirra mill")
  expect repairs_headline(tab) == "With 12 crews, all power is back by Thu 19:00."
  tab.type("Crews", "6")
  expect repairs_headline(tab) == "With 6 crews, all power is back by Fri 06:00. {assumes_calm}"
  tab.type("Storm", "Turning north")
  expect verdict(tab).starts_with("Stage crews at Mirra mill. Your choice, ranked 2 of 5. ")
  expect repairs_headline(tab) == "With 6 crews, all power is back by Fri 05:00. {assumes_calm}"
  tab.type("Storm", "Super typhoon")
  expect verdict(tab).starts_with("Stage crews at Mirra mill. Your choice, ranked 1 of 3. ")
  expect repairs_headline(tab)
    == "With 6 crews, 12 crew-hours are left at Sun 24:00. {assumes_calm}"
}

test "choosing the first-ranked site is a choice too" {
  tab = open_tab("/")
  tab.type("Storm", "Super typhoon")
  stage_at(tab, "Mirra mill")
  expect tab.is_visible(follow)
  tab.type("Storm", "Straight across")
  expect verdict(tab).starts_with("Stage crews at Mirra mill. Your choice, ranked 2 of 5. ")
  expect open_site(tab) == "Mirra mill"
}

test "a choice stays through a drag, even if no hardest-hit line can then be reached from it" {
  tab = staged_at("Emba wharf")
  drag_on_chart(tab, (50, 190), (650, 520))
  expect verdict(tab)
    == "Stage crews at Emba wharf. Your choice, ranked 4 of 6. {stays_below} "
      + "From here, crews can't reach a hardest-hit line before the forecast ends. The forecast ends "
      + "with the storm still over the islands, so a site that's safe until then may be hit later."
  expect repairs_headline(tab) == "With 6 crews, 118 crew-hours are left at Fri 00:00."
  back = districts(tab).filter(row => not row.ends_with(" left"))
  expect back.first() == "Jari, 2 crew-hours, Thu 10:00"
  expect back.last() == "Dalisa, 9 crew-hours, Fri 00:00"
}

test "with no damage, a chosen site isn't called the calmest" {
  tab = open_drill(harmless_drill())
  stage_at(tab, "Quilo school")
  expect verdict(tab)
    == "Stage crews at Quilo school. Your choice, ranked 6 of 6. {stays_below} No line is damaged."
  expect repairs_headline(tab) == "No repairs are needed."
}

test "a choice that's ruled out gives way to the ranking, until it's safe again or dropped" {
  tab = staged_at("Corvo airfield")
  tab.type("Storm", "Super typhoon")
  tab.reload()
  expect verdict(tab).starts_with(
    "Stage crews at Mirra mill. Your choice, Corvo airfield, is ruled out. Mirra mill ranks first. "
  )
  expect open_site(tab) == "Mirra mill" and highlighted(tab) == "mirra_mill"
  expect marked(tab) == "Corvo airfield" and tab.count(css(".ruled-out .choice")) == 1
  expect repairs_headline(tab)
    == "With 6 crews, 12 crew-hours are left at Sun 24:00. {assumes_calm}"
  if each(false, true) {
    tab.click(follow)
    tab.type("Storm", "Straight across")
    expect_as_ranked(tab)
  } else {
    tab.type("Storm", "Straight across")
    expect verdict(tab).starts_with("Stage crews at Corvo airfield. Your choice, ranked 5 of 5. ")
  }
}

test "a choice stays through a change of limits or of forecast error" {
  tab = staged_at("Emba wharf")
  tab.click("Storm and limits")
  tab.type("Sideways shift", "40")
  tab.type("Crews and depots", "70")
  drill = saved_drill(tab)
  expect (drill.error, drill.limits.crews, drill.choice) == (40, 70, some(:emba_wharf))
}

test "a choice is made and dropped by keyboard, and the focus isn't lost" {
  tab = open_tab("/")
  tab.press_in("Emba wharf", "enter")
  for _ in 0..4 { tab.press("tab") }
  expect tab.is_focused("Stage here")
  tab.press("enter")
  expect tab.is_focused("Stage here") and marked(tab) == "Emba wharf"

  // A second press adds no step to undo.
  tab.press("enter")
  tab.press("ctrl+z")
  expect marked(tab) == "" and tab.is_disabled("Undo")
  tab.press("ctrl+shift+z")
  tab.press_in(follow, "space")
  expect marked(tab) == "" and tab.is_focused(css(".verdict"))
  tab.press("ctrl+z")
  expect_emba(tab)
}

test "a press in the middle of a drag chooses nothing, and doesn't lose the drag" {
  tab = open_tab("/")
  pull(tab, (50, 190), (650, 520))
  tab.press_in("Stage here", "enter")
  tab.pointer_up()
  expect saved_drill(tab).choice is none and saved_drill(tab).track.waypoints[4].x == 650
}

test "dropping a choice doesn't lose the number of a slider that's still held" {
  tab = staged_at("Emba wharf")
  tab.click("Repairs")
  touch_slide(tab, "Crews", 1.0)
  tab.press_in(follow, "enter")
  tab.finger_up()
  expect saved_drill(tab) == Drill { ..drill_of(:crossing), crew_count: 12 }
  tab.click("Undo")
  expect saved_drill(tab) == Drill { ..drill_of(:crossing), crew_count: 12, choice: :emba_wharf }
}

test "a saved choice is read by its depot's name, and a drill with any other name is refused" {
  (name, storm) = each(("mirra_mill", "giant"), ("nowhere", "crossing"))
  tab = open_save_with(:giant, `"error":25,"choice":"` + name + `"`)
  expect tab.value("Storm") == storm and tab.is_visible(follow) == (name == "mirra_mill")
}

test "a choice that's made in another tab shows in this one" {
  tab = open_tab("/")
  _ = staged_at("Emba wharf")
  expect_emba(tab)
}

test "at 1280 by 720, the last site's button and its whole plan show without scrolling" {
  tab = open_drill(Drill { ..drill_of(:crossing), choice: :corvo_airfield })
  tab.resize(1280, 720)
  panel = tab.bounding_box(css(".panel"))
  expect is_inside(tab.bounding_box(follow), tab.bounding_box(css(".verdict")))
  expect is_inside(tab.bounding_box("Stage here"), panel)
  expect is_inside(tab.bounding_box(css(".choice")), panel)
  expect not tab.overflows_horizontally(css(".verdict, .panel"))
  tab.click("Repairs")
  expect is_inside(tab.bounding_box(css("[data-crew='6']")), panel)
}

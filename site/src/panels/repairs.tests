import test_tabs { open_tab }
import ../rules/plan { Drill }
import ../rules/samples { drill_of, harmless_drill, no_safe_site_drill }
import ../rules/scenarios { Scenario }
import ../rules/survey { Limits }
import ../steps {
  assumes_calm, districts, open_repairs, open_save_with, pull, repairs_headline, saved_drill,
  touch_slide,
}

with test_tabs

test "a fresh page, or a drill from before there were repairs, has six crews' plan" {
  older = `"error":25,"limits":{"crews":60,"ferries":50}`
  tab = if each(false, true) { open_save_with(:crossing, older) } else { open_tab("/") }
  tab.click("Repairs")
  expect tab.value("Crews") == "6"
  expect repairs_headline(tab) == "With 6 crews, all power is back by Fri 05:00. {assumes_calm}"
  expect districts(tab) == [
    "Lomi, 32 crew-hours, Wed 13:00",
    "Hinala, 12 crew-hours, Wed 21:00",
    "Galang, 18 crew-hours, Thu 05:00",
    "Faro, 34 crew-hours, Thu 17:00",
    "Iloa, 14 crew-hours, Thu 17:00",
    "Dalisa, 4 crew-hours, Thu 19:00",
    "Kessa, 8 crew-hours, Fri 04:00",
    "Jari, 5 crew-hours, Fri 05:00",
  ]
}

// A drill that can't be read gives way to the first storm, so only another shows that it was read.
test "an older drill keeps its own storm and limits, and a count that's out of range is refused" {
  older = `"error":40,"limits":{"crews":70,"ferries":45}`
  tab = open_save_with(:giant, older)
  tab.click("Repairs")
  expect tab.value("Crews") == "6"
  tab.type("Crews", "4")
  limits = Limits { crews: 70, ferries: 45 }
  expect saved_drill(tab)
    == Drill { track: Scenario.giant.track(), error: 40, limits, crew_count: 4 }

  refused = open_save_with(:giant, older + `,"crew_count":` + each("2", "13"))
  expect refused.value("Storm") == "crossing"
}

test "the number of crews is undone, saved, and kept for another storm" {
  tab = open_tab("/")
  tab.click("Repairs")
  expect (tab.attribute("Crews", "min"), tab.attribute("Crews", "max")) == (some("3"), some("12"))
  tab.type("Crews", "3")
  expect repairs_headline(tab) == "With 3 crews, all power is back by Sat 23:00. {assumes_calm}"
  tab.type("Crews", "12")
  expect repairs_headline(tab) == "With 12 crews, all power is back by Thu 20:00."
  tab.click("Undo")
  expect tab.value("Crews") == "3" and repairs_headline(tab).starts_with("With 3 crews, all")
  tab.reload()
  tab.click("Repairs")
  expect tab.value("Crews") == "3"
  tab.type("Storm", "Turning north")
  expect tab.value("Crews") == "3"
  expect saved_drill(tab) == Drill { ..drill_of(:recurving), crew_count: 3 }
}

test "the repairs follow the Crews slider while it's held, and it's one step to undo or redo" {
  tab = open_tab("/")
  tab.click("Repairs")
  touch_slide(tab, "Crews", 1.0)
  expect repairs_headline(tab) == "With 12 crews, all power is back by Thu 20:00."
  expect tab.is_disabled("Undo")
  tab.finger_up()
  tab.click("Undo")
  expect repairs_headline(tab) == "With 6 crews, all power is back by Fri 05:00. {assumes_calm}"
  tab.click("Redo")
  expect tab.value("Crews") == "12"
  tab.click("Undo")
  expect not tab.is_disabled("Redo")
  tab.type("Crews", "3")
  expect tab.is_disabled("Redo")
}

test "a district that's unfinished comes last, with what's left and no time" {
  tab = open_repairs(drill_of(:giant))
  expect repairs_headline(tab)
    == "With 6 crews, 12 crew-hours are left at Sun 24:00. {assumes_calm}"
  expect districts(tab).reversed()[..2]
    == ["Aluna, 13 crew-hours, 12 crew-hours left", "Jari, 21 crew-hours, Sun 24:00"]
  tab.type("Crews", "7")
  expect repairs_headline(tab) == "With 7 crews, all power is back by Sun 21:00. {assumes_calm}"
}

test "the repairs are hidden while the storm is dragged, and planned again when it's let go" {
  tab = open_repairs(drill_of(:crossing))
  pull(tab, (50, 190), (650, 520))
  expect repairs_headline(tab) == ""
    and tab.is_visible("The repairs are planned again when you let go.")
  tab.pointer_up()
  expect repairs_headline(tab) == "With 6 crews, 104 crew-hours are left at Fri 00:00."
  expect districts(tab)[0] == "Lomi, 32 crew-hours, Wed 13:00"
  expect districts(tab)[1..].all(row => row.ends_with(" left"))
}

test "opening another site on the Staging tab doesn't move the repairs there" {
  tab = open_tab("/")
  tab.click("Emba wharf")
  tab.click("Repairs")
  expect districts(tab)[0] == "Lomi, 32 crew-hours, Wed 13:00"
}

test "one crew-hour is in the singular" {
  tab = open_repairs(Drill { ..drill_of(:stalling), limits: Limits { crews: 120 } })
  expect repairs_headline(tab) == "With 6 crews, all power is back by Thu 17:00."
  expect districts(tab).has("Lomi, 1 crew-hour, Tue 09:00")
}

test "without a safe site, every damaged district has all of its work left" {
  tab = open_repairs(no_safe_site_drill())
  expect repairs_headline(tab) == "No repairs are planned without a safe site."
  expect districts(tab).size == 16 and districts(tab).has("Lomi, 66 crew-hours, 66 crew-hours left")
}

test "without damage, no district is listed" {
  tab = open_repairs(harmless_drill())
  expect repairs_headline(tab) == "No repairs are needed." and districts(tab).is_empty()
}

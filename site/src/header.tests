import test_tabs { BrowserTab, css, open_tab }
import ./rules/samples { drill_of, lingering_drill }
import ./steps { drag_on_chart, open_drill, saved_drill }

with test_tabs

fn is_asking(tab: BrowserTab) -> Bool { tab.is_visible("Replace your own storm?") }

fn listed_storm(tab: BrowserTab) -> Text {
  tab.texts(css("option[value='{tab.value("Storm")}']"))[0]
}

test "a chief's own storm is only replaced after a yes, and Undo brings it back" {
  tab = open_tab("/")
  drag_on_chart(tab, (50, 190), (650, 520))
  tab.type("Storm", "Turning north")
  expect is_asking(tab)
  tab.click("Keep")
  expect listed_storm(tab) == "Your own storm" and saved_drill(tab) == lingering_drill()
  tab.reload()
  expect listed_storm(tab) == "Your own storm" and saved_drill(tab) == lingering_drill()

  tab.type("Storm", "Turning north")
  tab.click("Replace")
  expect listed_storm(tab) == "Turning north"
  expect saved_drill(tab).track == Scenario.recurving.track()
  tab.click("Undo")
  expect listed_storm(tab) == "Your own storm" and saved_drill(tab) == lingering_drill()
}

test "Keep or Escape changes nothing, and nor do the shortcuts while the page is asking" {
  tab = open_drill(lingering_drill())
  tab.press_in("Waypoint B", "up")
  (drill, screen) = (saved_drill(tab), tab.texts(css("main")))
  tab.type("Storm", "Super typhoon")
  for key in ["delete", "ctrl+z", "p"] { tab.press(key) }
  if each(true, false) { tab.click("Keep") } else { tab.press("escape") }
  expect not is_asking(tab) and listed_storm(tab) == "Your own storm"
  expect saved_drill(tab) == drill and tab.texts(css("main")) == screen
  tab.click("Undo")
  expect saved_drill(tab) == lingering_drill()
}

test "a ready-made storm is replaced without a question, and the forecast error stays" {
  tab = open_tab("/")
  tab.click("Storm and limits")
  tab.type("Sideways shift", "40")
  for scenario in Scenario.all.reversed() {
    tab.type("Storm", scenario.label)
    expect not is_asking(tab)
    expect saved_drill(tab) == drill_of(scenario, error: 40)
  }
}

test "a storm that was made in another tab is asked about too" {
  (tab, other) = (open_tab("/"), open_tab("/"))
  other.press_in("Waypoint B", "up")
  tab.type("Storm", "Turning north")
  expect is_asking(tab)
}

test "the page asks even while a drag makes the chief's storm look like a ready-made one" {
  tab = open_drill(lingering_drill())
  tab.finger_down(css("#chart"), 650.0, 520.0)
  tab.finger_move(css("#chart"), 50.0, 190.0)
  expect listed_storm(tab) == "Straight across"
  tab.type("Storm", "Turning north")
  expect is_asking(tab) and saved_drill(tab) == lingering_drill()
}

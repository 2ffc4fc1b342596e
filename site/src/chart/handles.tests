import test_tabs { BrowserTab, css, open_tab }
import ../rules/scenarios { Scenario }
import ../steps { drag_on_chart, saved_drill }

with test_tabs

fn open_turning_north(width: Int, height: Int) -> BrowserTab {
  tab = open_tab("/")
  tab.resize(width, height)
  tab.type("Storm", "Turning north")
  tab
}

fn south_east_reach(tab: BrowserTab, index: Size) -> Int {
  saved_drill(tab).track.waypoints[index].radius(:south_east)
}

test "on a phone, a diamond that's beside a plus sets the reach" {
  tab = open_turning_north(390, 844)
  drag_on_chart(tab, (892, 542), (927, 577))
  var expected = Scenario.recurving.track()
  expected.set_radius(2, :south_east, 180)
  expect saved_drill(tab).track == expected
}

test "on a laptop, a diamond and the plus beside it can each be dragged" {
  tab = open_turning_north(1280, 720)
  drag_on_chart(tab, (892, 542), (881, 531))
  expect south_east_reach(tab, 2) == 115
  drag_on_chart(tab, (881, 531), (913, 563))
  expect saved_drill(tab).track.waypoints.size == 5 and south_east_reach(tab, 2) == 160

  tab.click("Undo")
  drill = saved_drill(tab)
  plus = bend_position(drill.track, drill.course(:forecast), 1)
  drag_on_chart(tab, (plus.x.round().to_int_clamped(), plus.y.round().to_int_clamped()), (850, 600))
  expect saved_drill(tab).track.waypoints.size == 6 and south_east_reach(tab, 3) == 115
}

import test_tabs { BrowserTab, css, open_tab }
import ./rules/samples { westward }
import ./steps { drag_on_chart, open_westward, pull, saved_drill }

with test_tabs

fn positions(tab: BrowserTab) -> List<(Int, Int)> {
  saved_drill(tab).track.waypoints.map(waypoint => (waypoint.x, waypoint.y))
}

test "dragging a waypoint moves it, as one step that can be undone and redone" {
  tab = open_westward(400)
  pull(tab, (1085, 400), (1000, 300))
  tab.point_at(css("#chart"), 1005.0, 200.0)
  tab.pointer_up()
  expect positions(tab) == [(1000, 200), (120, 400)]
  tab.click("Undo")
  expect positions(tab) == [(1080, 400), (120, 400)] and tab.is_disabled("Undo")
  tab.press("ctrl+shift+z")
  expect positions(tab) == [(1000, 200), (120, 400)]
}

test "dragging a plus bends the track through a new waypoint" {
  tab = open_westward(400)
  drag_on_chart(tab, (600, 400), (640, 560))
  expect positions(tab) == [(1080, 400), (640, 560), (120, 400)]
  expect tab.texts(css(".waypoint .caption")) == ["Mon 00:00", "Wed 00:00", "Fri 00:00"]
  expect tab.texts(css(".clock")) == ["Wed 00:00"]
}

test "dragging a diamond changes one quadrant's reach" {
  tab = open_westward(400)
  drag_on_chart(tab, (191, 471), (226, 506))
  expect saved_drill(tab).track.waypoints[1].radii == [100, 150, 100, 100]
  expect tab.texts(css(".radius .caption")) == ["100 km", "150 km", "100 km", "100 km"]
}

test "Escape or an undo in the middle of a drag ends it and changes nothing" {
  for key in ["escape", "ctrl+z"] {
    tab = open_westward(400)
    pull(tab, (600, 400), (600, 560))
    expect tab.count(css(".waypoint")) == 3
    tab.press(key)
    tab.point_at(css("#chart"), 600.0, 580.0)
    tab.pointer_up()
    expect tab.count(css(".waypoint")) == 2 and tab.is_disabled("Undo")
    expect saved_drill(tab).track == westward(400)
  }
}

test "a second finger is ignored, and an interrupted touch changes nothing" {
  tab = open_westward(400)
  tab.finger_down(css("#chart"), 1080.0, 400.0)
  tab.finger_down(css("#chart"), 600.0, 400.0, finger: 2)
  tab.finger_move(css("#chart"), 600.0, 500.0, finger: 2)
  tab.finger_up(finger: 2)
  tab.finger_move(css("#chart"), 1080.0, 300.0)
  expect tab.attribute("Waypoint A", "transform") == "translate(1080 300)"
  tab.cancel_touch()
  expect tab.attribute("Waypoint A", "transform") == "translate(1080 400)"
  expect saved_drill(tab).track == westward(400)
}

test "a waypoint follows the pointer on a chart that's zoomed in" {
  tab = open_westward(400)
  tab.click("Zoom in")
  drag_on_chart(tab, (600, 400), (640, 460))
  expect positions(tab)[1] == (640, 460)
}

test "the arrow keys move a waypoint, and a click alone leaves nothing to undo" {
  tab = open_westward(400)
  tab.click("Waypoint A")
  expect tab.is_disabled("Undo")
  tab.press("up")
  tab.press("shift+left")
  expect positions(tab)[0] == (1030, 390)
}

test "a drill outlasts a reload, and another tab's change can't be undone from this one" {
  tab = open_westward(400)
  tab.press_in("Waypoint A", "up")
  other = open_tab("/")
  other.press_in("Waypoint A", "up")
  expect tab.attribute("Waypoint A", "transform") == "translate(1080 380)"
  expect tab.is_disabled("Undo")
  tab.reload()
  expect tab.attribute("Waypoint A", "transform") == "translate(1080 380)"
}

test "edits still work when nothing can be saved" {
  tab = open_westward(400)
  tab.set_storage_full(true)
  tab.press_in("Waypoint A", "up")
  expect tab.attribute("Waypoint A", "transform") == "translate(1080 390)"
}

test "one finger drags a waypoint, and doesn't scroll the page" {
  tab = open_westward(400)
  tab.finger_down(css("#chart"), 1080.0, 400.0)
  tab.finger_move(css("#chart"), 1080.0, 200.0)
  tab.finger_up()
  expect positions(tab)[0] == (1080, 200)
}

import test_tabs { BrowserTab, css, open_tab }
import ./rules/samples { westward }
import ./rules/scenarios { Scenario }
import ./steps { drag_on_chart, open_drill, open_westward, pull, saved_drill }

with test_tabs

fn positions(tab: BrowserTab) -> List<(Int, Int)> {
  saved_drill(tab).track.waypoints.map(waypoint => (waypoint.x, waypoint.y))
}

test "dragging a waypoint moves it, as one step that can be undone and redone" {
  tab = open_westward(400)
  pull(tab, (1085, 400), (1000, 300))
  tab.point_at(css("#chart"), 1005.0, 200.0)
  tab.pointer_up()
  expect positions(tab) == [(1000, 200), (120, 400)]
  tab.click("Undo")
  expect positions(tab) == [(1080, 400), (120, 400)] and tab.is_disabled("Undo")
  tab.press("ctrl+shift+z")
  expect positions(tab) == [(1000, 200), (120, 400)]
}

fn let_go_over_the_panels(tab: BrowserTab) {
  tab.pointer_down()
  tab.point_at(css("aside"), 200.0, 20.0)
  tab.pointer_up()
}

test "a drag from a handle or its margin can leave the stage, and be let go outside it" {
  tab = open_westward(400)
  tab.resize(1280, 720)
  (x, y) = each((120.0, 400.0), (120.0, 415.0), (600.0, 400.0))
  tab.point_at(css("#chart"), x, y)
  let_go_over_the_panels(tab)
  expect positions(tab)[1].0 == 1180
  tab.hover("Timing and strength of B")
  let_go_over_the_panels(tab)
  expect saved_drill(tab).track.waypoints[1].strength == 280
}

test "one finger drags a handle while another rests on the sea" {
  tab = open_westward(400)
  tab.finger_down(css("#chart"), 100.0, 100.0, finger: 2)
  tab.finger_down(css("#chart"), 1080.0, 400.0)
  tab.finger_move(css("#chart"), 1080.0, 300.0)
  tab.finger_up()
  expect positions(tab)[0] == (1080, 300)
}

test "dragging a plus bends the track through a new waypoint" {
  tab = open_westward(400)
  drag_on_chart(tab, (600, 400), (640, 560))
  expect positions(tab) == [(1080, 400), (640, 560), (120, 400)]
  expect tab.texts(css(".waypoint .caption")) == ["Mon 00:00", "Wed 00:00", "Fri 00:00"]
  expect tab.texts(css(".clock")) == ["Wed 00:00"]
}

test "dragging a diamond changes one quadrant's reach" {
  tab = open_westward(400)
  drag_on_chart(tab, (191, 471), (226, 506))
  expect saved_drill(tab).track.waypoints[1].radii == [100, 150, 100, 100]
  expect tab.texts(css(".radius .caption")) == ["100 km", "150 km", "100 km", "100 km"]
}

test "Escape or an undo in the middle of a drag ends it and changes nothing" {
  for key in ["escape", "ctrl+z"] {
    tab = open_westward(400)
    pull(tab, (600, 400), (600, 560))
    expect tab.count(css(".waypoint")) == 3
    tab.press(key)
    tab.point_at(css("#chart"), 600.0, 580.0)
    tab.pointer_up()
    expect tab.count(css(".waypoint")) == 2 and tab.is_disabled("Undo")
    expect saved_drill(tab).track == westward(400)
  }
}

test "a second finger is ignored, and an interrupted touch changes nothing" {
  tab = open_westward(400)
  tab.finger_down(css("#chart"), 1080.0, 400.0)
  tab.finger_down(css("#chart"), 600.0, 400.0, finger: 2)
  tab.finger_move(css("#chart"), 600.0, 500.0, finger: 2)
  tab.finger_up(finger: 2)
  tab.finger_move(css("#chart"), 1080.0, 300.0)
  expect tab.attribute("Waypoint A", "transform") == "translate(1080 300)"
  tab.cancel_touch()
  expect tab.attribute("Waypoint A", "transform") == "translate(1080 400)"
  expect saved_drill(tab).track == westward(400)
}

test "a waypoint follows the pointer on a chart that's zoomed in" {
  tab = open_westward(400)
  tab.click("Zoom in")
  drag_on_chart(tab, (600, 400), (640, 460))
  expect positions(tab)[1] == (640, 460)
}

test "the arrow keys move a waypoint, and a click alone leaves nothing to undo" {
  tab = open_westward(400)
  tab.click("Waypoint A")
  expect tab.is_disabled("Undo")
  tab.press("up")
  tab.press("shift+left")
  expect positions(tab)[0] == (1030, 390)
}

test "a click on a waypoint stops the play, and shows its hour and reach on the forecast track" {
  tab = open_tab("/")
  for target in ["Far left", "Play", "Waypoint D"] { tab.click(target) }
  expect tab.is_visible("Play") and tab.texts(css(".clock")) == ["Wed 12:00"]
  expect tab.attribute("Forecast", "aria-pressed") == "true"
  expect tab.texts(css(".radius .caption")) == ["165 km", "130 km", "100 km", "135 km"]
  expect tab.is_disabled("Undo")
}

test "a drill outlasts a reload, and another tab's change can't be undone from this one" {
  tab = open_westward(400)
  tab.press_in("Waypoint A", "up")
  other = open_tab("/")
  other.press_in("Waypoint A", "up")
  expect tab.attribute("Waypoint A", "transform") == "translate(1080 380)"
  expect tab.is_disabled("Undo")
  tab.reload()
  expect tab.attribute("Waypoint A", "transform") == "translate(1080 380)"
}

test "edits still work when nothing can be saved" {
  tab = open_westward(400)
  tab.set_storage_full(true)
  tab.press_in("Waypoint A", "up")
  expect tab.attribute("Waypoint A", "transform") == "translate(1080 390)"
}

test "one finger drags a waypoint, and doesn't scroll the page" {
  tab = open_westward(400)
  tab.finger_down(css("#chart"), 1080.0, 400.0)
  tab.finger_move(css("#chart"), 1080.0, 200.0)
  tab.finger_up()
  expect positions(tab)[0] == (1080, 200)
}

test "the arrow keys move a waypoint down, and a diamond in and out" {
  tab = open_westward(400)
  tab.press_in("Waypoint A", "down")
  tab.press_in("Reach to the north-west", "up")
  tab.press_in("Reach to the south-east", "shift+left")
  expect positions(tab)[0] == (1080, 410)
  expect saved_drill(tab).track.waypoints[0].radii == [100, 65, 100, 105]
}

test "the plan follows a drag before it's let go, and an arrow key doesn't save it" {
  tab = open_westward(650)
  galang_works = css(".depot[data-place=galang_works] text")
  pull(tab, (600, 650), (668, 355))
  expect tab.texts(galang_works) == ["×"]
  tab.press_in("Waypoint A", "up")
  tab.press("escape")
  tab.pointer_up()
  expect tab.texts(galang_works) == ["1"] and saved_drill(tab).track == westward(650)
}

test "another tab's change ends a drag here, and isn't overwritten by it" {
  tab = open_westward(400)
  other = open_tab("/")
  pull(tab, (1080, 400), (1000, 300))
  other.press_in("Waypoint B", "up")
  tab.point_at(css("#chart"), 1000.0, 200.0)
  tab.pointer_up()
  expect positions(tab) == [(1080, 400), (120, 390)]
}

test "the sliders still work after an undo has taken away the handle that was held" {
  tab = open_westward(400)
  tab.click("Storm and limits")
  drag_on_chart(tab, (600, 400), (600, 560))
  pull(tab, (120, 400), (120, 200))
  for _ in 0..2 { tab.press("ctrl+z") }
  tab.pointer_up()
  expect positions(tab) == [(1080, 400), (120, 400)]
  tab.type("Ferries", "90")
  expect saved_drill(tab).limits.ferries == 90
}

test "Delete removes the waypoint that has the focus" {
  tab = open_tab("/")
  tab.press_in("Waypoint B", "delete")
  expect tab.texts(css(".waypoint .caption"))
    == ["Mon 00:00", "Tue 14:00", "Wed 12:00", "Fri 00:00"]
}

test "no key that's pressed on one waypoint's handle changes any other waypoint" {
  set_time_limit(120s)
  track = Scenario.crossing.track()
  tab = open_drill(Drill { track, error: 0 })
  handle = each("Waypoint", "Timing and strength of")
  for key in ["up", "left", "enter", "delete"] {
    for index in 0..track.waypoints.size {
      // The chosen waypoint is one that every key could change.
      tab.press_in("Waypoint C", "enter")
      tab.press_in("{handle} {letter(index)}", key)
      changed = saved_drill(tab).track
      for other, waypoint in track.waypoints {
        expect other == index or changed.waypoints.has(waypoint)
      }

      if changed != track { tab.click("Undo") }
    }
  }
}

test "Delete removes a waypoint that a drag has just added, and not the one clicked before" {
  tab = open_westward(400)
  drag_on_chart(tab, (600, 400), (600, 400))
  tab.click("Waypoint B")
  drag_on_chart(tab, (360, 400), (360, 500))
  tab.press("delete")
  expect positions(tab) == [(1080, 400), (600, 400), (120, 400)]
}

import test_tabs { css, open_tab }
import ./rules/plan { Drill }
import ./rules/samples { drill_of }
import ./rules/track { Track, strongest, weakest }
import ./steps { drag_on_chart, is_inside, open_drill, open_westward, saved_drill }

with test_tabs

test "a timing handle moves a waypoint earlier and makes it weaker" {
  tab = open_westward(400)
  drag_on_chart(tab, (600, 400), (600, 420))

  // The plot spans 96 hours, and 320 down to 20 km/h.
  plot = tab.bounding_box(css("#timeline"))
  tab.point_at(css("#timeline"), plot.width / 2.0, plot.height * 100.0 / 300.0)
  tab.pointer_down()
  tab.point_at(css("#timeline"), plot.width / 4.0, plot.height * 200.0 / 300.0)
  tab.pointer_up()
  moved = saved_drill(tab).track.waypoints[1]
  expect (moved.hour, moved.strength, moved.x, moved.y) == (24, 120, 600, 420)
  expect tab.texts(css(".timing small")) == ["220 km/h", "120 km/h", "220 km/h"]
  expect tab.texts(css(".clock")) == ["Tue 00:00"]
}

test "a press that's just beside a timing handle grabs it, and moves no other" {
  tab = open_tab("/")
  tab.resize(1280, 720)
  (plot, knob) = (tab.bounding_box(css("#timeline")), tab.bounding_box("Timing and strength of B"))
  (x, y) = (knob.x + knob.width + 5.0 - plot.x, knob.y + knob.height / 2.0 - plot.y)
  tab.point_at(css("#timeline"), x, y)
  tab.pointer_down()
  tab.point_at(css("#timeline"), x + plot.width / 16.0, y)
  tab.pointer_up()
  var expected = drill_of(:crossing)
  expected.track.set_hour(1, 24)
  expect saved_drill(tab) == expected
}

test "the keys change the first waypoint's strength, but not its hour" {
  tab = open_westward(400)
  tab.press_in("Timing and strength of A", "up")
  tab.press_in("Timing and strength of A", "right")
  first = saved_drill(tab).track.waypoints[0]
  expect (first.hour, first.strength) == (0, 225)
}

test "the playhead is over the hour that the clock shows" {
  tab = open_westward(400)
  tab.type("Time", "{72 * 60}")
  expect tab.attribute(css(".playhead"), "style")?.contains("left: 75%") == true
}

test "an interrupted touch on a timing handle changes nothing" {
  tab = open_westward(400)
  drag_on_chart(tab, (600, 400), (600, 420))
  plot = tab.bounding_box(css("#timeline"))
  tab.finger_down(css("#timeline"), plot.width / 2.0, plot.height / 3.0)
  tab.finger_move(css("#timeline"), plot.width / 4.0, plot.height / 3.0)
  expect tab.texts(css(".waypoint .caption"))[1] == "Tue 00:00"
  tab.cancel_touch()
  expect tab.texts(css(".waypoint .caption"))[1] == "Wed 00:00"
  expect saved_drill(tab).track.waypoints[1].hour == 48
}

test "the super typhoon's strongest wind is labeled inside the timeline" {
  tab = open_tab("/")
  tab.type("Storm", "Super typhoon")
  label = tab.bounding_box(css(".timing small", text: "280 km/h"))
  expect is_inside(label, tab.bounding_box(css("#timeline")))
}

test "a waypoint of any hour and strength is labeled inside the timeline" {
  set_time_limit(120s)
  for strength in weakest..=strongest by 10 {
    inner = 3 + (strength - weakest) / 10 % 8
    hours = [0, inner, inner + 8, 48, 88 - inner, 96 - inner, 96]
    track = Track(hours.map(hour => Waypoint { hour, x: 600, y: 400, strength, radii: [100; 4] }))
    tab = open_drill(Drill { track, error: 0 })
    for width in [1280, 610] {
      tab.resize(width, 720)
      (timeline, labels) =
        (tab.bounding_box(css("#timeline")), tab.bounding_boxes(css(".timing small")))
      expect labels.size == hours.size
      expect labels.filter(label => not is_inside(label, timeline)) == []
    }

    tab.close()
  }
}

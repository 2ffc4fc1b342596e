import random
import test_tabs { BoundingBox, BrowserTab, css, open_tab }
import ../rules/handle { bend_position }
import ../rules/plan { Drill }
import ../rules/scenarios { Scenario }
import ../rules/track { Radius, Track, Waypoint }
import ../rules/wind { Quadrant }
import ../steps { drag_on_chart, open_drill, open_westward, saved_drill }

with test_tabs

fn open_turning_north(width: Int, height: Int) -> BrowserTab {
  tab = open_tab("/")
  tab.resize(width, height)
  tab.type("Storm", "Turning north")
  tab
}

fn south_east_reach(tab: BrowserTab, index: Size) -> Int {
  saved_drill(tab).track.waypoints[index].radius(:south_east)
}

test "on a phone, a diamond that's beside a plus sets the reach" {
  tab = open_turning_north(390, 844)
  drag_on_chart(tab, (892, 542), (927, 577))
  var expected = Scenario.recurving.track()
  expected.set_radius(2, :south_east, 180)
  expect saved_drill(tab).track == expected
}

test "on a laptop, a diamond and the plus beside it can each be dragged" {
  tab = open_turning_north(1280, 720)
  drag_on_chart(tab, (892, 542), (881, 531))
  expect south_east_reach(tab, 2) == 115
  drag_on_chart(tab, (881, 531), (913, 563))
  expect saved_drill(tab).track.waypoints.size == 5 and south_east_reach(tab, 2) == 160

  tab.click("Undo")
  drill = saved_drill(tab)
  plus = bend_position(drill.track, drill.course(:forecast), 1)
  drag_on_chart(tab, (plus.x.round().to_int_clamped(), plus.y.round().to_int_clamped()), (850, 600))
  expect saved_drill(tab).track.waypoints.size == 6 and south_east_reach(tab, 3) == 115
}

// Its handles are about `apart` km from each other on the chart, and close on the timeline too.
fn crowded_track(apart: Int) -> Track {
  var rng = random.new(1), waypoints = List<Waypoint>()
  for index, hour in [0, 45, 48, 54, 96] {
    var radii: [Radius; 4] = [30; 4]
    for i in 0..4 { radii[i] = max(35, apart) + rng.below(apart / 2) }
    waypoints.push(Waypoint {
      hour,
      x: 600 + (2 - index) * 2 * apart + rng.below(apart / 2),
      y: 400 + rng.below(apart * 2),
      strength: 150 + 5 * rng.below(4),
      radii,
    })
  }

  Track(waypoints)
}

// The handles that can be seen while C is chosen, from the bottom up, with where each is drawn.
fn drawn_handles(tab: BrowserTab, track: Track) -> List<(Handle, BoundingBox)> {
  indexes: List<Size> = [0, 1, 2, 3, 4]
  handles = Quadrant.all.map(quadrant => Handle.radius(2, quadrant))
    + indexes.filter(i => track.can_add_after(i)).map(i => Handle.bend(i))
    + indexes.map(i => Handle.waypoint(i))
    + [0, 1, 3, 4, 2].map(i => Handle.timing(i))
  shapes =
    ".radius path, .bend:not(.no-room) circle:not(.focus-ring), .waypoint circle:not(.focus-ring)"
  boxes = [shapes, ".timing:not(.chosen)", ".timing.chosen"].flat_map(
    selector => tab.bounding_boxes(css(selector))
  )
  expect boxes.size == handles.size
  List.filled_by(handles.size, i => (handles[i], boxes[i]))
}

// The handles whose own numbers differ between two tracks.
fn moved_handles(before: Track, after: Track) -> List<Handle> {
  var moved = List<Handle>()
  for i, was in before.waypoints {
    now = after.waypoints[i]
    if after.waypoints.size > before.waypoints.size {
      if now != was { return [:bend(i - 1)] }
      continue
    }

    if (now.x, now.y) != (was.x, was.y) { moved.push(:waypoint(i)) }
    if (now.hour, now.strength) != (was.hour, was.strength) { moved.push(:timing(i)) }
    for quadrant in Quadrant.all {
      if now.radius(quadrant) != was.radius(quadrant) { moved.push(:radius(i, quadrant)) }
    }
  }

  moved
}

// A point that's these shares of the way from a box's middle to its right and its bottom.
fn within(box: BoundingBox, right: F64, down: F64) -> Point {
  Point { x: box.x + box.width * (1.0 + right) / 2.0, y: box.y + box.height * (1.0 + down) / 2.0 }
}

test "however crowded they are, a drag from any part of a handle that shows moves only that one" {
  set_time_limit(120s)
  (width, height, apart) = each((390, 844, 44), (1280, 720, 24))
  sides = each([(0.7, 0.0), (-0.7, 0.0)], [(0.0, 0.7), (0.0, -0.7)])
  track = crowded_track(apart)
  tab = open_drill(Drill { track, error: 0 })
  tab.resize(width, height)
  handles = drawn_handles(tab, track)
  stage = tab.bounding_box(css(".stage"))

  var wrong = List<(Handle, List<Handle>)>(), presses = 0
  for i, (handle, box) in handles {
    for (right, down) in sides {
      at = within(box, right, down)
      is_hidden = handles[i + 1..].any(
        ((_, over)) => (at - within(over, 0.0, 0.0)).length() < over.width / 2.0 + 3.0
      )
      if is_hidden { continue }

      tab.point_at(css(".stage"), at.x - stage.x, at.y - stage.y)
      tab.pointer_down()
      tab.point_at(css(".stage"), at.x - stage.x + 15.0, at.y - stage.y + 5.0)
      tab.pointer_up()
      presses += 1
      moved = moved_handles(track, saved_drill(tab).track)
      if moved != [handle] { wrong.push((handle, moved)) }
      tab.press("ctrl+z")
      tab.press_in("Waypoint C", "enter")
    }
  }

  expect wrong == [] and presses > handles.size
}

test "a press that just misses grabs the nearest handle, and gives it the keys" {
  tab = open_turning_north(390, 844)

  // This is outside the diamond, and in the margins of both it and the plus.
  drag_on_chart(tab, (886, 563), (921, 598))
  expect saved_drill(tab).track.waypoints.size == 5 and south_east_reach(tab, 2) == 180
  expect tab.is_focused("Reach to the south-east")

  drag_on_chart(tab, (830, 200), (870, 200))
  expect saved_drill(tab).track.waypoints[3].x == 840 and tab.is_focused("Waypoint D")
}

test "an interrupted touch that just missed a handle changes nothing" {
  tab = open_westward(400)
  tab.finger_down(css("#chart"), 600.0, 416.0)
  tab.finger_move(css("#chart"), 600.0, 516.0)
  expect tab.attribute("Waypoint B", "transform") == "translate(600 500)"
  tab.cancel_touch()
  expect tab.count(css(".waypoint")) == 2 and tab.is_disabled("Undo")
}

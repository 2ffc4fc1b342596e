import test_tabs { BrowserTab, css, open_tab }
import ../rules/plan { Drill }
import ../rules/samples { westward }
import ../rules/survey { Limits }
import ../rules/track { Track, Waypoint }
import ../steps {
  drag_on_chart, open_drill, open_westward, pull, saved_drill, share_of, touch_slide,
}

with test_tabs

fn open_settings(y: Int) -> BrowserTab {
  tab = open_westward(y)
  tab.click("Storm and limits")
  tab
}

test "each slider changes its own part of the chosen waypoint" {
  tab = open_settings(400)
  tab.click("Choose A")
  expect tab.is_disabled("Arrives") and tab.is_disabled("Remove")
  tab.click("Add next")
  tab.type("Arrives", "30")
  tab.type("Strength", "150")
  tab.type("Reach south-west", "45")
  expect tab.texts(css(".reading"))[..6]
    == ["Tue 06:00", "150 km/h", "100 km", "100 km", "45 km", "100 km"]
  expect saved_drill(tab).track.waypoints[1]
    == Waypoint { hour: 30, x: 600, y: 400, strength: 150, radii: [100, 100, 45, 100] }

  tab.click("Remove")
  expect saved_drill(tab).track == westward(400)
}

test "more forecast error rules a site out, and a higher limit lets it back in" {
  tab = open_settings(500)
  expect tab.texts(css(".depot[data-place=galang_works] text")) != ["×"]
  tab.type("Sideways shift", "40")
  expect tab.texts(css(".depot[data-place=galang_works] text")) == ["×"]
  tab.type("Crews and depots", "75")
  expect tab.texts(css(".depot[data-place=galang_works] text")) != ["×"]
  tab.type("Ferries", "40")
  expect saved_drill(tab).limits == Limits { crews: 75, ferries: 40 }
  expect tab.texts(css(".reading"))[6..] == ["40 km a day", "75 km/h", "40 km/h"]
  expect tab.has_text(css(".panel"), "By Wednesday, the tested tracks stray up to 80 km")
  tab.click("Undo")
  expect tab.value("Ferries") == "50" and tab.value("Crews and depots") == "75"
}

test "undoing a new waypoint leaves one that exists chosen" {
  tab = open_settings(400)
  tab.click("Choose A")
  tab.click("Add next")
  tab.click("Choose C")
  tab.click("Undo")
  expect tab.attribute("Choose B", "aria-pressed") == "true"
}

test "waypoints can be added until there's no room" {
  tab = open_settings(400)
  tab.click("Choose A")
  for _ in 0..5 { tab.click("Add next") }
  expect saved_drill(tab).track.waypoints.map(waypoint => Int(waypoint.hour))
    == [0, 48, 72, 84, 90, 93, 96]
  expect tab.is_disabled("Add next")
}

test "a track that has nine waypoints offers no more, until one is removed" {
  tab = open_tab("/")
  tab.click("Storm and limits")
  for letter in ["D", "C", "B", "A"] {
    tab.click("Choose {letter}")
    tab.click("Add next")
  }

  hours: List<Text> = [
    "Mon 00:00", "Mon 09:00", "Mon 18:00", "Tue 04:00", "Tue 14:00", "Wed 01:00", "Wed 12:00",
    "Thu 06:00", "Fri 00:00",
  ]

  expect tab.texts(css(".waypoint .caption")) == hours
  expect tab.count(css(".bend:not(.no-room)")) == 0 and tab.is_disabled("Add next")
  tab.click("Remove")
  expect tab.texts(css(".waypoint .caption")) == hours.filter(hour => hour != "Mon 09:00")
  expect tab.count(css(".bend:not(.no-room)")) == 7
}

test "Delete removes a waypoint, but not an end, or one that's being dragged" {
  tab = open_westward(400)
  tab.press("delete")
  pull(tab, (600, 400), (600, 500))
  tab.press("delete")
  tab.pointer_up()
  expect tab.count(css(".waypoint")) == 3
  tab.press("delete")
  expect saved_drill(tab).track == westward(400)
}

test "another storm keeps the chief's limits, and can be undone" {
  tab = open_settings(400)
  expect tab.value("Storm") == ""
  tab.type("Ferries", "45")
  tab.type("Storm", "Stalling in the south")
  tab.click("Replace")
  expect tab.count(css(".waypoint")) == 6 and tab.value("Ferries") == "45"
  tab.click("Undo")
  expect saved_drill(tab).track == westward(400) and tab.value("Storm") == ""
}

test "a saved drill that can't be read gives way to the first storm" {
  tab = open_tab("/")
  tab.store(:local, "drill", `{"track":{"waypoints":[]},"error":25}`)
  tab.reload()
  expect tab.value("Storm") == "crossing"
}

test "a slider is ignored while a handle is held" {
  tab = open_settings(400)
  tab.finger_down(css("#chart"), 600.0, 400.0)
  tab.finger_move(css("#chart"), 600.0, 500.0)
  tab.type("Ferries", "90")
  tab.finger_move(css("#chart"), 600.0, 550.0)
  tab.finger_up()
  expect saved_drill(tab).track.waypoints.map(waypoint => waypoint.y) == [400, 550, 400]
  expect saved_drill(tab).limits == Limits {}
}

// Drags a slider's thumb through these shares of its length, and lets go.
fn slide_through(tab: BrowserTab, label: Str, shares: [F64]) {
  box = tab.bounding_box(label)
  for i, share in shares {
    tab.point_at(label, 8.0 + (box.width - 16.0) * share, box.height / 2.0)
    if i == 0 { tab.pointer_down() }
  }

  tab.pointer_up()
}

test "a slider that's let go where it began keeps the number that it then shows" {
  tab = open_tab("/")
  for button in ["Storm and limits", "Choose A", "Add next"] { tab.click(button) }
  expect tab.texts(css(".reading"))[1] == "137 km/h"

  // The thumb moves in fives from 70 to 280, so it begins at 135.
  slide_through(tab, "Strength", [65.0 / 210.0, 0.8, 65.0 / 210.0])
  expect tab.texts(css(".reading"))[1] == "135 km/h"
  tab.type("Ferries", "45")
  expect tab.texts(css(".reading"))[1] == "135 km/h"
}

test "wherever any slider is let go, what the page then shows has been saved" {
  set_time_limit(120s)

  // None of these is on a step of five.
  waypoints = [0, 48, 96].map(hour => Waypoint {
    hour,
    x: 1000 - 9 * hour,
    y: 400,
    strength: 137,
    radii: [102; 4],
  })

  tab = open_drill(Drill {
    track: Track(waypoints),
    error: 27,
    limits: Limits { crews: 62, ferries: 53 },
  })

  other = open_tab("/")
  for page in [other, tab] {
    for button in ["Storm and limits", "Choose B"] { page.click(button) }
  }

  for label in ["Arrives", "Strength", "Sideways shift", "Crews and depots", "Ferries"]
      + Quadrant.all.map(quadrant => "Reach {quadrant.label}") {
    start = share_of(tab, label)
    for shares in [[start, 0.9, start], [start, 0.2, 0.8]] {
      slide_through(tab, label, shares)
      expect other.texts(css(".reading")) == tab.texts(css(".reading"))
    }

    expect share_of(other, label).is_near(0.8, 0.04)
  }
}

test "a slider whose touch is interrupted goes back, and one that's let go is saved" {
  tab = open_tab("/")
  tab.click("Storm and limits")
  touch_slide(tab, "Crews and depots", 0.75)
  expect tab.has_text(css(".verdict p"), "below 100 km/h")
  tab.cancel_touch()
  expect tab.value("Crews and depots") == "60" and tab.has_text(css(".verdict p"), "below 60 km/h")

  touch_slide(tab, "Sideways shift", 0.75)
  expect tab.value("Sideways shift") == "60"
  tab.cancel_touch()
  expect tab.value("Sideways shift") == "25" and tab.is_disabled("Undo")
  tab.click("Repairs")
  expect tab.has_text(css(".headline"), "all power is back by Fri 05:00")

  tab.click("Storm and limits")
  touch_slide(tab, "Crews and depots", 0.75)
  tab.finger_up()
  expect saved_drill(tab).limits.crews == 100
  tab.click("Undo")
  expect tab.value("Crews and depots") == "60" and tab.is_disabled("Undo")
}

test "a slider that's still held is its own step to undo, before a grab or a button's change" {
  tab = open_settings(400)
  tab.resize(1280, 1000)
  tab.click("Choose A")
  touch_slide(tab, "Strength", 1.0)
  if each(false, true) {
    drag_on_chart(tab, (600, 400), (600, 400))
  } else {
    tab.press_in("Add next", "enter")
  }

  tab.finger_up()
  expect saved_drill(tab).track.waypoints.map(waypoint => Int(waypoint.strength)) == [280, 250, 220]
  tab.click("Undo")
  expect saved_drill(tab).track.waypoints.map(waypoint => Int(waypoint.strength)) == [280, 220]
  tab.click("Undo")
  expect saved_drill(tab).track == westward(400)
}

// Keys can take a slider away while it's held, and choosing A disables the one for the hour.
type Interruption = canceled | panel_left | other_waypoint

fn drill_in_words(tab: BrowserTab, panel: Str) -> List<Text> {
  for button in ["Storm and limits", "Choose C", panel] { tab.click(button) }
  tab.texts(css(".reading, .verdict p, .headline, .caption"))
}

test "however any slider is interrupted, the drill that's then shown is the one that's saved" {
  set_time_limit(120s)
  (panel, interruption) = each(
    ("Storm and limits", Interruption.canceled),
    ("Storm and limits", Interruption.panel_left),
    ("Storm and limits", Interruption.other_waypoint),
    ("Repairs", Interruption.canceled),
    ("Repairs", Interruption.panel_left),
  )
  (tab, other) = (open_tab("/"), open_tab("/"))
  tab.resize(1280, 1000)
  at_first = drill_in_words(tab, panel)
  for label in tab.texts(css(".slider > :first-child")) {
    touch_slide(tab, label, 1.0)
    expect tab.texts(css(".reading, .verdict p, .headline, .caption")) != at_first
    match interruption {
      :canceled => tab.cancel_touch()
      :panel_left => tab.press_in("Staging", "enter")
      :other_waypoint => tab.press_in("Choose A", "enter")
    }

    if interruption != :canceled { tab.finger_up() }
    shown = drill_in_words(tab, panel)
    expect shown == drill_in_words(other, panel)
    expect interruption != :canceled or shown == at_first
  }
}

import test_tabs { BoundingBox, BrowserTab, css, open_tab }
import ../rules/scenarios { Scenario }
import ../steps { drag_on_chart, saved_drill }

with test_tabs

// All that's drawn on the chart and could be mistaken for part of a label, or hide one.
fn marks(tab: BrowserTab) -> List<BoundingBox> {
  tab.bounding_boxes(css(".knob:not(.no-room) .face > :not(.focus-ring), .depot > path, .truck"))
}

test "on a laptop, no handle is over Faro's time or Nuvo's name" {
  (storm, words) = each(
    ("Straight across", "[data-place=faro] .time"),
    ("Super typhoon", "[data-place=nuvo] .name"),
  )
  tab = open_tab("/")
  tab.type("Storm", storm)
  for (width, height) in [(1280, 720), (1366, 768)] {
    tab.resize(width, height)
    label = tab.bounding_box(css(words))
    expect marks(tab).filter(mark => mark.overlaps(label)) == []
  }
}

test "as a ready-made storm opens, each district's name and time is clear of all else" {
  tab = open_tab("/")
  tab.type("Storm", Scenario.all[each(0..Scenario.all.size)].label)
  for (width, height) in [(1280, 720), (1366, 768), (1920, 1080)] {
    tab.resize(width, height)
    words = tab.texts(css(".label text:not(:empty)"))
    labels = tab.bounding_boxes(css(".label text:not(:empty)"))
    others = marks(tab) + labels
    expect labels.size == words.size and labels.size > District.all.size

    var covered = List<Text>()
    for i, label in labels {
      if others.any(other => other != label and other.overlaps(label)) { covered.push(words[i]) }
    }

    expect covered == []
  }
}

test "a handle that's moved to a district's name is drawn under it, and can still be grabbed" {
  tab = open_tab("/")
  drag_on_chart(tab, (750, 462), (900, 132))
  expect tab.count(css(".label ~ :not(.label)")) == 0
  drag_on_chart(tab, (900, 132), (800, 300))
  moved = saved_drill(tab).track.waypoints[2]
  expect (moved.x, moved.y) == (800, 300)
}

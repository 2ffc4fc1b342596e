import test_tabs { BoundingBox, BrowserTab, css, open_tab }

with test_tabs

// All that's drawn on the chart and could be mistaken for part of a label, or hide one.
fn marks(tab: BrowserTab) -> List<BoundingBox> {
  tab.bounding_boxes(css(".knob:not(.no-room) .face > :not(.target), .depot > path, .truck"))
}

test "on a laptop, no handle is over Faro's time or Nuvo's name" {
  (storm, words) = each(
    ("Straight across", "[data-place=faro] .time"),
    ("Super typhoon", "[data-place=nuvo] .name"),
  )
  tab = open_tab("/")
  tab.type("Storm", storm)
  for (width, height) in [(1280, 720), (1366, 768)] {
    tab.resize(width, height)
    label = tab.bounding_box(css(words))
    expect marks(tab).filter(mark => mark.overlaps(label)) == []
  }
}

import test_tabs { BoundingBox, BrowserTab, css, open_tab }
import ./steps { download_briefing, is_inside, repairs_headline }

with test_tabs

test "the chart shows every district, ferry and depot" {
  tab = open_tab("/")
  expect tab.count(css(".district")) == 17
  expect tab.count(css(".ferry")) == 10
  expect tab.count(css(".depot[data-place]")) == 8
}

test "README.md's first drill goes just as it says" {
  tab = open_tab("/")
  expect tab.texts(css(".verdict h2")) == ["Stage crews at Pandi camp"]
  expect tab.texts(css(".trip summary span"))
    == ["To Faro", "Wed 21:00", "To Lomi", "Wed 01:00", "To Galang", "Wed 13:00"]

  tab.click("Closing times")
  cells = css("tbody :is(.place, .closes, .reopens)")
  expect tab.texts(cells)[..3] == ["Lomi–Pandi ferry", "Mon 10:00", "Tue 13:00"]

  tab.click("Waypoint C")
  for _ in 0..2 { tab.press("shift+down") }
  expect tab.texts(cells)[..3] == ["Lomi–Pandi ferry", "Mon 10:00", "Tue 16:00"]

  expect repairs_headline(tab) == "With 6 crews, all power is back by Thu 23:00."
  tab.type("Crews", "9")
  expect repairs_headline(tab) == "With 9 crews, all power is back by Thu 19:00."

  briefing = download_briefing(tab)
  expect briefing.contains("C  Tue 14:00, at (750, 562)") and briefing.contains("\n  Crew 9\n")
}

test "the help opens and closes, and keeps the shortcuts to itself" {
  tab = open_tab("/")
  tab.click("How it works")
  tab.press("delete")
  tab.click("Close")
  expect tab.count(css("dialog")) == 0 and tab.count(css(".waypoint")) == 5
  tab.press("p")
  expect tab.is_visible("Pause")
}

test "every panel fits a phone" {
  tab = open_tab("/")
  tab.resize(390, 800)
  for panel in ["Staging", "Repairs", "Closing times", "Storm and limits"] {
    tab.click(panel)
    expect not tab.overflows_horizontally(css("html"))
    expect not tab.overflows_horizontally(css("[role=tablist], .panel, .timetable, .districts"))
  }
}

fn expect_stage_in_view(tab: BrowserTab, width: Int, height: Int) {
  tab.resize(width, height)
  window = BoundingBox { x: 0.0, y: 0.0, width: F64(width), height: F64(height) }
  parts = tab.bounding_boxes(css("#chart, #timeline, .timing, .scrubber"))
  expect parts.size == 8
  for part in parts { expect is_inside(part, window) }
}

test "on a laptop, the chart, the timeline and the time slider show whole" {
  (width, height) = each((1280, 720), (1366, 768))
  expect_stage_in_view(open_tab("/"), width, height)
}

test "in any wide window, they show whole, and the chart keeps its shape and isn't cut off" {
  set_time_limit(120s)
  tab = open_tab("/")
  width = each(1000, 1024, 1100, 1199, 1200, 1250, 1280, 1366, 1440, 1536, 1920, 2560)
  for height in [600, 640, 680, 720, 768, 780, 781, 800, 820, 821, 864, 900, 1080, 1440] {
    expect_stage_in_view(tab, width, height)
    (chart, legend) = (tab.bounding_box(css("#chart")), tab.bounding_box(css(".legend")))
    expect (chart.width / chart.height).is_near(1.5, 0.01)
      and chart.height > 0.35 * F64(min(width, height))
    expect is_inside(chart, tab.bounding_box(css(".stage")))
    expect not chart.overlaps(legend)
      and not chart.overlaps(tab.bounding_box(css(".time:has(#timeline)")))
  }
}

test "clicking and typing at random never breaks the page" {
  set_time_limit(120s)
  tab = open_tab("/")
  tab.set_frame_rate(2)
  tab.run_random_steps(60)
}

import test_tabs { css }
import ../rules/samples { slipping_drill }
import ../steps { open_drill, open_westward }

with test_tabs

test "clicking a depot on the chart shows its closure on each track" {
  // Only the far right track comes within 100 km, from hour 35.95 to 48.93. It passes 75 km off.
  tab = open_westward(500, error: 40)
  tab.click(css(".depot[data-place=galang_works]"))
  expect tab.texts(css(".detail h2")) == ["Galang works"]
  expect tab.texts(css(".detail dt")) == ["Far left", "Left", "Forecast", "Right", "Far right"]
  expect tab.texts(css(".detail dd"))
    == ["Stays open", "Stays open", "Stays open", "Stays open", "Closed Tue 11:00 to Wed 01:00"]
  expect tab.texts(css(".summary")) == ["Closed Tue 11:00 to Wed 01:00. The wind peaks at 73 km/h."]
  expect tab.texts(css(".key")) == ["The most wind on any track from far left to far right."]
  tab.click("Close Galang works")
  expect tab.count(css(".detail")) == 0
}

test "a place's plot draws its own limit, closure and wind" {
  // The plot is 150 tall for 253 km/h, and the core is over this ferry at hour 70, or step 420.
  tab = open_westward(650)
  tab.click("Closing times")
  tab.click("Mirra–Quilo ferry")
  expect tab.attribute(css(".detail .limit"), "d") == "M0 120.4H576"
  expect tab.attribute(css(".detail .closed"), "x") == "{54 * 6}"
  expect tab.attribute(css(".detail .closed"), "width") == "{31 * 6}"
  expect tab.attribute(css(".detail .wind.shown"), "d")?.contains("L420 19.6L") == true
}

test "a district or a ferry can be clicked through the storm" {
  tab = open_westward(650)
  for (x, y, name) in [(740.0, 625.0, "Osha"), (648.0, 570.0, "Iloa–Nuvo ferry")] {
    tab.point_at(css("#chart"), x, y)
    tab.pointer_down()
    tab.pointer_up()
    expect tab.texts(css(".detail h2")) == [name]
  }
}

test "a place's plot shades its closure on any track, and picks out the shown track's wind" {
  // Only the far right track closes Galang works. Its peak is drawn 1 / 1.15 of the way up.
  tab = open_westward(500, error: 40)
  tab.click(css(".depot[data-place=galang_works]"))
  expect tab.attribute(css(".detail .closed"), "x") == "{35 * 6}"
  expect tab.attribute(css(".detail .wind.shown"), "d")?.contains(" 19.6L") == false
  tab.click("Far right")
  expect tab.attribute(css(".detail .wind.shown"), "d")?.contains(" 19.6L") == true
}

test "a place that's closed between the tracks has a plot that shows the wind there" {
  tab = open_drill(slipping_drill())
  tab.click(css(".depot[data-place=galang_works]"))
  expect tab.texts(css(".detail dd")) == ["Stays open"; 5]
  expect tab.has_text(css(".summary"), "The wind peaks at 200 km/h.")
  expect tab.has_text(css(".key"), "closed between the tracks")

  // Only the curve for any track rises above the limit, and it goes up to the peak.
  limit = tab.bounding_box(css(".detail .limit"))
  expect tab.bounding_boxes(css(".detail .wind")).all(curve => curve.y > limit.y)
  expect tab.attribute(css(".detail .any-track"), "d")?.contains(" 19.6L") == true
}

// Steps that the page tests share.
import json
import test_tabs { BoundingBox, BrowserTab, css, open_blank_tab }
import ./rules/plan { Drill }
import ./rules/samples { westward }

// Opens the page on a round storm that goes due west at 10 km/h, whose times are easy to work out.
pub fn open_westward(y: Int, error: Int = 0) -> BrowserTab {
  open_drill(Drill { track: westward(y), error })
}

pub fn open_drill(drill: Drill) -> BrowserTab {
  tab = open_blank_tab()
  tab.store(:local, "drill", json.encode(drill))
  tab.visit("/")
  tab
}

pub fn saved_drill(tab: BrowserTab) -> Drill {
  json.try_decode<Drill>(tab.stored(:local, "drill") else "") else panic("no drill is saved")
}

// Presses at one point of the chart and moves to another, without letting go.
pub fn pull(tab: BrowserTab, from: (Int, Int), to: (Int, Int)) {
  tab.point_at(css("#chart"), F64(from.0), F64(from.1))
  tab.pointer_down()
  tab.point_at(css("#chart"), F64(to.0), F64(to.1))
}

pub fn drag_on_chart(tab: BrowserTab, from: (Int, Int), to: (Int, Int)) {
  pull(tab, from, to)
  tab.pointer_up()
}

pub fn is_inside(inner: BoundingBox, outer: BoundingBox) -> Bool {
  outer.x <= inner.x
    and inner.x + inner.width <= outer.x + outer.width
    and outer.y <= inner.y
    and inner.y + inner.height <= outer.y + outer.height
}

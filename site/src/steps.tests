// The steps, readings and phrases that the page tests share.
import json
import test_tabs { BoundingBox, BrowserTab, css, open_blank_tab }
import ./rules/plan { Drill }
import ./rules/samples { westward }
import ./rules/scenarios { Scenario }

pub const stays_below = "It stays below 60 km/h on all 5 tested tracks and between them."
pub const assumes_calm = "This assumes calm after the forecast ends."

// Opens the page on a round storm that goes due west at 10 km/h, whose times are easy to work out.
pub fn open_westward(y: Int, error: Int = 0) -> BrowserTab {
  open_drill(Drill { track: westward(y), error })
}

pub fn open_drill(drill: Drill) -> BrowserTab { open_saved(json.encode(drill)) }

// Opens the page on a save that has a ready-made track and just these other fields, in JSON. That
// can be one from before a field was added, or one that the page would never write.
pub fn open_save_with(scenario: Scenario, fields: Str) -> BrowserTab {
  open_saved(`{"track":` + json.encode(scenario.track()) + "," + fields + `}`)
}

fn open_saved(text: Str) -> BrowserTab {
  tab = open_blank_tab()
  tab.store(:local, "drill", text)
  tab.visit("/")
  tab
}

pub fn open_repairs(drill: Drill) -> BrowserTab {
  tab = open_drill(drill)
  tab.click("Repairs")
  tab
}

pub fn saved_drill(tab: BrowserTab) -> Drill {
  json.try_decode<Drill>(tab.stored(:local, "drill") else "") else panic("no drill is saved")
}

// The verdict's headline and reason, joined as they are in the briefing.
pub fn verdict(tab: BrowserTab) -> Text { tab.texts(css(".verdict :is(h2, p)")).join(". ") }

// Goes to the Repairs tab, and reads its headline. It's empty while the repairs are hidden.
pub fn repairs_headline(tab: BrowserTab) -> Text {
  if not tab.is_visible(css(".crew-count")) { tab.click("Repairs") }
  tab.texts(css(".headline")).join("|")
}

// The rows of the Repairs tab, such as "Lomi, 32 crew-hours, Wed 13:00".
pub fn districts(tab: BrowserTab) -> List<Text> {
  tab.texts(css(".districts tbody :is(b, span)")).chunks(3).map(cells => cells.join(", "))
}

pub fn download_briefing(tab: BrowserTab) -> Text {
  tab.click("Download a briefing")
  tab.downloads().last()?.text() else panic("nothing was downloaded")
}

// Presses at one point of the chart and moves to another, without letting go.
pub fn pull(tab: BrowserTab, from: (Int, Int), to: (Int, Int)) {
  tab.point_at(css("#chart"), F64(from.0), F64(from.1))
  tab.pointer_down()
  tab.point_at(css("#chart"), F64(to.0), F64(to.1))
}

pub fn drag_on_chart(tab: BrowserTab, from: (Int, Int), to: (Int, Int)) {
  pull(tab, from, to)
  tab.pointer_up()
}

// How far along its length a slider's thumb is.
pub fn share_of(tab: BrowserTab, label: Str) -> F64 {
  low = tab.attribute(label, "min")?.to_float() else panic("a slider has a min")
  high = tab.attribute(label, "max")?.to_float() else panic("a slider has a max")
  amount = tab.value(label).to_float() else panic("a slider has a number")
  (amount - low) / (high - low)
}

// Slides a thumb by touch to this share of its length, and keeps the finger down.
pub fn touch_slide(tab: BrowserTab, label: Str, share: F64) {
  box = tab.bounding_box(label)
  tab.finger_down(label, 8.0 + (box.width - 16.0) * share_of(tab, label), box.height / 2.0)
  tab.finger_move(label, 8.0 + (box.width - 16.0) * share, box.height / 2.0)
}

pub fn is_inside(inner: BoundingBox, outer: BoundingBox) -> Bool {
  outer.x <= inner.x
    and inner.x + inner.width <= outer.x + outer.width
    and outer.y <= inner.y
    and inner.y + inner.height <= outer.y + outer.height
}

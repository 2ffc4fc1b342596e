import test_tabs { BrowserTab, css, open_tab, wait }
import ../steps { open_westward, pull }

with test_tabs

fn crews_at(tab: BrowserTab, position: Str) -> List<Text> {
  tab.texts(css(".party[transform='translate({position})']"))
}

test "the shown site's crews are drawn along their routes once they've set out" {
  tab = open_westward(650)
  expect tab.attribute(css(".damaged.crew-1"), "data-place") == "osha"
  expect tab.count(css(".route")) == 2 and tab.count(css(".truck")) == 0
  expect tab.attribute(css(".route.crew-1"), "d")
    == "M668 355L660 398L760 368L810 395L885 440L925 472L940 530L865 680L818 705L725 642"

  tab.type("Time", "{51 * 60}")
  expect tab.attribute(css(".truck"), "transform") == "translate(925 472)"
  tab.click("Emba wharf")
  expect tab.attribute(css(".route.crew-1"), "d")?.starts_with("M940 120L") == true
}

test "while the Repairs tab is open, the chart has each crew where its orders put it" {
  (lomi, galang, faro) = ("925 472", "660 398", "555 380")
  tab = open_tab("/")
  tab.click("Emba wharf")
  tab.click("Repairs")
  tab.type("Time", "0")
  expect tab.count(css(".party")) == 0 and tab.count(css(".damaged")) == 8

  // They're halfway from Pandi camp to the town.
  tab.type("Time", "{28 * 60 + 30}")
  expect crews_at(tab, "827 726") == ["2,4,5"]
  tab.type("Time", "{55 * 60}")
  expect crews_at(tab, lomi) == ["2,4,5"] and tab.count(css(".truck")) == 0
  expect tab.texts(css(".party"))
      .flat_map(text => text.split(',').list().map(it => Text(it)))
      .sorted()
    == ["1", "2", "3", "4", "5", "6"]

  // Crews 3 and 5 are at work and at rest there, and crew 1 has just started at Faro.
  tab.type("Time", "{70 * 60}")
  expect crews_at(tab, galang) == ["3,5"] and crews_at(tab, faro) == ["1"]

  tab.click("Staging")
  expect tab.count(css(".party")) == 0 and tab.count(css(".truck")) == 3
}

test "both tabs draw the crew for Lomi at the same point, in town or on the ferry" {
  (minute, position, party) =
    each((36 * 60, "818 705", "2,4,5"), (45 * 60 + 30, "904 602", "2,3,4,5,6"))
  tab = open_tab("/")
  tab.type("Time", "{minute}")
  expect tab.attribute(css(".truck.crew-1"), "transform") == "translate({position})"
  tab.click("Repairs")
  expect crews_at(tab, position) == [party] and tab.count(css(".party")) == 1
}

test "Play moves the crews until the forecast ends" {
  (kessa, jari) = ("352 392", "330 295")
  tab = open_tab("/")
  tab.click("Repairs")
  tab.type("Time", "{94 * 60}")
  expect crews_at(tab, kessa) == ["1,6"]
  tab.click("Play")
  wait(2s)
  expect tab.texts(css(".clock")) == ["Fri 00:00"] and tab.is_visible("Play")
  expect crews_at(tab, kessa) == ["6"] and crews_at(tab, jari) == ["1"]
}

test "no crew is drawn from an outdated plan while the storm is dragged" {
  tab = open_tab("/")
  tab.click("Repairs")
  pull(tab, (450, 318), (450, 330))
  expect tab.count(css(".party, .route, .truck")) == 0
  tab.pointer_up()
  expect tab.count(css(".party")) > 0 and tab.count(css(".route")) == 1
}

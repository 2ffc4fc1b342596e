// What the page and the briefing say about a line that crews can't reach.
import test_tabs { BrowserTab, css }
import ./rules/samples { bent_drill }
import ./steps { open_drill }

fn briefing_of(tab: BrowserTab) -> Text {
  tab.click("Download a briefing")
  tab.downloads()[0].text()
}

test "the verdict doesn't deny the repairs of lines that aren't the hardest hit" with test_tabs {
  tab = open_drill(bent_drill(:recurving, 4, 700, 150))
  denial =
    "No site can reach a hardest-hit line before the forecast ends, so this is simply the calmest."
  expect tab.texts(css(".verdict h2")) == ["Stage crews at Quilo school"]
  expect tab.has_text(css(".verdict p"), denial)
  briefing = briefing_of(tab)
  expect briefing.contains(denial)
  for name in ["Galang: ", "Lomi: "] {
    expect briefing.lines().any(line => line.contains(name) and line.contains("power back Wed"))
  }
}

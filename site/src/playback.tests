import test_tabs { css, open_tab, wait }

with test_tabs

test "playing runs four hours a second, pauses, stops at the end and starts over" {
  tab = open_tab("/")
  tab.set_frame_rate(4)
  tab.type("Time", "0")
  tab.click("Play")
  wait(2300ms)
  tab.click("Pause")
  paused_at = tab.texts(css(".clock"))
  expect paused_at == ["Mon 09:10"]
  wait(2s)
  expect tab.texts(css(".clock")) == paused_at

  tab.type("Time", "5600")
  tab.click("Play")
  wait(2s)
  expect tab.texts(css(".clock")) == ["Fri 00:00"]
  tab.click("Play")
  expect tab.texts(css(".clock")) == ["Mon 00:00"]
}

test "moving the time stops the play" {
  tab = open_tab("/")
  tab.click("Play")
  tab.type("Time", "600")
  wait(1s)
  expect tab.texts(css(".clock")) == ["Mon 10:00"] and tab.is_visible("Play")
}

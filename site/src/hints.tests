import test_tabs { BrowserTab, becomes_true, open_tab, wait }
import ./helpers { key_in, news, open_track }

with test_tabs

fn hint(tab: BrowserTab) -> Text {
  tab.click("Hint")
  expect becomes_true(10s, () => news(tab) != "Listening to the tape…")
  news(tab)
}

test "a hint counts down as it's followed" {
  tab = open_tab("/")
  expect hint(tab) == "Take 2 fresh steps right."
  key_in(tab, "R")
  expect news(tab) == "Take 1 fresh step right."
  key_in(tab, "RU")
  expect hint(tab) == "Play 8 cells."
  key_in(tab, ">>>>>>>")
  expect news(tab) == "Play 1 cell."
  key_in(tab, ">")
  tab.press("h")
  expect news(tab) == "The robot is out."
}

test "a hint that was left behind doesn't come back" {
  tab = open_track("Punch In")
  expect hint(tab) == "Rewind 13 cells."
  key_in(tab, ">")
  tab.click("Undo")
  expect news(tab) == ""
}

test "at a dead end, the hint says how far to undo" {
  tab = open_tab("/")
  key_in(tab, "RRD<")
  expect hint(tab) == "There's no way out from here. Undo 2 moves."
  tab.click("Undo")
  expect news(tab) == "There's no way out from here. Undo 1 move."
}

test "a move cancels a hint that's still being worked out" {
  tab = open_track("Hidden Track")
  tab.press("h")
  expect news(tab) == "Listening to the tape…"
  key_in(tab, "R")
  wait(1s)
  expect news(tab) == "Recorded right."
}

test "the count of undos is right when winding to and fro has repeated a position" {
  tab = open_track("Press Play")
  key_in(tab, "RRL<>")
  expect hint(tab) == "There's no way out from here. Undo 3 moves."
  tab.click("Undo")
  tab.click("Undo")
  expect news(tab) == "There's no way out from here. Undo 1 move."
}

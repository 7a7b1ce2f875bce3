import test_tabs { css, open_tab }
import ./helpers { is_drawn_at }

with test_tabs

test "muting lasts through a reload" {
  tab = open_tab("/")
  tab.click("Mute")
  tab.reload()
  tab.click("Unmute")
  expect tab.is_visible("Mute")
}

test "the instructions open and close, and then the keys work again" {
  tab = open_tab("/")
  tab.click("How to play")
  expect tab.has_text(css("dialog .shortcuts"), "Rewind")
  expect tab.has_text(css("dialog"), "One undo takes back a fresh step, or a whole wind")
  tab.press("escape")
  tab.press("d")
  expect tab.count(css("dialog")) == 0 and is_drawn_at(tab, ".robot", 2, 4)
}

import test_tabs { css, open_tab }
import ./helpers { is_drawn_at, key_in, square_shows }

with test_tabs

test "the first room is drawn as it's sketched" {
  tab = open_tab("/")
  expect tab.texts(css("h2")) == ["A1 Press Play"]
  expect is_drawn_at(tab, ".robot", 1, 4)
  expect square_shows(tab, 9, 1, ".exit") and square_shows(tab, 4, 4, ".hole")
  expect tab.count(css(".hole")) == 11 and tab.count(css(".floor")) == 12
}

test "the keys step, play and rewind" {
  tab = open_tab("/")
  key_in(tab, "RRU")
  expect is_drawn_at(tab, ".robot", 3, 3)
  key_in(tab, ">>>")
  expect is_drawn_at(tab, ".robot", 5, 2)
  key_in(tab, "<<")
  expect is_drawn_at(tab, ".robot", 4, 3)
}

test "W, A, S and D take steps, and Z, Y and R undo, redo and restart" {
  (key, step) = each(("w", "up"), ("a", "left"), ("s", "down"), ("d", "right"))
  recorded = "The tape reads {step}, blank, blank. The head is on cell 2."
  tab = open_tab("/")
  tab.click("Mute")
  tab.press(key)
  expect tab.name_of(css(".cassette")) == recorded
  tab.press("z")
  expect tab.is_disabled("Undo")
  tab.press("y")
  expect tab.name_of(css(".cassette")) == recorded
  tab.press("r")
  expect tab.is_disabled("Restart") and tab.is_disabled("Redo")
}

test "muting lasts through a reload" {
  tab = open_tab("/")
  tab.click("Mute")
  tab.reload()
  tab.click("Unmute")
  expect tab.is_visible("Mute")
}

test "the instructions open and close, and then the keys work again" {
  tab = open_tab("/")
  tab.click("How to play")
  expect tab.has_text(css("dialog .shortcuts"), "Rewind")
  expect tab.has_text(css("dialog"), "One undo takes back a fresh step, or a whole wind")
  tab.press("escape")
  tab.press("d")
  expect tab.count(css("dialog")) == 0 and is_drawn_at(tab, ".robot", 2, 4)
}

import test_tabs { css, open_tab, wait }
import ./helpers { game_shown, is_drawn_at, key_in, news, random_presses }

with test_tabs

test "a key does what its button does, and nothing while that's disabled" {
  set_time_limit(120s)
  keyboard = open_tab("/")
  mouse = open_tab("/", browser: "another")
  for tab in [keyboard, mouse] { tab.click("Mute") }
  for control in random_presses(each(0..4), 60) {
    keyboard.press(control.key)
    if mouse.is_enabled(control.button) { mouse.click(control.button) }
    expect game_shown(keyboard) == game_shown(mouse) and news(keyboard) == news(mouse)
  }
}

test "the keys step, play and rewind" {
  tab = open_tab("/")
  key_in(tab, "RRU")
  expect is_drawn_at(tab, ".robot", 3, 3)
  key_in(tab, ">>>")
  expect is_drawn_at(tab, ".robot", 5, 2)
  key_in(tab, "<<")
  expect is_drawn_at(tab, ".robot", 4, 3)
}

test "W, A, S and D take steps, and Z, Y and R undo, redo and restart" {
  (key, step) = each(("w", "up"), ("a", "left"), ("s", "down"), ("d", "right"))
  recorded = "The tape reads {step}, blank, blank. The head is on cell 2."
  tab = open_tab("/")
  tab.click("Mute")
  tab.press(key)
  expect tab.name_of(css(".cassette")) == recorded
  tab.press("z")
  expect tab.is_disabled("Undo")
  tab.press("y")
  expect tab.name_of(css(".cassette")) == recorded
  tab.press("r")
  expect tab.is_disabled("Restart") and tab.is_disabled("Redo")
}

test "a held arrow key takes one step, and a held Play key repeats slowly" {
  tab = open_tab("/")
  tab.key_down("right")
  wait(1s)
  tab.key_repeat("right")
  tab.key_up("right")
  expect tab.texts(css(".charge")) == ["2 steps left"]

  key_in(tab, "RU")
  tab.key_down("e")
  tab.key_repeat("e")
  wait(200ms)
  tab.key_repeat("e")
  expect is_drawn_at(tab, ".robot", 5, 3)
}

import test_tabs { css, open_tab, wait }
import ./helpers { is_drawn_at, key_in, news, open_track, press_near_top, robot }

with test_tabs

test "only fresh steps drain the battery" {
  tab = open_tab("/")
  expect tab.texts(css(".charge")) == ["3 steps left"]
  for label in ["Step right", "Step right", "Rewind", "Play"] { tab.click(label) }
  expect tab.texts(css(".charge")) == ["1 step left"]
  expect tab.count(css(".battery i")) == 3 and tab.count(css(".battery .full")) == 1

  tab.click("Step up")
  expect news(tab) == "Recorded up. The battery is flat, but you can still wind."
  expect tab.is_disabled("Step right") and tab.is_enabled("Play")
  key_in(tab, "R")
  expect is_drawn_at(tab, ".robot", 3, 3)

  // The keys still work, though the button that had the focus is now disabled.
  key_in(tab, ">")
  expect is_drawn_at(tab, ".robot", 4, 3)
}

test "a blocked step uses its cell, and its rewind moves the robot" {
  tab = open_tab("/")
  tab.click("Step left")
  expect news(tab) == "Recorded left. It was blocked, but still used its cell."
  tab.click("Rewind")
  expect news(tab) == "Rewound left, which makes right."
  tab.click("Rewind")
  expect news(tab) == "A blank cell. The robot rests."
  expect is_drawn_at(tab, ".robot", 2, 4)
}

test "undo brings back the robot, the overwritten cell and the charge" {
  tab = open_tab("/")
  key_in(tab, "R<U")
  expect news(tab).starts_with("Down the hole!") and tab.is_disabled("Rewind")
  tab.press("z")
  expect is_drawn_at(tab, ".robot", 1, 4) and news(tab) == ""
  expect tab.name_of(css(".cassette"))
    == "The tape reads right, blank, blank. The head is on cell 1."
  expect tab.texts(css(".charge")) == ["2 steps left"]
  tab.click("Redo")
  expect is_drawn_at(tab, ".robot", 1, 3)
}

test "a restart can be undone" {
  tab = open_tab("/")
  expect tab.is_disabled("Restart") and tab.is_disabled("Undo") and tab.is_disabled("Redo")
  key_in(tab, "RRU>")
  tab.click("Restart")
  expect is_drawn_at(tab, ".robot", 1, 4) and tab.texts(css(".charge")) == ["3 steps left"]
  tab.click("Undo")
  expect is_drawn_at(tab, ".robot", 4, 3)
}

test "holding Play keeps winding, and letting go adds no extra cell" {
  tab = open_tab("/")
  key_in(tab, "RRU")
  tab.hover("Play")
  tab.pointer_down()
  wait(900ms)
  tab.pointer_up()
  wait(2s)
  expect is_drawn_at(tab, ".robot", 5, 2)
  tab.press_in("Play", "enter")
  tab.click("Play")
  expect is_drawn_at(tab, ".robot", 7, 2)
}

test "sliding off a held button stops the winding" {
  tab = open_tab("/")
  key_in(tab, "RRU")
  tab.hover("Play")
  tab.pointer_down()
  wait(500ms)
  tab.point_at(css(".room"), 100.0, 100.0)
  tab.pointer_up()
  wait(2s)
  expect is_drawn_at(tab, ".robot", 4, 3)
}

test "a hold that ends in a hole doesn't start again after an undo" {
  tab = open_tab("/")
  key_in(tab, "RR")
  tab.hover("Play")
  tab.pointer_down()
  wait(2s)
  tab.pointer_up()
  tab.press("z")
  wait(2s)
  expect is_drawn_at(tab, ".robot", 3, 4)
}

test "a click or a hold just inside a button's top edge works as it does in the middle" {
  set_time_limit(120s)
  pixels = each(1.0, 2.0, 3.0)
  tab = open_track("Found Sound")
  tab.set_frame_rate(10)
  press_near_top(tab, "Step up", pixels, 100ms)
  expect robot(tab) == (5, 2) and tab.texts(css(".charge")) == ["0 steps left"]

  tab.click("Restart")
  press_near_top(tab, "Play", pixels, 100ms)
  expect tab.name_of(css(".cassette")).ends_with("The head is on cell 2.")

  tab.click("Restart")
  press_near_top(tab, "Play", pixels, 1900ms)
  expect robot(tab) == (5, 6)
  tab.click("Undo")
  expect robot(tab) == (6, 2) and tab.is_disabled("Restart")
}

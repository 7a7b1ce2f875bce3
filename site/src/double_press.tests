import test_tabs { BrowserTab, css, open_blank_tab, open_tab, wait }
import ./helpers { cells_shown, final_answer, open_track, robot, square, undos_left }

with test_tabs

fn click_where_pointing(tab: BrowserTab) {
  tab.pointer_down()
  tab.pointer_up()
}

fn click_twice(tab: BrowserTab, target: Str) {
  tab.hover(target)
  click_where_pointing(tab)
  wait(150ms)
  click_where_pointing(tab)
}

fn is_true_copy_of_a2(tab: BrowserTab) -> Bool {
  tab.press_in("Check", "enter")
  final_answer(tab) == "Par 2." and tab.is_disabled("Undo")
}

test "a double click on Remix gives the true copy, and a later click there paints" {
  set_time_limit(120s)
  tab = open_tab("/")
  tab.click("Tracks")
  click_twice(tab, "Remix A2")
  expect tab.name_of(square(2, 8)) == "Row 2, column 8: floor" and is_true_copy_of_a2(tab)
  wait(1s)
  click_where_pointing(tab)
  expect tab.name_of(square(2, 8)) == "Row 2, column 8: wall"
}

test "a double tap on Remix gives the true copy, though the finger strays a little" {
  set_time_limit(120s)
  tab = open_blank_tab()
  tab.add_touch_screen()
  tab.visit("/")
  tab.resize(390, 844)
  tab.tap("Tracks")
  remix = tab.bounding_box("Remix A2")
  tab.finger_down("Remix A2", 20.0, 20.0)
  tab.finger_up()
  wait(150ms)
  board = tab.bounding_box(css(".board"))
  tab.finger_down(
    css(".board"),
    remix.x + 20.0 - board.x - each(0.0, 15.0),
    remix.y + 20.0 - board.y,
  )
  tab.finger_up()
  expect is_true_copy_of_a2(tab)
}

test "a click away from Remix paints, however soon it comes" {
  set_time_limit(120s)
  tab = open_tab("/")
  tab.click("Tracks")
  tab.click("Remix A2")
  tab.click(square(3, 7))
  expect tab.is_enabled("Undo")
}

test "two quick presses on something that stays in view count as two" {
  set_time_limit(120s)
  tab = open_track("Found Sound")
  click_twice(tab, "Play")
  expect robot(tab) == (5, 2) and undos_left(tab) == 2

  tab.click("Tracks")
  tab.click("New track")
  click_twice(tab, "Cell 1: blank")
  expect cells_shown(tab)[0] == "right"

  // These are a few pixels apart, on each side of a square's edge.
  width = tab.bounding_box(square(1, 1)).width
  for (column, x) in [(1, width - 2.0), (2, 2.0)] {
    tab.point_at(square(1, column), x, 10.0)
    click_where_pointing(tab)
  }

  expect tab.name_of(square(1, 2)) == "Row 1, column 2: wall"
}

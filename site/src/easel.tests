import test_tabs { BrowserTab, css }
import ./helpers {
  answer, game_shown, is_drawn_at, key_in, new_track, open_studio, open_track, room_shown, square,
}
import ./symbols { Mark }

with test_tabs

fn drag(tab: BrowserTab, through: [(Int, Int)]) {
  for index, (row, column) in through {
    tab.point_at(square(row, column), 10.0, 10.0)
    if index == 0 { tab.pointer_down() }
  }

  tab.pointer_up()
}

test "a click paints each kind of square, which is drawn as it is in the game" {
  set_time_limit(120s)
  tab = open_studio(3, 3)
  for index, mark in Mark.all {
    tab.click(mark.label)
    tab.click(square(index / 3 + 1, index % 3 + 1))
  }

  expect room_shown(tab) == "#.% O_= E@$"
  for (spot, drawing) in [
    ("0,0", ".wall"), ("2,0", ".cracks"), ("0,1", ".hole"), ("1,1", ".plate"), ("2,1", ".gate"),
    ("0,2", ".exit"),
  ] {
    expect tab.count(css(".board [data-spot='{spot}'] {drawing}")) == 1
  }

  expect is_drawn_at(tab, ".board .robot", 1, 2) and is_drawn_at(tab, ".board .crate", 2, 2)
}

test "a drag paints every square on its way, as one step, and carries the robot over them" {
  set_time_limit(120s)
  tab = open_studio(5, 3)
  drag(tab, [(1, 1), (1, 5), (3, 5)])
  tab.hover(square(3, 1))
  expect room_shown(tab) == "##### ....# ....#"
  tab.click("Robot")
  drag(tab, [(1, 1), (1, 4)])
  expect room_shown(tab) == "###@# ....# ....#"
  tab.click("Crate")
  drag(tab, [(3, 1), (3, 5)])
  expect room_shown(tab) == "###@# ....# $$$$#"
  expect answer(tab) == "A room can have no more than four crates."

  for _ in 0..2 { tab.click("Undo") }
  expect room_shown(tab) == "##### ....# ....#"
  tab.click("Redo")
  expect room_shown(tab) == "###@# ....# ....#"
}

test "a drag that takes the focus from the title is still one step" {
  set_time_limit(120s)
  tab = open_studio(3, 3)
  tab.type("Title", "Typed")
  drag(tab, [(1, 1), (1, 3)])
  tab.click("Undo")
  expect room_shown(tab) == "... ... ..." and tab.value("Title") == "Typed"
}

test "the keys paint, undo and redo in the studio, and don't reach the game" {
  tab = open_track("Duet")
  key_in(tab, "<")
  before = game_shown(tab)
  new_track(tab, 3, 3)
  tab.focus(square(1, 1))
  for key in ["up", "8", "space", "right", "right", "right", "down", "7", "enter", "e", "r", "z"] {
    tab.press(key)
  }

  expect room_shown(tab) == "@.. ... ..."
  tab.press("y")
  expect room_shown(tab) == "@.. ..E ..." and tab.is_disabled("Redo")
  tab.click("Leave the studio")
  expect game_shown(tab) == before
}

const bare_room = "....... ....... ....... ....... ......."

test "a drag that leaves the room paints nothing out there, and is still one step" {
  set_time_limit(120s)
  tab = open_studio(7, 5)
  tab.resize(1280, 800)
  side = tab.bounding_box(square(1, 1)).width
  tab.hover(square(1, 6))
  tab.pointer_down()
  for row in [1, 3] { tab.point_at(square(row, 7), side * 1.5, side / 2.0) }
  tab.point_at(square(3, 7), side / 2.0, side / 2.0)
  tab.pointer_up()
  painted = ".....## ....... ......# ....... ......."
  expect room_shown(tab) == painted
  tab.press("ctrl+z")
  expect room_shown(tab) == bare_room
  tab.press("ctrl+shift+z")
  expect room_shown(tab) == painted
}

test "a second finger paints nothing while the first is down" {
  set_time_limit(120s)
  tab = open_studio(7, 5)
  tab.resize(1280, 800)
  tab.finger_down(square(1, 1), 10.0, 10.0)
  tab.finger_down(square(5, 1), 10.0, 10.0, finger: 2)
  tab.finger_move(square(1, 3), 10.0, 10.0)
  tab.finger_move(square(5, 3), 10.0, 10.0, finger: 2)
  for finger in each([1, 2], [2, 1]) { tab.finger_up(finger: finger) }
  expect room_shown(tab) == "###.... ....... ....... ....... ......."
  tab.click("Undo")
  expect room_shown(tab) == bare_room
}

test "a right click paints nothing" {
  tab = open_studio(7, 5)
  tab.right_click(square(2, 2))
  expect room_shown(tab) == bare_room and tab.is_disabled("Undo")
}

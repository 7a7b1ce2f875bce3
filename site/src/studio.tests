import test_tabs { BrowserTab, css, open_tab, wait }
import ./helpers {
  answer, cell, cells_shown, checked, corridor, draft_shown, follow, link_to, new_track,
  open_studio, paint_at, pick, remix, remixing_the_first_of_two, room_shown, set_tape, square,
}

with test_tabs

test "what resizing drops comes back by Undo, and not by growing again" {
  tab = open_studio(4, 4)
  paint_at(tab, "Robot", [(4, 4)])
  tab.type("Width", "3")
  expect tab.count(css(".squares [tabindex='0']")) == 1
  tab.type("Width", "4")
  expect room_shown(tab) == ".... .... .... ...."
  for _ in 0..2 { tab.click("Undo") }
  expect room_shown(tab) == ".... .... .... ...@"
}

test "the draft outlasts a reload and a game, and is replaced only on a yes" {
  tab = open_studio(3, 3)
  paint_at(tab, "Hole", [(2, 2)])
  tab.reload()
  expect room_shown(tab) == "... .O. ..."
  pick(tab, "B2")
  tab.reload()
  expect tab.texts(css("h2")) == ["B2 Punch In"]

  tab.click("Tracks")
  tab.click("New track")
  tab.click("Keep it")
  tab.click("Continue draft")
  paint_at(tab, "Wall", [(1, 1)])
  expect room_shown(tab) == "#.. .O. ..."
  tab.click("Tracks")
  tab.click("New track")
  tab.click("Replace")
  expect room_shown(tab) == "....... ".repeat(5).trim() and tab.is_disabled("Undo")
}

test "two tabs share the one draft, and neither's Undo can erase the other's work" {
  first = open_studio(3, 3)
  second = open_tab("/")
  second.click("Tracks")
  second.click("Continue draft")
  paint_at(first, "Exit", [(1, 1)])
  paint_at(second, "Gate", [(3, 3)])
  expect room_shown(first) == "E.. ... ..=" and first.is_disabled("Undo")
}

test "Check follows the exit, the battery and the tape" {
  tab = open_studio(3, 3)
  expect checked(tab) == "The room needs a robot."
  paint_at(tab, "Robot", [(1, 1)])
  set_tape(tab, ["blank"])
  tab.type("Battery", "1")
  expect checked(tab) == "The room needs an exit."
  paint_at(tab, "Exit", [(3, 3)])
  expect answer(tab) == "" and checked(tab) == "The battery is too small. It needs 2."
  tab.type("Battery", "2")
  expect answer(tab) == "" and checked(tab) == "Par 2."
  set_tape(tab, ["down"])
  expect answer(tab) == "" and checked(tab) == "Par 1."
  set_tape(tab, ["right", "down"])
  expect checked(tab) == "Par 0."
  while cells_shown(tab) != ["down"] { tab.click("Undo") }
  expect answer(tab) == "" and checked(tab) == "Par 1."
}

// The exit is walled in, so a check goes on until it reaches the limit.
fn draw_largest_room(tab: BrowserTab) {
  new_track(tab, 10, 7)
  paint_at(tab, "Robot", [(1, 1)])
  paint_at(tab, "Crate", [(4, 3), (4, 4), (4, 5), (4, 6)])
  paint_at(tab, "Exit", [(7, 10)])
  paint_at(tab, "Wall", [(6, 10), (7, 9)])
  tab.type("Cells", "6")
  tab.type("Battery", "5")
}

test "the largest room reaches the limit, and can be changed during a check" {
  set_time_limit(120s)
  tab = open_tab("/")
  draw_largest_room(tab)
  before = room_shown(tab)
  paint_at(tab, "Crate", [(2, 2)])
  expect room_shown(tab) == before
  expect checked(tab) == "This room is too big to check."

  tab.click("Floor")
  tab.click("Check")
  expect answer(tab) == "Checking…"
  for (row, column) in [(6, 10), (7, 9)] { tab.press_in(square(row, column), "space") }
  expect room_shown(tab) == before.replace("#", ".") and answer(tab) == ""
  wait(30s)
  expect answer(tab) == ""
}

test "a check is stopped by any change to the puzzle, in this tab or another" {
  set_time_limit(120s)
  tab = open_tab("/")
  draw_largest_room(tab)
  other = open_tab("/")
  other.click("Tracks")
  other.click("Continue draft")
  for way in 0..6 {
    tab.click("Check")
    expect answer(tab) == "Checking…"
    match way {
      0 => tab.click("Undo")
      1 => tab.click("Redo")
      2 => tab.type("Battery", "4")
      3 => tab.type("Cells", "5")
      4 => tab.click(cell(0))
      else => other.click(cell(1))
    }

    wait(1s)
    expect answer(tab) == ""
  }
}

test "a link leaves the studio, and the draft is still there" {
  tab = remixing_the_first_of_two()
  tab.type("Battery", "5")
  before = draft_shown(tab)
  expect follow(tab, link_to(corridor(4), "Sent")) == "" and tab.texts(css("h2")) == ["C3 Sent"]
  tab.click("Tracks")
  tab.click("Continue draft")
  expect draft_shown(tab) == before
}

test "a draft that's been damaged in storage is passed over" {
  tab = remixing_the_first_of_two()
  tab.store(:local, "draft", each("[", `{"title":"A","code":"AAAA"}`))
  tab.reload()
  expect tab.texts(css("h2")) == ["C1 One"]
  remix(tab, "C2")
  expect tab.value("Title") == "Two"
}

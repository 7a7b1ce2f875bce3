// What one undo takes back, however the tape was wound. Rows and columns count from 1.
import test_tabs { BrowserTab, css, wait }
import ./album
import ./helpers {
  game_shown, hold_key, key_in, news, open_track, pick, place, repeat_key, robot, store_track,
  undos_left,
}

with test_tabs

fn tape(tab: BrowserTab) -> Text { tab.name_of(css(".cassette")) }
fn is_head_on(tab: BrowserTab, cell: Int) -> Bool { tape(tab).ends_with("on cell {cell}.") }

test "three taps and a hold are four undos" {
  tab = open_track("Found Sound")
  key_in(tab, ">>>")
  hold_key(tab, "e", 5)
  expect robot(tab) == (5, 6)
  tab.click("Undo")
  expect robot(tab) == (5, 3) and place(tab, "crate") == (5, 4) and is_head_on(tab, 4)
  tab.click("Undo")
  expect robot(tab) == (5, 2) and is_head_on(tab, 3) and undos_left(tab) == 2
}

test "moves that were saved before there were winds are undone one by one" {
  tab = open_track("Found Sound")
  tab.store(:local, "journals", `{"by_title":{"Found Sound":">>>>>>>>>>>>>z"}}`)
  tab.reload()
  expect robot(tab) == (4, 7) and is_head_on(tab, 1) and undos_left(tab) == 12
  tab.click("Redo")
  expect tab.is_disabled("Redo")
  tab.click("Undo")

  hold_key(tab, "q", 3)
  expect is_head_on(tab, 2)
  tab.click("Undo")
  expect robot(tab) == (4, 7) and is_head_on(tab, 1) and undos_left(tab) == 12
}

test "each cell of a wind is shown and told as a tap's would be" {
  (held, tapped) = (open_track("Found Sound"), open_track("Found Sound"))
  held.key_down("e")
  for _ in 0..13 {
    tapped.press("e")
    expect game_shown(held) == game_shown(tapped) and news(held) == news(tapped)
    repeat_key(held, "e", 1)
  }
}

test "two holds of one key are two winds, and holding Z or Y goes a wind at a time" {
  tab = open_track("Found Sound")
  for cells in [2, 3, 4] { hold_key(tab, "e", cells) }
  hold_key(tab, "z", 2)
  expect is_head_on(tab, 3) and undos_left(tab) == 1
  hold_key(tab, "y", 2)
  expect is_head_on(tab, 2) and tab.is_disabled("Redo")
}

// The hold goes on for two cells after each of these.
test "whatever else happens during a hold begins a new wind, unless it changes nothing" {
  set_time_limit(120s)
  (between, undos) =
    each(("right", 3), ("q", 3), ("z", 1), ("z y", 2), ("r", 3), ("y", 1), ("h", 1), ("x", 1))
  tab = open_track("Found Sound")
  tab.key_down("e")
  repeat_key(tab, "e", 1)
  for key in between.words() { tab.press(key) }
  repeat_key(tab, "e", 2)
  expect undos_left(tab) == undos
}

test "a key that's held through a change of track begins a new wind on each" {
  tab = open_track("Punch In")
  key_in(tab, ">")
  pick(tab, "B1")
  tab.key_down("e")
  for code in ["B2", "B1"] {
    pick(tab, code)
    repeat_key(tab, "e", 2)
    expect undos_left(tab) == 2
  }
}

test "a hold that began behind the instructions doesn't join the press before it" {
  tab = open_track("Found Sound")
  key_in(tab, ">")
  tab.click("How to play")
  tab.key_down("e")
  tab.click("Close")
  repeat_key(tab, "e", 2)
  expect is_head_on(tab, 4) and undos_left(tab) == 2
}

// Presses a button with the mouse, and is still holding it after this many cells.
fn begin_hold(tab: BrowserTab, button: Str, cells: Int) {
  tab.set_frame_rate(4)
  tab.hover(button)
  tab.pointer_down()
  wait(300ms + 200ms * cells)
}

fn hold(tab: BrowserTab, button: Str, cells: Int) {
  begin_hold(tab, button, cells)
  tab.pointer_up()
}

fn charge(tab: BrowserTab) -> Text { tab.texts(css(".charge")).join("") }

test "a hold of Play and a hold of Rewind are an undo and a redo each" {
  set_time_limit(120s)
  tab = open_track("Found Sound")
  hold(tab, "Play", 13)
  hold(tab, "Rewind", 4)
  expect robot(tab) == (4, 5)
  tab.click("Undo")
  expect robot(tab) == (4, 7) and place(tab, "crate") == (5, 7) and is_head_on(tab, 2)
  tab.click("Undo")
  expect robot(tab) == (6, 2) and place(tab, "crate") == (5, 4) and is_head_on(tab, 1)
  expect tab.is_disabled("Undo")
  for _ in 0..2 { tab.click("Redo") }
  expect robot(tab) == (4, 5) and tab.is_disabled("Redo")
}

test "the first undo after a fall goes back to the edge" {
  tab = open_track("Press Play")
  key_in(tab, "R")
  hold(tab, "Play", 6)
  expect robot(tab) == (5, 5) and news(tab).starts_with("Down the hole!")
  tab.click("Undo")
  expect robot(tab) == (5, 4) and is_head_on(tab, 1)
  tab.click("Undo")
  expect robot(tab) == (5, 3) and is_head_on(tab, 2) and charge(tab) == "2 steps left"
  tab.click("Redo")
  expect robot(tab) == (5, 4)
  tab.click("Redo")
  expect news(tab).starts_with("Down the hole!")
}

test "an escape is undone with its wind, and its record stays" {
  tab = open_track("Press Play")
  key_in(tab, "RRU")
  hold(tab, "Play", 8)
  expect tab.texts(css(".award h3")) == ["Gold record!"]
  tab.press("z")
  expect robot(tab) == (4, 4) and is_head_on(tab, 1) and charge(tab) == "0 steps left"
  tab.click("Tracks")
  expect tab.texts(css(".summary")) == ["1 of 18 escaped, 1 gold"]
}

test "a fresh step splits a hold of Play in two" {
  tab = open_track("Found Sound")
  start = game_shown(tab)
  begin_hold(tab, "Play", 2)
  tab.press("right")
  wait(400ms)
  tab.pointer_up()
  expect robot(tab) == (6, 4)
  tab.click("Undo")
  expect robot(tab) == (5, 3) and charge(tab) == "0 steps left"
  tab.click("Undo")
  expect robot(tab) == (5, 2) and charge(tab) == "1 step left"
  tab.click("Undo")
  expect game_shown(tab).filter(shown => shown != "Redo") == start
}

test "winds outlast a change of track and a reload" {
  set_time_limit(120s)
  tab = open_track("Found Sound")
  hold(tab, "Play", 13)
  hold(tab, "Rewind", 4)
  tab.click("Undo")
  for code in ["A1", "B1"] { pick(tab, code) }
  tab.reload()
  expect robot(tab) == (4, 7)
  tab.click("Redo")
  expect robot(tab) == (4, 5)
  for _ in 0..2 { tab.click("Undo") }
  expect robot(tab) == (6, 2) and tab.is_disabled("Undo")
}

test "clicks and holds of one button are undone apart, on side C too" {
  set_time_limit(120s)
  tab = open_track("Found Sound")
  store_track(tab, album.tracks[album.side_b_start].puzzle(), "Copy", 0)
  pick(tab, "C1")
  tab.double_click("Play")
  for _ in 0..2 { hold(tab, "Play", 2) }
  tab.click("Play")
  expect is_head_on(tab, 4) and undos_left(tab) == 5
}

test "E and the Play button don't share a wind, though both are held" {
  tab = open_track("Found Sound")
  begin_hold(tab, "Play", 2)
  tab.key_down("e")
  wait(400ms)
  tab.key_repeat("e")
  tab.pointer_up()
  expect is_head_on(tab, 3) and undos_left(tab) == 4
}

test "Enter or Space on a button winds one cell, however long it's held" {
  tab = open_track("Found Sound")
  tab.focus("Play")
  for key in ["enter", "enter", "space"] { hold_key(tab, key, 3) }
  expect is_head_on(tab, 4) and undos_left(tab) == 3
}

// Points at the cassette, this many quarter turns clockwise from the right of the pencil's hub.
fn point_pencil(tab: BrowserTab, quarters: Int) {
  (x, y) = [(260.0, 140.0), (160.0, 240.0), (60.0, 140.0), (160.0, 40.0)][quarters.floor_mod(4)]
  tab.point_at(css(".cassette"), x, y)
}

fn turn_pencil(tab: BrowserTab, quarters: [Int]) {
  point_pencil(tab, 0)
  tab.pointer_down()
  for quarter in quarters { point_pencil(tab, quarter) }
  tab.pointer_up()
}

test "turning the pencil the other way begins a new wind" {
  tab = open_track("Be Kind, Rewind")
  key_in(tab, "RU")
  turn_pencil(tab, [1, 2, 3, 2, 1, 0, -1])
  expect robot(tab) == (4, 5)
  tab.click("Undo")
  expect robot(tab) == (2, 7) and place(tab, "crate on plate") == (2, 8)
  tab.click("Undo")
  expect robot(tab) == (3, 5) and place(tab, "crate") == (2, 7)
  expect tape(tab).starts_with("The tape reads right, up.") and charge(tab) == "1 step left"
  tab.click("Undo")
  expect robot(tab) == (4, 5)
  expect tape(tab).starts_with("The tape reads right, blank.") and charge(tab) == "2 steps left"
}

test "letting go of the pencil ends its wind, and so does a key" {
  tab = open_track("Found Sound")
  for _ in 0..2 { turn_pencil(tab, [1, 2]) }
  expect is_head_on(tab, 1) and undos_left(tab) == 2

  point_pencil(tab, 0)
  tab.pointer_down()
  point_pencil(tab, 1)
  tab.press("e")
  for quarter in [2, 3] { point_pencil(tab, quarter) }
  tab.pointer_up()
  expect is_head_on(tab, 1) and undos_left(tab) == 5
}

// What one undo takes back, however the tape was wound. Rows and columns count from 1.
import test_tabs { BrowserTab, css, role }
import ./helpers { game_shown, hold_key, key_in, news, open_track, pick, repeat_key, undos_left }

with test_tabs

// The row and column of the first square that has this on it.
fn place(tab: BrowserTab, thing: Str) -> (Int, Int)? {
  squares = tab.texts(role(:cell))
  width = squares.size / tab.count(css("tr"))
  at = try squares.find_where(square => square.starts_with(thing))
  (at / width + 1, at % width + 1)
}

fn robot(tab: BrowserTab) -> (Int, Int)? { place(tab, "robot") }
fn tape(tab: BrowserTab) -> Text { tab.name_of(css(".cassette")) }
fn is_head_on(tab: BrowserTab, cell: Int) -> Bool { tape(tab).ends_with("on cell {cell}.") }

test "three taps and a hold are four undos (case 2)" {
  tab = open_track("Found Sound")
  key_in(tab, ">>>")
  hold_key(tab, "e", 5)
  expect robot(tab) == (5, 6)
  tab.click("Undo")
  expect robot(tab) == (5, 3) and place(tab, "crate") == (5, 4) and is_head_on(tab, 4)
  tab.click("Undo")
  expect robot(tab) == (5, 2) and is_head_on(tab, 3) and undos_left(tab) == 2
}

test "moves that were saved before there were winds are undone one by one (case 8)" {
  tab = open_track("Found Sound")
  tab.store(:local, "journals", `{"by_title":{"Found Sound":">>>>>>>>>>>>>z"}}`)
  tab.reload()
  expect robot(tab) == (4, 7) and is_head_on(tab, 1) and undos_left(tab) == 12
  tab.click("Redo")
  expect tab.is_disabled("Redo")
  tab.click("Undo")

  hold_key(tab, "q", 3)
  expect is_head_on(tab, 2)
  tab.click("Undo")
  expect robot(tab) == (4, 7) and is_head_on(tab, 1) and undos_left(tab) == 12
}

test "each cell of a wind is shown and told as a tap's would be" {
  (held, tapped) = (open_track("Found Sound"), open_track("Found Sound"))
  held.key_down("e")
  for _ in 0..13 {
    tapped.press("e")
    expect game_shown(held) == game_shown(tapped) and news(held) == news(tapped)
    repeat_key(held, "e", 1)
  }
}

test "two holds of one key are two winds, and holding Z or Y goes a wind at a time" {
  tab = open_track("Found Sound")
  for cells in [2, 3, 4] { hold_key(tab, "e", cells) }
  hold_key(tab, "z", 2)
  expect is_head_on(tab, 3) and undos_left(tab) == 1
  hold_key(tab, "y", 2)
  expect is_head_on(tab, 2) and tab.is_disabled("Redo")
}

// The hold goes on for two cells after each of these.
test "whatever else happens during a hold begins a new wind, unless it changes nothing" {
  set_time_limit(120s)
  (between, undos) =
    each(("right", 3), ("q", 3), ("z", 1), ("z y", 2), ("r", 3), ("y", 1), ("h", 1), ("x", 1))
  tab = open_track("Found Sound")
  tab.key_down("e")
  repeat_key(tab, "e", 1)
  for key in between.words() { tab.press(key) }
  repeat_key(tab, "e", 2)
  expect undos_left(tab) == undos
}

test "a key that's held through a change of track begins a new wind on each" {
  tab = open_track("Punch In")
  key_in(tab, ">")
  pick(tab, "B1")
  tab.key_down("e")
  for code in ["B2", "B1"] {
    pick(tab, code)
    repeat_key(tab, "e", 2)
    expect undos_left(tab) == 2
  }
}

test "a hold that began behind the instructions doesn't join the press before it" {
  tab = open_track("Found Sound")
  key_in(tab, ">")
  tab.click("How to play")
  tab.key_down("e")
  tab.click("Close")
  repeat_key(tab, "e", 2)
  expect is_head_on(tab, 4) and undos_left(tab) == 2
}

import test_tabs { BrowserTab, becomes_true, css, open_tab, wait }
import ./album
import ./helpers {
  final_news, game_shown, hold_key, key_in, news, open_track, pick, random_presses, repeat_key,
  store_track,
}
import ./puzzle { drawn }

with test_tabs

fn hint(tab: BrowserTab) -> Text {
  tab.click("Hint")
  final_news(tab)
}

// Does what a hint says, as a player would who had only its words. If it offers a choice, the way
// out comes first and gold last.
fn obey(tab: BrowserTab, advice: Str, wants_gold: Bool) {
  sentences = advice.replace("There's no way out from here. ", "").split_text(". ").list()
  chosen = sentences[if wants_gold { sentences.size - 1 } else { 0 }]
  (button, count) = match chosen.replace(".", "").words().list() {
    ["Take", steps, _, _, direction] => ("Step {direction}", steps.to_int())
    ["For", "gold,", "undo", moves, _] => ("Undo", moves.to_int())
    [button_name, times, _] => ("{button_name}", times.to_int())
    else => panic("the hint makes no sense")
  }

  for _ in 0..(count else panic("the hint has no count")) { tab.click(button) }
}

// The nearest way out of this dead end leaves a wasted step spent.
test "hints alone lead to gold from the start, and out of a dead end" {
  set_time_limit(120s)
  (opening, wants_gold, award) = each(
    ("", false, "Gold record!"),
    ("DDD", false, "Silver record"),
    ("DDD", true, "Gold record!"),
  )
  tab = open_track("Be Kind, Rewind")
  key_in(tab, opening)
  for _ in 0..20 {
    if news(tab) == "The robot is out." { break }
    obey(tab, hint(tab), wants_gold)
  }

  expect tab.texts(css(".award h3")) == [award]
}

test "a hint counts down as it's followed" {
  tab = open_tab("/")
  expect hint(tab) == "Take 2 fresh steps right."
  key_in(tab, "R")
  expect news(tab) == "Take 1 fresh step right."
  key_in(tab, "RU")
  expect hint(tab) == "Play 8 cells."
  key_in(tab, ">>>>>>>")
  expect news(tab) == "Play 1 cell."
  key_in(tab, ">")
  tab.press("h")
  expect news(tab) == "The robot is out."
}

test "a hint that was left behind doesn't come back" {
  tab = open_track("Punch In")
  expect hint(tab) == "Rewind 13 cells."
  key_in(tab, ">")
  tab.click("Undo")
  expect news(tab) == ""
}

test "at a dead end, the hint says how far to undo" {
  tab = open_tab("/")
  key_in(tab, "RRD<")
  expect hint(tab) == "There's no way out from here. Undo 2 moves."
  tab.click("Undo")
  expect news(tab) == "There's no way out from here. Undo 1 move."
}

fn after_undo(tab: BrowserTab) -> Text {
  tab.click("Undo")
  news(tab)
}

test "a hint that leads to silver says so, and counts the undos for gold both ways" {
  tab = open_track("Found Sound")
  key_in(tab, "D")
  before = game_shown(tab)
  expect hint(tab) == "Play 12 cells. That leads to silver. For gold, undo 1 move."
  expect game_shown(tab) == before
  key_in(tab, ">>")
  expect news(tab) == "Play 10 cells. That leads to silver. For gold, undo 3 moves."
  expect after_undo(tab) == "For gold, undo 2 moves."
  expect after_undo(tab) == "For gold, undo 1 move."
  expect after_undo(tab) == ""
  expect hint(tab) == "Play 13 cells."
}

test "a hint speaks of silver even if no fresh step has been spent" {
  tab = open_track("Found Sound")
  key_in(tab, "<<>>>")
  expect hint(tab) == "Take 1 fresh step down. That leads to silver. For gold, undo 1 move."
}

test "at a dead end, the hint adds the undos for gold if there are more of them" {
  tab = open_track("Be Kind, Rewind")
  key_in(tab, "DDD")
  expect hint(tab) == "There's no way out from here. Undo 1 move. For gold, undo 2 moves."
  expect after_undo(tab) == "For gold, undo 1 move."
  expect hint(tab) == "Rewind 1 cell. That leads to silver. For gold, undo 1 move."
}

test "a hint doesn't speak of gold if following it keeps gold within reach" {
  (title, moves, words) = each(
    ("Found Sound", "U", "There's no way out from here. Undo 1 move."),
    ("Punch In", ">>>D", "Rewind 13 cells."),
  )
  tab = open_track(title)
  key_in(tab, moves)
  expect hint(tab) == words
}

test "an undo along a stretch toward gold counts back up" {
  tab = open_track("Found Sound")
  expect hint(tab) == "Play 13 cells."
  key_in(tab, ">>")
  expect after_undo(tab) == "Play 12 cells."
}

test "a silver stretch can be taken up again after an undo, but not once it has been left" {
  tab = open_track("Found Sound")
  key_in(tab, "D")
  _ = hint(tab)
  key_in(tab, ">")
  expect after_undo(tab) == "For gold, undo 1 move."
  key_in(tab, ">")
  expect news(tab) == "Play 11 cells. That leads to silver. For gold, undo 2 moves."
  key_in(tab, "<")
  expect news(tab).starts_with("Rewound") and after_undo(tab) == ""
}

test "a move cancels a hint that's still being worked out" {
  tab = open_track("Hidden Track")
  tab.press("h")
  expect news(tab) == "Listening to the tape…"
  key_in(tab, "R")
  wait(1s)
  expect news(tab) == "Recorded right."
}

test "the count of undos is right when winding to and fro has repeated a position" {
  tab = open_track("Press Play")
  key_in(tab, "RRL<>")
  expect hint(tab) == "There's no way out from here. Undo 3 moves."
  tab.click("Undo")
  tab.click("Undo")
  expect news(tab) == "There's no way out from here. Undo 1 move."
}

test "a key that has nothing to undo, redo or restart doesn't cancel a hint" {
  set_time_limit(120s)
  tab = open_track("Hidden Track")
  tab.press("h")
  tab.press(each("z", "y", "r"))
  expect becomes_true(10s, () => news(tab) == "Take 1 fresh step right.")
}

test "a hint that's asked for just after a move has canceled one still comes" {
  set_time_limit(120s)
  tab = open_track("Hidden Track")
  tab.press("h")
  key_in(tab, "R")
  tab.press("h")
  expect becomes_true(10s, () => news(tab) == "Rewind 15 cells.")
}

test "however hastily hints are asked for, the last is answered as if it were the only one" {
  set_time_limit(120s)
  presses = random_presses(each(0..3), 15)
  calm = open_track("Heavy Metal")
  hasty = open_track("Heavy Metal")
  for burst in presses.chunks(3) {
    for control in burst {
      hasty.press("h")
      for tab in [hasty, calm] { tab.press(control.key) }
    }

    hasty.press("h")
    expect hint(calm) == final_news(hasty)
  }
}

// A step left jams a crate on the exit, and it would take far too long to find that out.
test "on side C, a hint gives up at the limit, and works again after an undo" {
  set_time_limit(120s)
  tab = open_track("Press Play")
  room = "E$@....... .......... .......... ..$$$..... " + ".......... ".repeat(3)
  store_track(tab, drawn(room, "DLLU..", 5), "Jam", 1)
  pick(tab, "C1")
  key_in(tab, "L")
  expect hint(tab) == "That's too much to work out. Undo or restart."
  expect after_undo(tab) == "" and hint(tab) == "Play 4 cells."
}

test "a hint isn't carried over to a copy of its track" {
  tab = open_track("Found Sound")
  store_track(tab, album.tracks[album.side_b_start].puzzle(), "Copy", 1)
  expect hint(tab) == "Play 13 cells."
  pick(tab, "C1")
  expect news(tab) == "" and hint(tab) == "Play 13 cells."
}

test "a hint doesn't come back after a look at another track, even a copy of its own" {
  tab = open_track("Found Sound")
  store_track(tab, album.tracks[album.side_b_start].puzzle(), "Copy", 1)
  expect hint(tab) == "Play 13 cells."
  for code in [each("A1", "C1"), "B1"] { pick(tab, code) }
  expect news(tab) == ""
}

test "a hint counts a wind as one move to undo, whether it came before the hint or after" {
  tab = open_track("Found Sound")
  key_in(tab, "D")
  hold_key(tab, "e", 3)
  expect hint(tab) == "Play 9 cells. That leads to silver. For gold, undo 2 moves."
  hold_key(tab, "e", 4)
  expect news(tab) == "Play 5 cells. That leads to silver. For gold, undo 3 moves."
  expect after_undo(tab) == "For gold, undo 2 moves."
  expect after_undo(tab) == "For gold, undo 1 move."
  expect after_undo(tab) == "" and hint(tab) == "Play 13 cells."
}

test "a wind that goes on past a hint is still one move to undo" {
  tab = open_track("Found Sound")
  key_in(tab, "D")
  tab.key_down("e")
  expect hint(tab) == "Play 11 cells. That leads to silver. For gold, undo 2 moves."
  repeat_key(tab, "e", 2)
  expect news(tab) == "Play 9 cells. That leads to silver. For gold, undo 2 moves."
  expect after_undo(tab) == "For gold, undo 1 move."
}

import random
import test_tabs { BrowserTab, becomes_true, css, open_tab, role, wait }

// Presses a key for each move: U, R, D and L are fresh steps, > plays and < rewinds.
pub fn key_in(tab: BrowserTab, moves: Str) {
  for letter in moves.bytes {
    tab.press(match letter {
      'U' => "up"
      'R' => "right"
      'D' => "down"
      'L' => "left"
      '>' => "e"
      '<' => "q"
      else => panic("unknown move")
    })
  }
}

// Whether a piece is drawn on this square, counting from zero.
pub fn is_drawn_at(tab: BrowserTab, selector: Str, x: Int, y: Int) -> Bool {
  style = tab.attribute(css(selector), "style") else return false
  style.contains("translate: {x * 64}px {y * 64}px")
}

pub fn square_shows(tab: BrowserTab, x: Int, y: Int, selector: Str) -> Bool {
  tab.count(css("[data-spot='{x},{y}'] {selector}")) == 1
}

// The row and column of the first square that has this on it, counting from 1.
pub fn place(tab: BrowserTab, thing: Str) -> (Int, Int)? {
  squares = tab.texts(role(:cell))
  width = squares.size / tab.count(css("tr"))
  at = try squares.find_where(square => square.starts_with(thing))
  (at / width + 1, at % width + 1)
}

pub fn robot(tab: BrowserTab) -> (Int, Int)? { place(tab, "robot") }

pub fn news(tab: BrowserTab) -> Text { tab.texts(css(".news")).join("") }

// A check or a hint takes a while, and says so with an ellipsis.
pub fn final_news(tab: BrowserTab) -> Text {
  expect becomes_true(30s, () => not news(tab).ends_with("…"))
  news(tab)
}

// Sound needs a real browser, so a muted test runs much faster.
pub fn open_track(title: Str) -> BrowserTab {
  tab = open_tab("/")
  if tab.count("Mute") == 1 { tab.click("Mute") }
  tab.click("Tracks")
  tab.click(css(".name", text: title))
  tab
}

// Opens a track by its place on the cassette, such as "C1".
pub fn pick(tab: BrowserTab, code: Str) {
  tab.click("Tracks")
  tab.click(css(".entry b", text: code))
}

pub table Control | key: Str | button: Str {
  up              | "up"     | "Step up"
  down            | "down"   | "Step down"
  left            | "left"   | "Step left"
  right           | "right"  | "Step right"
  play            | "e"      | "Play"
  rewind          | "q"      | "Rewind"
  undo            | "z"      | "Undo"
  redo            | "y"      | "Redo"
  restart         | "r"      | "Restart"
}

// Opening a tab is slow, so tests make a few long runs of these and not many short ones.
pub fn random_presses(seed: Int, count: Int) -> List<Control> {
  var rng = random.new(u64(seed))
  List.filled_by(count, _ => Control.all[rng.below(Control.all.size)])
}

// What a player can see of the game: the track, the robot, the tape, the battery and the buttons.
pub fn game_shown(tab: BrowserTab) -> List<Text> {
  tab.texts(css("h2, .charge, .deck button:not([disabled])"))
    + [tab.name_of(css(".room")), tab.name_of(css(".cassette"))]
}

// Counts the moves that can be undone, and leaves the game as it was.
pub fn undos_left(tab: BrowserTab) -> Int {
  var undos = 0
  while tab.is_enabled("Undo") {
    tab.click("Undo")
    undos += 1
  }

  for _ in 0..undos { tab.click("Redo") }
  undos
}

// Keeps a key down for this many more repeats, slowly enough for each to count.
pub fn repeat_key(tab: BrowserTab, key: Str, times: Int) {
  for _ in 0..times {
    wait(200ms)
    tab.key_repeat(key)
  }
}

pub fn hold_key(tab: BrowserTab, key: Str, times: Int) {
  tab.key_down(key)
  repeat_key(tab, key, times - 1)
  tab.key_up(key)
}

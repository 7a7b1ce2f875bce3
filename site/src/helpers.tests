// All that the page tests share. Rows and columns count from 1, and an x or a y from 0.
import json
import random
import test_tabs { BrowserTab, becomes_true, css, open_tab, role, wait }
import ./link { Shared, Title, fragment_for }
import ./puzzle { Puzzle, drawn }
import ./symbols { Mark }
import ./track { id_for }

// --- Opening a track, and reading Tracks ---

// Sound needs a real browser, so a muted test runs much faster.
pub fn open_track(title: Str, browser: Str = "tab") -> BrowserTab {
  tab = open_tab("/", browser: browser)
  if tab.count("Mute") == 1 { tab.click("Mute") }
  pick_by_title(tab, title)
  tab
}

// Opens a track by its place on the cassette, such as "C1".
pub fn pick(tab: BrowserTab, code: Str) {
  tab.click("Tracks")
  tab.click(css(".entry b", text: code))
}

pub fn pick_by_title(tab: BrowserTab, title: Str) {
  tab.click("Tracks")
  tab.click(css(".name", text: title))
}

// Opens Tracks, reads these parts of it, and closes it again.
pub fn read_tracks(tab: BrowserTab, selector: Str) -> List<Text> {
  tab.click("Tracks")
  shown = tab.texts(css(selector))
  tab.click("Close")
  shown
}

pub fn summary(tab: BrowserTab) -> Text { read_tracks(tab, ".summary").join("") }

// Each of side C's tracks, with its number, title and record.
pub fn side_c_shown(tab: BrowserTab) -> List<Text> {
  parts = read_tracks(tab, ".side-c .entry b, .side-c .name, .side-c .entry small")
  parts.chunks(3).map(row => row.join(" | "))
}

// --- Playing ---

// Presses a key for each move: U, R, D and L are fresh steps, > plays and < rewinds.
pub fn key_in(tab: BrowserTab, moves: Str) {
  for letter in moves.bytes {
    tab.press(match letter {
      'U' => "up"
      'R' => "right"
      'D' => "down"
      'L' => "left"
      '>' => "e"
      '<' => "q"
      else => panic("unknown move")
    })
  }
}

// Keeps a key down for this many more repeats, slowly enough for each to count.
pub fn repeat_key(tab: BrowserTab, key: Str, times: Int) {
  for _ in 0..times {
    wait(200ms)
    tab.key_repeat(key)
  }
}

pub fn hold_key(tab: BrowserTab, key: Str, times: Int) {
  tab.key_down(key)
  repeat_key(tab, key, times - 1)
  tab.key_up(key)
}

// Presses the mouse this far inside a button's top edge, and lets go without moving it.
pub fn press_near_top(tab: BrowserTab, button: Str, pixels: F64, time: Duration) {
  tab.point_at(button, tab.bounding_box(button).width / 2.0, pixels)
  tab.pointer_down()
  wait(time)
  tab.pointer_up()
}

pub table Control | key: Str | button: Str {
  up              | "up"     | "Step up"
  down            | "down"   | "Step down"
  left            | "left"   | "Step left"
  right           | "right"  | "Step right"
  play            | "e"      | "Play"
  rewind          | "q"      | "Rewind"
  undo            | "z"      | "Undo"
  redo            | "y"      | "Redo"
  restart         | "r"      | "Restart"
}

// Opening a tab is slow, so tests make a few long runs of these and not many short ones.
pub fn random_presses(seed: Int, count: Int) -> List<Control> {
  var rng = random.new(u64(seed))
  List.filled_by(count, _ => Control.all[rng.below(Control.all.size)])
}

// --- What the game shows ---

// Whether a piece is drawn on this square.
pub fn is_drawn_at(tab: BrowserTab, selector: Str, x: Int, y: Int) -> Bool {
  style = tab.attribute(css(selector), "style") else return false
  style.contains("translate: {x * 64}px {y * 64}px")
}

pub fn square_shows(tab: BrowserTab, x: Int, y: Int, selector: Str) -> Bool {
  tab.count(css("[data-spot='{x},{y}'] {selector}")) == 1
}

// The row and column of the first square that has this on it.
pub fn place(tab: BrowserTab, thing: Str) -> (Int, Int)? {
  squares = tab.texts(role(:cell))
  width = squares.size / tab.count(css("tr"))
  at = try squares.find_where(square => square.starts_with(thing))
  (at / width + 1, at % width + 1)
}

pub fn robot(tab: BrowserTab) -> (Int, Int)? { place(tab, "robot") }

// What a player can see of the game: the track, the robot, the tape, the battery and the buttons.
pub fn game_shown(tab: BrowserTab) -> List<Text> {
  tab.texts(css("h2, .charge, .deck button:not([disabled])"))
    + [tab.name_of(css(".room")), tab.name_of(css(".cassette"))]
}

// Counts the moves that can be undone, and leaves the game as it was.
pub fn undos_left(tab: BrowserTab) -> Int {
  var undos = 0
  while tab.is_enabled("Undo") {
    tab.click("Undo")
    undos += 1
  }

  for _ in 0..undos { tab.click("Redo") }
  undos
}

// --- The line under the room, which is the game's news or the studio's answer ---

pub fn news(tab: BrowserTab) -> Text { line(tab, ".news") }
pub fn answer(tab: BrowserTab) -> Text { line(tab, ".answer") }
pub fn final_news(tab: BrowserTab) -> Text { final_line(tab, ".news") }
pub fn final_answer(tab: BrowserTab) -> Text { final_line(tab, ".answer") }

fn line(tab: BrowserTab, selector: Str) -> Text { tab.texts(css(selector)).join("") }

// A check or a hint takes a while, and says so with an ellipsis.
fn final_line(tab: BrowserTab, selector: Str) -> Text {
  expect becomes_true(10s, () => not line(tab, selector).ends_with("…"))
  line(tab, selector)
}

// --- Storage ---

pub const moves_warning = "Your moves aren't being saved."

// A record that can't be saved brings up a notice, which may cover a button.
pub fn dismiss_notice(tab: BrowserTab) {
  if tab.count("Dismiss") == 1 { tab.click("Dismiss") }
}

// Each track's letters, as JSON, without the times of their moves.
pub fn stored_letters(tab: BrowserTab) -> Text? {
  journals = json.parse(try tab.stored(:local, "journals"))
  journals.at("by_title").json()
}

// --- Side C and its links ---

// Two plays earn gold, and two fresh steps to the right earn silver.
pub fn corridor(battery: Int) -> Puzzle { drawn("@.E ... ...", "R", battery) }

// Puts a track on side C as another tab would, with a par of 0 that nothing checks.
pub fn store_track(tab: BrowserTab, puzzle: Puzzle, title: Str, serial: Int) {
  label = json.fill(`{"title":?,"par":0,"serial":?}`, title, serial)
  tab.store(:unsent, id_for(puzzle), label)
}

// These share a title with each other, and with A1. The older one's id sorts later.
pub fn open_with_two_tracks() -> BrowserTab {
  tab = open_tab("/")
  store_track(tab, corridor(3), "Press Play", 1)
  store_track(tab, corridor(2), "Press Play", 2)
  tab.click("Mute")
  tab
}

pub fn delete_track(tab: BrowserTab, code: Str, reply: Str = "Delete") {
  tab.click("Tracks")
  tab.click("Delete {code}")
  tab.click(css("dialog.confirm button", text: reply))
  tab.click("Close")
}

pub fn link_to(puzzle: Puzzle, title: Title) -> Text {
  "/#{fragment_for(Shared { title, puzzle })}"
}

// Gives the news once the link has been dealt with.
pub fn follow(tab: BrowserTab, address: Str) -> Text {
  tab.visit(address)
  final_news(tab)
}

// --- The studio ---

pub fn new_track(tab: BrowserTab, width: Int, height: Int) {
  tab.click("Tracks")
  tab.click("New track")
  if tab.count("Replace") == 1 { tab.click("Replace") }
  tab.type("Width", "{width}")
  tab.type("Height", "{height}")
}

pub fn open_studio(width: Int, height: Int) -> BrowserTab {
  tab = open_tab("/")
  tab.click("Mute")
  new_track(tab, width, height)
  tab
}

pub fn remix(tab: BrowserTab, code: Str) {
  tab.click("Tracks")
  tab.click("Remix {code}")
}

pub fn square(row: Int, column: Int) -> Text { css("#square-{column - 1}-{row - 1}") }

pub fn paint_at(tab: BrowserTab, brush: Str, squares: [(Int, Int)]) {
  tab.click(brush)
  for (row, column) in squares { tab.press_in(square(row, column), "space") }
}

// The room as its buttons name it, in a sketch's symbols, with a space after each row but the last.
pub fn room_shown(tab: BrowserTab) -> Text {
  width = tab.value("Width").to_int() else panic("the width isn't a number")
  var rows = List<Text>()
  for row in 1..=tab.count(css(".squares button")) / width {
    var symbols = ""
    for column in 1..=width {
      name = tab.name_of(square(row, column))
      mark =
        Mark.all.first_where(it => name == "Row {row}, column {column}: {it.label.lower_ascii()}")
      symbols.push(mark?.symbol else panic("a square has the wrong name"))
    }

    rows.push(symbols)
  }

  rows.join(" ")
}

pub fn cell(index: Int) -> Text { css(".tape button:nth-child({index + 1})") }

pub fn cells_shown(tab: BrowserTab) -> List<Text> {
  List.filled_by(
    tab.count(css(".tape button")),
    index => tab.name_of(cell(index)).cut(' ').1?.cut(' ').1 else "",
  )
}

pub fn set_tape(tab: BrowserTab, steps: [Str]) {
  tab.type("Cells", "{steps.size}")
  for index, step in steps {
    while tab.name_of(cell(index)) != "Cell {index + 1}: {step}" { tab.click(cell(index)) }
  }
}

pub fn checked(tab: BrowserTab) -> Text {
  tab.click("Check")
  final_answer(tab)
}

// Gives the studio's answer, which is empty once it has closed.
pub fn save(tab: BrowserTab) -> Text {
  tab.click("Save")
  final_answer(tab)
}

pub fn draft_shown(tab: BrowserTab) -> List<Text> {
  [tab.value("Title"), room_shown(tab), cells_shown(tab).join(" "), tab.value("Battery")]
}

// C1 is half played, and is in the studio.
pub fn remixing_the_first_of_two() -> BrowserTab {
  tab = open_track("Duet")
  for (battery, title) in [(1, "One"), (2, "Two")] {
    _ = follow(tab, link_to(corridor(battery), title))
  }

  pick(tab, "C1")
  key_in(tab, "D")
  remix(tab, "C1")
  tab
}

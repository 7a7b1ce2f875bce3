// The one draft, and all that can be done to it.
import json { Json }
import storage
import extra/undo
import widgets/dialog
import ./check { Solved, find_verdict }
import ./grid { Spot }
import ./link { Title, code_for, most_characters, read_code }
import ./player
import ./puzzle { Bars, Height, Length, Puzzle, Width, bare_floor }
import ./side_c
import ./symbols { Mark }
import ./track { Track, id_for }

// extra/undo would keep only a thousand steps, and a long sitting could use those up.
const most_undos = 1_000_000

// The title is whatever has been typed so far, and may not be one that can be saved.
pub data Draft { title: Text, puzzle: Puzzle }

data StoredDraft { title: Text, code: Text }
StoredDraft is Json

// All the changes in a run are one step to undo. A stroke keeps the puzzle that it began on.
type Run = stroke(Puzzle) | typing

var history = undo.History<Draft>.new(max_steps: most_undos)
var run: Run? = none
pub var brush = Mark.wall
var reply = ""

// The draft is saved at every change, so the masthead warns of a failure, as it does for moves.
live slot =
  storage.slot<StoredDraft?>("draft", none, shows_notice: false, on.outside_change: forget_past())

live door = storage.slot("in_studio", false, area: :session, shows_notice: false)

pub live draft = read_draft(@slot.value)
pub live has_bad_title = @draft is some(shown) and Title.of(shown.title) is none

pub live message = if @reply == "" and @has_bad_title {
  "The title needs 1 to {most_characters} characters."
} else {
  @reply
}

pub live is_open = @door.value and @draft is not none
pub live is_unkept = @slot.has_failed
pub live can_undo = @history.can_undo()
pub live can_redo = @history.can_redo()

fn read_draft(stored: StoredDraft?) -> Draft? {
  StoredDraft { title, code } = try stored
  Draft { title, puzzle: try read_code(code) }
}

fn store(next: Draft) {
  if next.puzzle != @draft?.puzzle { drop_answer() }
  @slot.set(StoredDraft { title: next.title, code: code_for(next.puzzle) })
}

// The draft has been replaced, here or in another tab, so nothing that was known of it holds.
fn forget_past() {
  @history.clear()
  @run = none
  drop_answer()
  if @draft is none { close() }
}

fn drop_answer() {
  check.stop()
  @reply = ""
}

pub fn open() { @door.set(true) }

pub fn close() {
  drop_answer()
  if @door.value { @door.set(false) }
}

pub fn new_draft() -> Draft { Draft { title: "Untitled", puzzle: bare_floor() } }

pub fn remix_of(track: Track) -> Draft { Draft { title: track.title, puzzle: track.puzzle() } }

// Returns false if the player would rather keep the draft that's there.
pub fn begin(fresh: Draft) -> Bool {
  if @draft is some(unsaved) {
    detail = "“{unsaved.title}” hasn't been saved to side C, and there's room for only one draft."
    if not await dialog.confirm(
      "Replace your draft?",
      detail: detail,
      accept: "Replace",
      decline: "Keep it",
      is_destructive: true,
    ) {
      return false
    }
  }

  store(fresh)
  forget_past()
  open()
  true
}

fn change(part_of: Run?, make_change: fn(edit Draft)) {
  before = @draft else return
  var after = copy before
  make_change(edit after)
  if after == before { return }
  if part_of is none or part_of != @run { @history.record(before) }
  @run = part_of
  store(after)
}

pub fn end_run() { @run = none }

// A stroke has already begun by the time that it takes the focus from the title.
pub fn end_typing() {
  if @run == :typing { end_run() }
}

pub fn undo() {
  var earlier = copy @draft else return
  if @history.undo(edit earlier) { store(earlier) }
  end_run()
}

pub fn redo() {
  var later = copy @draft else return
  if @history.redo(edit later) { store(later) }
  end_run()
}

pub fn pick_brush(mark: Mark) { @brush = mark }

// Carries on a stroke, which lasts until `end_run`. It may stray outside the room.
pub fn paint(spot: Spot) {
  now = @draft?.puzzle else return
  if not now.has_square(spot) { return }
  start = if @run is some(:stroke(first)) { first } else { now }

  // The robot is carried over the room, and leaves no trail of floor.
  var painted = if @brush == :robot { start } else { now }
  if painted.paint(spot, @brush) {
    change(:stroke(start), it => it.puzzle = painted)
  } else {
    @reply = "A room can have no more than four crates."
  }
}

pub fn resize(width: Width, height: Height) { change(none, it => it.puzzle.resize(width, height)) }
pub fn set_title(title: Str) { change(:typing, it => it.title = title) }
pub fn set_length(length: Length) { change(none, it => it.puzzle.set_length(length)) }
pub fn turn_cell(index: Int) { change(none, it => it.puzzle.turn_cell(index)) }
pub fn set_battery(bars: Bars) { change(none, it => it.puzzle.set_battery(bars)) }

// Any change to the puzzle stops this, so its answer is always about the one that's on show.
pub action check(saves: Bool = false) {
  restart if running

  puzzle = @draft?.puzzle else return
  @reply = "Checking…"
  verdict = await find_verdict(puzzle)
  if saves and verdict is :solved(solved) { save(solved) } else { @reply = verdict.words() }
}

// The title may have been typed during the check, so it's read only now.
fn save(solved: Solved) {
  @reply = ""
  title = Title.of(@draft?.title else return) else return
  if not side_c.keep(solved, title) {
    @reply = side_c.cannot_keep
    return
  }

  player.open_track(id_for(solved.puzzle))
  @slot.set(none)
  forget_past()
}

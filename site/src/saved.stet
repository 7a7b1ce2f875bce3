// What the browser keeps between visits.
import json { Json }
import page { StorageArea }
import storage
import ./scores { Scores, best_of }

// The latest visit to each track, as visit.stet writes it down. The keys are ids, which are titles
// on sides A and B.
data Journals { by_title: Map<Text, Text> = Map() }
Journals is Json
const journals_key = "journals"

// A track with no letters isn't listed.
fn Journals.put(edit self, id: Str, letters: Str) {
  claim (@by_title.get(id) else "") == letters
  claim every other: Text {
    other == id or @by_title.get(other) == (old @by_title).get(other)
  }

  if letters.is_empty() { _ = @by_title.swap_remove(id) } else { @by_title[id] = letters }
}

// Scores are kept twice. Only :unsent outlasts a crash, and older builds know only the first slot.
const scores_key = "scores"
const safe_scores_key = "safe_scores"
live score_slot = storage.slot(scores_key, Scores {})
live safe_score_slot = storage.slot(safe_scores_key, Scores {}, area: :unsent)
live mute_switch = storage.slot("muted", false)

// These two are saved during play, when a notice would cover the game. The masthead warns instead.
live bookmark = storage.slot<Text>("track", "", shows_notice: false)
live journals = storage.slot(journals_key, Journals {}, shows_notice: false)
var unsaved = Map<Text, Text>()

var unsaved_scores = Scores {}
var stored_scores = read_scores()
live other_tabs = storage.watch("", on.outside_change: @stored_scores = read_scores())

pub live results = best_of(@stored_scores, @unsaved_scores)
pub live is_muted = @mute_switch.value
pub live has_unsaved_play = not (@unsaved.is_empty() and @unsaved_scores.best.is_empty())

// Once a save has failed, a slot holds what it couldn't save, hears nothing of other tabs, and may
// fail at every `change`. So scores are read from storage itself, and saved by `set`.
fn stored<T: Json + Owned>(area: StorageArea, key: Str) -> T? {
  json.try_decode<T>(try Storage.get(area, key))
}

fn first_copy() -> Scores { stored<Scores>(:local, scores_key) else Scores {} }
fn safe_copy() -> Scores { stored<Scores>(:unsent, safe_scores_key) else Scores {} }
fn read_scores() -> Scores { best_of(first_copy(), safe_copy()) }

fn change_scores(make_change: fn(edit Scores)) {
  var first = first_copy(), safe = safe_copy()
  make_change(edit first)
  make_change(edit safe)
  @score_slot.set(first)
  @safe_score_slot.set(safe)
  @stored_scores = read_scores()
}

pub fn toggle_mute() { @mute_switch.set(not @is_muted) }

pub fn journal(id: Str) -> Text { @journals.value.by_title.get(id) else "" }

// Saves a move, with its score if it got the robot out, and all that couldn't be saved before it.
pub fn add_move(id: Str, letters: Str, score: Int?) {
  if score is some(spent) { @unsaved_scores.add(id, spent) }
  save_scores()
  store_journal(id, letters)

  // A reload has to come back to this track, even if it was opened while storage was full.
  if @bookmark.has_failed { @bookmark.set(id) }
}

fn save_scores() {
  waiting = @unsaved_scores
  if waiting.best.is_empty() { return }
  change_scores(it => it = best_of(it, waiting))
  if not @score_slot.has_failed and not @safe_score_slot.has_failed { @unsaved_scores = Scores {} }
}

// Removes a track's record and its half-played room.
pub fn forget(id: Str) {
  if read_scores().best.has(id) { change_scores(it => it.remove(id)) }
  if journal(id) != "" { store_journal(id, "") }
  drop_unsaved(id)
}

pub fn drop_unsaved(id: Str) {
  @unsaved_scores.remove(id)
  _ = @unsaved.swap_remove(id)
}

fn store_journal(id: Str, letters: Str) {
  @unsaved[id] = letters
  if @journals.has_failed { save_again() } else { @journals.change(it => it.put(id, letters)) }

  if not @journals.has_failed { @unsaved.clear() }
}

// After a failure, `change` goes on failing if storage has since been cleared, or another tab has
// saved. So this puts the unsaved journals on top of whatever is there now.
fn save_again() {
  var newest = stored<Journals>(:local, journals_key) else Journals {}
  for id, letters in @unsaved { newest.put(id, letters) }
  @journals.set(newest)
}

pub fn set_last_track(id: Str) { @bookmark.set(id) }
pub fn last_track() -> Text { @bookmark.value }

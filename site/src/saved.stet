// What the browser keeps between visits.
import json { Json }
import storage
import ./scores { Scores, best_of }

// The latest visit to each track, as visit.stet writes it down. The keys are ids, which are titles
// on sides A and B.
data Journals { by_title: Map<Text, Text> = Map() }
Journals is Json
const journals_key = "journals"

// A track with no letters isn't listed.
fn Journals.put(edit self, id: Str, letters: Str) {
  claim (@by_title.get(id) else "") == letters
  claim every other: Text {
    other == id or @by_title.get(other) == (old @by_title).get(other)
  }

  if letters.is_empty() { _ = @by_title.swap_remove(id) } else { @by_title[id] = letters }
}

// Scores are kept twice. Only :unsent outlasts a crash, and older builds know only the first slot.
live score_slot = storage.slot("scores", Scores {})
live safe_score_slot = storage.slot("safe_scores", Scores {}, area: :unsent)
live mute_switch = storage.slot("muted", false)

// These two are saved during play, when a notice would cover the game. The masthead warns instead.
live bookmark = storage.slot<Text>("track", "", shows_notice: false)
live journals = storage.slot(journals_key, Journals {}, shows_notice: false)
var unsaved = Map<Text, Text>()

pub live results = best_of(@score_slot.value, @safe_score_slot.value)
pub live is_muted = @mute_switch.value
pub live has_unsaved_moves = @journals.has_failed

pub fn toggle_mute() { @mute_switch.set(not @is_muted) }

pub fn add_score(id: Str, spent: Int) {
  @score_slot.change(it => it.add(id, spent))
  @safe_score_slot.change(it => it.add(id, spent))
}

pub fn journal(id: Str) -> Text { @journals.value.by_title.get(id) else "" }

pub fn set_journal(id: Str, letters: Str) {
  store_journal(id, letters)

  // A reload has to come back to this track, even if it was opened while storage was full.
  if @bookmark.has_failed { @bookmark.set(id) }
}

// Removes a track's record and its half-played room.
pub fn forget(id: Str) {
  if @score_slot.value.best.has(id) { @score_slot.change(it => it.remove(id)) }
  if @safe_score_slot.value.best.has(id) { @safe_score_slot.change(it => it.remove(id)) }
  if journal(id) != "" { store_journal(id, "") }
}

fn store_journal(id: Str, letters: Str) {
  @unsaved[id] = letters
  if @journals.has_failed { save_again() } else { @journals.change(it => it.put(id, letters)) }

  if not @journals.has_failed { @unsaved.clear() }
}

// After a failure, `change` goes on failing if storage has since been cleared, or another tab has
// saved. So this puts the unsaved journals on top of whatever is there now.
fn save_again() {
  stored = Storage.get(:local, journals_key) else ""
  var newest = json.try_decode<Journals>(stored) else Journals {}
  for id, letters in @unsaved { newest.put(id, letters) }
  @journals.set(newest)
}

pub fn set_last_track(id: Str) { @bookmark.set(id) }
pub fn last_track() -> Text { @bookmark.value }

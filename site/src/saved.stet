// What the browser keeps between visits.
import json { Json }
import storage
import ./saved_records
import ./stored

// A visit to a track, as visit.stet writes it down, and when its last move was made.
data Journal { letters: Text, moved_at: Moment }

// The latest visit to each track. The keys are ids, which are titles on sides A and B. One that an
// older build saved has no time.
data Journals { by_title: Map<Text, Text> = Map(), moved_at: Map<Text, Moment> = Map() }
Journals is Json

spec fn are_alike_for(id: Text, a: Journals, b: Journals) -> Bool {
  a.by_title.get(id) == b.by_title.get(id) and a.moved_at.get(id) == b.moved_at.get(id)
}

// Each track keeps whichever was moved on last, and in a tie the one that's here already.
fn Journals.add_newer(edit self, offered: Map<Text, Journal>) {
  claim every id, journal in offered {
    if (old @moved_at).get(id) is some(before) and before >= journal.moved_at {
      are_alike_for(id, self, old self)
    } else {
      @by_title.get(id) == journal.letters and @moved_at.get(id) == journal.moved_at
    }
  }

  // No other track gains a room, or has its room changed.
  claim every other: Text { offered.has(other) or are_alike_for(other, self, old self) }

  for id, journal in offered {
    if @moved_at.get(id) is some(before) and before >= journal.moved_at { continue }
    @by_title[id] = journal.letters
    @moved_at[id] = journal.moved_at
  }
}

fn Journals.remove(edit self, id: Str) {
  claim not @by_title.has(id) and not @moved_at.has(id)
  claim every other: Text { other == id or are_alike_for(other, self, old self) }

  _ = @by_title.swap_remove(id)
  _ = @moved_at.swap_remove(id)
}

// A new move comes after the one that's saved, even if the clock has been put back since.
fn Journals.time_of_move(self, id: Str, now: Moment) -> Moment {
  max(now, (@moved_at.get(id) else return now) + 1ms)
}

live mute_switch = storage.slot("muted", false)

// These two are saved during play, when a notice would cover the game. The masthead warns instead.
const journals_key = "journals"
live bookmark = storage.slot<Text>("track", "", shows_notice: false)
live journal_slot = storage.slot(journals_key, Journals {}, shows_notice: false)

// This tab's play waits here until storage has taken it.
var unsaved_journals = Map<Text, Journal>()

pub live is_muted = @mute_switch.value
pub live has_unsaved_play = not @unsaved_journals.is_empty() or saved_records.has_unsaved

fn read_journals() -> Journals { stored.read<Journals>(:local, journals_key) else Journals {} }

pub fn toggle_mute() { @mute_switch.set(not @is_muted) }

pub fn journal(id: Str) -> Text {
  var journals = read_journals()
  journals.add_newer(@unsaved_journals)
  journals.by_title.get(id) else ""
}

// Saves a move, with its record if it got the robot out, and all that couldn't be saved before it.
pub fn add_move(id: Str, letters: Str, escaped_in: Int?) {
  saved_records.save(id, escaped_in)
  save_journal(id, letters)

  // A reload has to come back to this track, even if it was opened while storage was full.
  if @bookmark.has_failed { @bookmark.set(id) }
}

fn save_journal(id: Str, letters: Str) {
  var journals = read_journals()
  @unsaved_journals[id] = Journal { letters, moved_at: journals.time_of_move(id, Clock.now()) }
  journals.add_newer(@unsaved_journals)
  @journal_slot.set(journals)
  if not @journal_slot.has_failed { @unsaved_journals.clear() }
}

// Removes a track's record and its half-played room. It adds nothing, so it needs no room.
pub fn forget(id: Str) {
  drop_unsaved(id)
  saved_records.drop_saved(id)

  var journals = read_journals()
  if journals.by_title.has(id) {
    journals.remove(id)
    @journal_slot.set(journals)
  }
}

pub fn drop_unsaved(id: Str) {
  saved_records.drop_unsaved(id)
  _ = @unsaved_journals.swap_remove(id)
}

pub fn set_last_track(id: Str) { @bookmark.set(id) }
pub fn last_track() -> Text { @bookmark.value }

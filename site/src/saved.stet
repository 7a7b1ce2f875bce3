// What the browser keeps of a track's play is its record and its half-played room. They're saved,
// warned of and forgotten together.
import ./saved_journals
import ./saved_records

pub live has_unsaved_play = saved_journals.has_unsaved or saved_records.has_unsaved

// Saves a move, with its record if it got the robot out, and all that couldn't be saved before it.
pub fn add_move(id: Str, letters: Str, escaped_in: Int?) {
  saved_records.save(id, escaped_in)
  saved_journals.save(id, letters)
}

// Removes a track's record and its half-played room. It adds nothing, so it needs no room.
pub fn forget(id: Str) {
  drop_unsaved(id)
  saved_records.drop_saved(id)
  saved_journals.drop_saved(id)
}

pub fn drop_unsaved(id: Str) {
  saved_records.drop_unsaved(id)
  saved_journals.drop_unsaved(id)
}

// The tracks that the player has made or been sent. Each is stored under its own id, so that saving
// one can't lose another, and in the area that outlasts a crash.
import json { Json }
import storage
import ./check { Solved }
import ./link { Title, read_code }
import ./saved
import ./stored
import ./track { Track, id_for, side_c_prefix, track_for }

pub const cannot_keep = "This browser can't keep the track. Its storage may be full."

// The puzzle itself is in the id. An older track has a lower serial number.
data Label { title: Title, par: Size, serial: Int, added_at: Moment = Moment.epoch() }
Label is Json { is_saved = true }

var labels = read_labels()
live other_tabs = storage.watch(side_c_prefix, on.outside_change: catch_up())

pub live tracks = @labels
  .map((id, label) => (label.serial, track_with(id, label)))
  .sorted_by(((serial, _)) => serial)
  .filter_map(((_, track)) => track)

// A label that has been damaged is passed over, and left as it is.
fn read_labels() -> Map<Text, Label> {
  var found = Map<Text, Label>()
  for id in Storage.keys(:unsent) {
    if id.starts_with(side_c_prefix) { found[id] = stored.read<Label>(:unsent, id) else continue }
  }

  found
}

// This is none if the id has been damaged, or the label doesn't fit it.
fn track_with(id: Str, label: Label) -> Track? {
  puzzle = try read_code(try id.strip_prefix(side_c_prefix))
  if label.par > puzzle.battery or not puzzle.squares.has(:robot) { return none }
  track_for(puzzle, label.title, label.par)
}

// What this tab couldn't save of a track goes when another tab deletes it, even if it has been
// added again by the time that this one hears.
fn catch_up() {
  before = replace(edit @labels, read_labels())
  for id, label in before {
    if @labels.get(id)?.added_at != label.added_at { saved.drop_unsaved(id) }
  }
}

pub fn has(id: Str) -> Bool { @tracks.any(track => track.id() == id) }

// Adds a track, or renames it. If the browser can't keep it, this returns false and changes
// nothing.
pub fn keep(solved: Solved, title: Title) -> Bool {
  id = id_for(solved.puzzle)

  // Another tab may have added a track that this one hasn't yet heard of.
  in_storage = read_labels()
  newest = in_storage.map((_, other) => other.serial).max() else 0
  old_label = in_storage.get(id)
  serial = old_label?.serial else (newest + 1)
  label = Label { title, par: solved.par, serial, added_at: old_label?.added_at else Clock.now() }
  if not Storage.set(:unsent, id, json.encode(label)) { return false }

  // If it was once deleted, a crash or another tab may have put back what went with it.
  if old_label is none { saved.forget(id) }
  catch_up()
  true
}

pub fn delete(id: Str) {
  if Storage.set(:unsent, id, none) { saved.forget(id) }
  catch_up()
}

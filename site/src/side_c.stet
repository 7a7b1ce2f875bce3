// The tracks that the player has made or been sent. Each is stored under its own id, so that saving
// one can't lose another, and in the area that outlasts a crash.
import json { Json }
import storage
import ./check { Check, Solved, Verdict }
import ./link { Title, read_code }
import ./puzzle { Puzzle }
import ./saved
import ./solver { leads_per_slice }
import ./track { Track, id_for, side_c_prefix, track_for }

pub const cannot_keep = "This browser can't keep the track. Its storage may be full."

// The puzzle itself is in the id. An older track has a lower serial number.
data Label { title: Title, par: Size, serial: Int, added_at: Moment = Moment.epoch() }
Label is Json { is_saved = true }

pub var tracks = stored_tracks()
var times_added = stored_times()
live other_tabs = storage.watch(side_c_prefix, on.outside_change: catch_up())

// What this tab couldn't save of a track goes when another tab deletes it, even if it has been
// added again by the time that this one hears.
fn catch_up() {
  before = replace(edit @times_added, stored_times())
  for id, added_at in before {
    if @times_added.get(id) != added_at { saved.drop_unsaved(id) }
  }

  @tracks = stored_tracks()
}

fn stored_ids() -> List<Text> {
  Storage.keys(:unsent).filter(id => id.starts_with(side_c_prefix))
}

fn stored_label(id: Str) -> Label? { json.try_decode<Label>(try Storage.get(:unsent, id)) }

fn stored_times() -> Map<Text, Moment> {
  var times = Map<Text, Moment>()
  for id in stored_ids() { times[id] = stored_label(id)?.added_at else continue }
  times
}

fn stored_tracks() -> List<Track> {
  stored_ids()
    .filter_map(stored_track)
    .sorted_by(((serial, _)) => serial)
    .map(((_, track)) => track)
}

// One that has been damaged is passed over, and left as it is.
fn stored_track(id: Str) -> (Int, Track)? {
  label = try stored_label(id)
  puzzle = try read_code(try id.strip_prefix(side_c_prefix))
  if label.par > puzzle.battery or not puzzle.squares.has(:robot) { return none }
  (label.serial, track_for(puzzle, label.title, label.par))
}

pub fn has(id: Str) -> Bool { @tracks.any(track => track.id() == id) }

// The page draws between slices.
pub fn check(puzzle: Puzzle) -> Verdict {
  var under_way = Check(puzzle)
  loop {
    if under_way.advance(leads_per_slice) is some(verdict) { return verdict }
    await sleep(1ms)
  }
}

// Adds a track, or renames it. If the browser can't keep it, this returns false and changes
// nothing.
pub fn keep(solved: Solved, title: Title) -> Bool {
  id = id_for(solved.puzzle)
  newest = stored_ids().filter_map(other => stored_label(other)?.serial).max() else 0
  old_label = stored_label(id)
  serial = old_label?.serial else (newest + 1)
  label = Label { title, par: solved.par, serial, added_at: old_label?.added_at else Clock.now() }
  if not Storage.set(:unsent, id, json.encode(label)) { return false }

  // If it was once deleted, a crash or another tab may have put back what went with it.
  if old_label is none { saved.forget(id) }
  catch_up()
  true
}

pub fn delete(id: Str) {
  if Storage.set(:unsent, id, none) { saved.forget(id) }
  catch_up()
}

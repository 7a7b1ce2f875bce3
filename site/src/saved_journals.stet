// Keeps the half-played rooms in the browser.
import storage
import ./journals { Journals }
import ./stored

// This is saved at every move, when a notice would cover the game. The masthead warns instead.
const slot_key = "journals"
live slot = storage.slot(slot_key, Journals(), shows_notice: false)

// This tab's moves wait here until storage has taken them.
var unsaved = Journals()

pub live has_unsaved = not @unsaved.is_empty()

fn read_saved() -> Journals { stored.read<Journals>(:local, slot_key) else Journals() }

pub fn letters_for(id: Str) -> Text {
  var all = read_saved()
  all.add_newer(@unsaved)
  all.letters_for(id)
}

// Saves a track's journal, and any that couldn't be saved before.
pub fn save(id: Str, letters: Str) {
  var all = read_saved()
  @unsaved.put(id, letters, all.time_of_move(id, Clock.now()))
  all.add_newer(@unsaved)
  @slot.set(all)
  if not @slot.has_failed { @unsaved = Journals() }
}

pub fn drop_unsaved(id: Str) { @unsaved.remove(id) }

pub fn drop_saved(id: Str) {
  var all = read_saved()
  if not all.has(id) { return }
  all.remove(id)
  @slot.set(all)
}

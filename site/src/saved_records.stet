// Keeps the records in the browser, in two copies. Only the :unsent one outlasts a crash, and older
// builds know only the :local one.
import storage
import ./records { Records, joined }
import ./stored

const local_key = "scores"
const unsent_key = "safe_scores"
live local_slot = storage.slot(local_key, Records {})
live unsent_slot = storage.slot(unsent_key, Records {}, area: :unsent)

var in_storage = read_both()
live other_tabs = storage.watch("", on.outside_change: @in_storage = read_both())

// This tab's records wait here until both copies have them.
var unsaved = Records {}

pub live all = joined(@in_storage, @unsaved)
pub live has_unsaved = not @unsaved.steps.is_empty()

fn read_local() -> Records { stored.read<Records>(:local, local_key) else Records {} }
fn read_unsent() -> Records { stored.read<Records>(:unsent, unsent_key) else Records {} }
fn read_both() -> Records { joined(read_local(), read_unsent()) }

fn change_both(make_change: fn(edit Records)) {
  var local = read_local(), unsent = read_unsent()
  make_change(edit local)
  make_change(edit unsent)
  @local_slot.set(local)
  @unsent_slot.set(unsent)
  @in_storage = read_both()
}

// Saves the record of a move that got the robot out, and any that couldn't be saved before.
pub fn save(id: Str, escaped_in: Int?) {
  if escaped_in is some(spent) { @unsaved.add(id, spent) }
  waiting = @unsaved
  if waiting.steps.is_empty() { return }
  change_both(it => it = joined(copy it, waiting))
  if not @local_slot.has_failed and not @unsent_slot.has_failed { @unsaved = Records {} }
}

pub fn drop_unsaved(id: Str) { @unsaved.remove(id) }

pub fn drop_saved(id: Str) {
  if read_both().steps.has(id) { change_both(it => it.remove(id)) }
}

import json { Json }
import page { StorageArea }

// Reads what's in storage now, or none if it's missing or damaged.
//
// Once a save has failed, a slot holds what it couldn't save, hears nothing of other tabs, and may
// fail at every `change`. So records and journals are read by this, and a slot only saves them.
pub fn read<T: Json + Owned>(area: StorageArea, key: Str) -> T? {
  json.try_decode<T>(try Storage.get(area, key))
}

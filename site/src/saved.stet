// What the browser keeps between visits.
import storage
import ./album
import ./scores { Scores, best_of }

// Scores are kept twice. Only :unsent outlasts a crash, and older builds know only the first slot.
live score_slot = storage.slot("scores", Scores {})
live safe_score_slot = storage.slot("safe_scores", Scores {}, area: :unsent)
live bookmark = storage.slot<Text>("track", "")
live mute_switch = storage.slot("muted", false)

pub live results = best_of(@score_slot.value, @safe_score_slot.value)
pub live is_muted = @mute_switch.value

pub fn toggle_mute() { @mute_switch.set(not @is_muted) }

pub fn add_score(title: Str, spent: Int) {
  @score_slot.change(it => it.add(title, spent))
  @safe_score_slot.change(it => it.add(title, spent))
}

pub fn set_last_track(index: Int) { @bookmark.set(album.tracks[index].title) }

pub fn last_track() -> Int {
  title = @bookmark.value
  album.tracks.find_where(track => track.title == title) else 0
}

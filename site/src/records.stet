// A track's record is the fewest fresh steps in which it has been escaped.
import json { Json }
import ./track { Track }

pub type Medal = unplayed | silver | gold

// The key is the track's id, so records survive a change of running order.
pub data Records { steps: Map<Text, Int> = Map() }
Records is Json { steps as "best" }

pub fn Records.add(edit self, id: Str, spent: Int) {
  claim @steps.get(id) == min(spent, old @steps.get(id) else spent)

  // No other track gains a record, or has its record changed.
  claim every other: Text { other == id or @steps.get(other) == (old @steps).get(other) }

  edit fewest = @steps.get_or_insert(id, spent)
  if spent < fewest { fewest = spent }
}

pub fn Records.remove(edit self, id: Str) {
  claim not @steps.has(id)
  claim every other: Text { other == id or @steps.get(other) == (old @steps).get(other) }

  _ = @steps.swap_remove(id)
}

pub fn joined(a: Records, b: Records) -> Records {
  // No record is lost or made worse, and none is invented.
  claim every id, spent in a.steps { result.steps.get(id) is some(kept) and kept <= spent }
  claim every id, spent in b.steps { result.steps.get(id) is some(kept) and kept <= spent }
  claim every id, kept in result.steps { a.steps.get(id) == kept or b.steps.get(id) == kept }

  var both = a
  for id, spent in b.steps { both.add(id, spent) }
  both
}

pub fn medal_for(track: Track, spent: Int) -> Medal {
  claim result != :unplayed and (result == :gold) == (spent <= track.par)

  if spent <= track.par { :gold } else { :silver }
}

pub fn Records.medal(self, track: Track) -> Medal {
  claim (result == :unplayed) == not @steps.has(track.id())
  claim (result == :gold) == (@steps.get(track.id()) is some(fewest) and fewest <= track.par)

  medal_for(track, @steps.get(track.id()) else return :unplayed)
}

pub fn Records.summary(self, tracks: [Track]) -> Text {
  escaped = tracks.count(track => @medal(track) != :unplayed)
  gold = tracks.count(track => @medal(track) == :gold)
  "{escaped} of {tracks.size} escaped, {gold} gold"
}

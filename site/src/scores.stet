// The fewest fresh steps in which each track has been escaped.
import json { Json }
import ./track { Track }

pub type Medal = unplayed | silver | gold

// The key is the track's id, so scores survive a change of running order.
pub data Scores { best: Map<Text, Int> = Map() }
Scores is Json

pub fn Scores.add(edit self, id: Str, spent: Int) {
  claim @best.get(id) == min(spent, old @best.get(id) else spent)

  // Playing again never loses a score or makes one worse.
  claim every played, steps in old @best { @best.get(played) is some(kept) and kept <= steps }

  // No other track gains a score, or has its score changed.
  claim every other: Text { other == id or @best.get(other) == (old @best).get(other) }

  edit fewest = @best.get_or_insert(id, spent)
  if spent < fewest { fewest = spent }
}

pub fn Scores.remove(edit self, id: Str) {
  claim not @best.has(id)
  claim every other: Text { other == id or @best.get(other) == (old @best).get(other) }

  _ = @best.swap_remove(id)
}

pub fn best_of(a: Scores, b: Scores) -> Scores {
  // No score is lost or made worse, and none is invented.
  claim every id, steps in a.best { result.best.get(id) is some(kept) and kept <= steps }
  claim every id, steps in b.best { result.best.get(id) is some(kept) and kept <= steps }
  claim every id, kept in result.best { a.best.get(id) == kept or b.best.get(id) == kept }

  var both = a
  for id, steps in b.best { both.add(id, steps) }
  both
}

pub fn medal_for(track: Track, spent: Int) -> Medal {
  claim result != :unplayed and (result == :gold) == (spent <= track.par)

  if spent <= track.par { :gold } else { :silver }
}

pub fn Scores.medal(self, track: Track) -> Medal {
  claim (result == :unplayed) == not @best.has(track.id())
  claim (result == :gold) == (@best.get(track.id()) is some(fewest) and fewest <= track.par)

  medal_for(track, @best.get(track.id()) else return :unplayed)
}

pub fn Scores.summary(self, tracks: [Track]) -> Text {
  escaped = tracks.count(track => @medal(track) != :unplayed)
  gold = tracks.count(track => @medal(track) == :gold)
  "{escaped} of {tracks.size} escaped, {gold} gold"
}

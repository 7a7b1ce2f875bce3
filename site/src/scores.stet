// The fewest fresh steps in which each track has been escaped.
import json { Json }
import ./track { Track }

pub type Medal = unplayed | silver | gold

// The key is the track's title, so scores survive a change of running order.
pub data Scores { best: Map<Text, Int> = Map() }
Scores is Json

pub fn Scores.add(edit self, title: Str, spent: Int) {
  claim @best.get(title) == min(spent, old @best.get(title) else spent)

  // Playing again never loses a score or makes one worse.
  claim every played, steps in old @best { @best.get(played) is some(kept) and kept <= steps }

  // No other track gains a score, or has its score changed.
  claim every other: Text { other == title or @best.get(other) == (old @best).get(other) }

  edit fewest = @best.get_or_insert(title, spent)
  if spent < fewest { fewest = spent }
}

pub fn best_of(a: Scores, b: Scores) -> Scores {
  // No score is lost or made worse, and none is invented.
  claim every title, steps in a.best { result.best.get(title) is some(kept) and kept <= steps }
  claim every title, steps in b.best { result.best.get(title) is some(kept) and kept <= steps }
  claim every title, kept in result.best { a.best.get(title) == kept or b.best.get(title) == kept }

  var both = a
  for title, steps in b.best { both.add(title, steps) }
  both
}

pub fn medal_for(track: Track, spent: Int) -> Medal {
  claim result != :unplayed and (result == :gold) == (spent <= track.par)

  if spent <= track.par { :gold } else { :silver }
}

pub fn Scores.medal(self, track: Track) -> Medal {
  claim (result == :unplayed) == not @best.has(track.title)
  claim (result == :gold) == (@best.get(track.title) is some(fewest) and fewest <= track.par)

  medal_for(track, @best.get(track.title) else return :unplayed)
}

pub fn Scores.summary(self, tracks: [Track]) -> Text {
  escaped = tracks.count(track => @medal(track) != :unplayed)
  gold = tracks.count(track => @medal(track) == :gold)
  "{escaped} of {tracks.size} escaped, {gold} gold"
}

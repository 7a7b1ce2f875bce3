// The fewest fresh steps in which each track has been escaped.
import json { Json }
import ./track { Track }

pub type Medal = unplayed | silver | gold

// The key is the track's title, so scores survive a change of running order.
pub data Scores { best: Map<Text, Int> = Map() }
Scores is Json

pub fn Scores.add(edit self, title: Str, spent: Int) {
  claim @best.get(title) == min(spent, old @best.get(title) else spent)

  // Playing again never loses a score or makes one worse.
  claim every played, steps in old @best { @best.get(played) is some(kept) and kept <= steps }

  edit fewest = @best.get_or_insert(title, spent)
  if spent < fewest { fewest = spent }
}

pub fn medal_for(track: Track, spent: Int) -> Medal {
  if spent <= track.par { :gold } else { :silver }
}

pub fn Scores.medal(self, track: Track) -> Medal {
  medal_for(track, @best.get(track.title) else return :unplayed)
}

pub fn Scores.summary(self, tracks: [Track]) -> Text {
  escaped = tracks.count(track => @medal(track) != :unplayed)
  gold = tracks.count(track => @medal(track) == :gold)
  "{escaped} of {tracks.size} escaped, {gold} gold"
}

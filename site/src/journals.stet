// A journal is a track's half-played room, in the letters that visit.stet writes.
import json { Json }

// Each track's journal, and when its last move was made, by the track's id. One that an older build
// saved has no time. "by_title" is in people's browsers, from when every id was a title.
pub type Journals { letters: Map<Text, Text> = Map(), moved_at: Map<Text, Moment> = Map() }
pub Journals is Json { letters as "by_title" }

pub fn Journals.new() -> Journals { Journals {} }
pub fn Journals.is_empty(self) -> Bool { @letters.is_empty() }
pub fn Journals.has(self, id: Str) -> Bool { @letters.has(id) }
pub fn Journals.letters_for(self, id: Str) -> Text { @letters.get(id) else "" }

spec fn are_alike_for(id: Text, a: Journals, b: Journals) -> Bool {
  a.letters.get(id) == b.letters.get(id) and a.moved_at.get(id) == b.moved_at.get(id)
}

pub fn Journals.put(edit self, id: Str, letters: Str, moved_at: Moment) {
  claim @letters.get(id) == letters and @moved_at.get(id) == moved_at
  claim every other: Text { other == id or are_alike_for(other, self, old self) }

  @letters[id] = letters
  @moved_at[id] = moved_at
}

pub fn Journals.remove(edit self, id: Str) {
  claim not @letters.has(id) and not @moved_at.has(id)
  claim every other: Text { other == id or are_alike_for(other, self, old self) }

  _ = @letters.swap_remove(id)
  _ = @moved_at.swap_remove(id)
}

// Each track keeps whichever was moved on last, and in a tie the one that's here already. A journal
// with no time is older than any that has one.
pub fn Journals.add_newer(edit self, offered: Journals) {
  claim every id, _ in offered.letters {
    if offered.moved_at.get(id) is some(time)
        and not ((old @moved_at).get(id) is some(before) and before >= time) {
      are_alike_for(id, self, offered)
    } else {
      are_alike_for(id, self, old self)
    }
  }

  // No other track gains a room, or has its room changed.
  claim every other: Text {
    offered.letters.has(other) or are_alike_for(other, self, old self)
  }

  for id, letters in offered.letters {
    time = offered.moved_at.get(id) else continue
    if @moved_at.get(id) is some(before) and before >= time { continue }
    @put(id, letters, time)
  }
}

// A new move comes after the one that's saved, even if the clock has been put back since.
pub fn Journals.time_of_move(self, id: Str, now: Moment) -> Moment {
  max(now, (@moved_at.get(id) else return now) + 1ms)
}

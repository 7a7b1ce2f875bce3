// The tracks that come with the game, in the order that they're played. Side C follows them.
import ./puzzle { Puzzle }
import ./side_a
import ./side_b
import ./track { Track, id_for }

pub const tracks: List<Track> = side_a.tracks + side_b.tracks
pub const side_b_start = side_a.tracks.size
pub const side_c_start = tracks.size

// No side C track shares a record or a half-played room with one of these, even a copy of it.
pub proof fn side_c_is_apart(puzzle: Puzzle) {
  claim every track in tracks { track.id() != id_for(puzzle) }
}

// A track's place on the cassette, such as "B2".
pub fn code(index: Int) -> Text {
  if index < side_b_start { return "A{index + 1}" }
  if index < side_c_start { "B{index - side_b_start + 1}" } else { "C{index - side_c_start + 1}" }
}

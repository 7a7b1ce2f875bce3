// All the tracks, in the order that they're played.
import ./side_a
import ./side_b
import ./track { Track }

pub const tracks: List<Track> = side_a.tracks + side_b.tracks
pub const side_b_start = side_a.tracks.size

// A track's place on the cassette, such as "B2".
pub fn code(index: Int) -> Text {
  if index < side_b_start { "A{index + 1}" } else { "B{index - side_b_start + 1}" }
}

// How a puzzle and its title are written down, in a link and in the browser's storage. These are in
// people's messages and browsers, so the layout mustn't change.
import codec
import unicode
import ./puzzle { Puzzle, puzzle_of }

pub const most_characters = 24

// No script or emoji needs 32 code points for a character. Thousands of accents would hang the
// page.
const most_code_points = most_characters * 32

// A field for one line of text can't hold a line break, so only a forged link could have one.
pub type Title = Text
  where it.char_count() <= most_code_points
    and 1 <= unicode.grapheme_count(it) <= most_characters
    and not it.has('\n')
    and not it.has('\r')

pub data Shared { title: Title, puzzle: Puzzle }

// The sizes come first, so a code that's been cut short doesn't add up.
pub fn code_for(puzzle: Puzzle) -> Text {
  claim read_code(result) == puzzle

  sizes = [u8(puzzle.width), u8(puzzle.height), u8(puzzle.cells.size), u8(puzzle.battery)]
  codec.base64_url(concat([sizes, puzzle.tape_letters(), puzzle.room_symbols()]))
}

pub fn read_code(code: Str) -> Puzzle? {
  bytes = try codec.from_base64_exact(code, codec.base64_url_safe)
  [width, height, length, battery, ..] = bytes else return none
  rest = bytes[4..]
  if length > rest.size { return none }
  puzzle_of(width, height, rest[length..], rest[..length], battery)
}

// What follows the # in a link. The title can be any length, so it isn't last, where a cut would
// leave a shorter one.
pub fn fragment_for(shared: Shared) -> Text {
  claim read_fragment(result) == shared

  "{codec.base64_url(shared.title)}.{code_for(shared.puzzle)}"
}

pub fn read_fragment(fragment: Str) -> Shared? {
  (encoded, some(code)) = fragment.cut('.') else return none
  bytes = try codec.from_base64_exact(encoded, codec.base64_url_safe)
  Shared { title: try Title.of(try bytes.utf8()), puzzle: try read_code(code) }
}

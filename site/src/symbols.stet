// The symbols in which a room and a tape are written, in the source, in links and in storage.
// People have those, so no symbol may change its meaning.
import ./grid { Direction }
import ./room { Tile }

// What a square can have on it at the start. The robot and the crates stand on plain floor.
pub table Mark | symbol: Ascii | tile: Tile | label: Str {
  wall         | '#'           | :wall      | "Wall"
  floor        | '.'           | :floor     | "Floor"
  cracked      | '%'           | :cracked   | "Cracked floor"
  hole         | 'O'           | :hole      | "Hole"
  plate        | '_'           | :plate     | "Plate"
  gate         | '='           | :gate      | "Gate"
  exit         | 'E'           | :exit      | "Exit"
  robot        | '@'           | :floor     | "Robot"
  crate        | '$'           | :floor     | "Crate"
}

pub fn mark_for(symbol: u8) -> Mark? { Mark.all.first_where(mark => mark.symbol == symbol) }

claim every mark: Mark { mark_for(mark.symbol) == mark }

pub table letter_for(cell: Direction?) -> u8 {
  none   => '.'
  :up    => 'U'
  :right => 'R'
  :down  => 'D'
  :left  => 'L'
}

// This is none for an unknown letter, and some(none) for a blank cell.
pub fn cell_for(letter: u8) -> Direction?? {
  if letter == letter_for(none) { return some(none) }
  some(some(try Direction.all.first_where(step => letter_for(step) == letter)))
}

claim every cell: Direction? { cell_for(letter_for(cell)) == some(cell) }

import ./grid { Direction }

// Reads a run of steps such as "RRU".
pub fn read_steps(letters: Str) -> List<Direction> {
  letters.bytes.map(letter => (cell_for(letter) else none) else panic("that isn't a step"))
}

fn blank(size: Int) -> Tape { Tape(List<Direction?>.filled(size, none)) }

test "recording goes round the loop, and overwrites one cell at a time" {
  var tape = blank(3)
  for step in [Direction.up, :right, :down, :left] { tape.record(step) }
  expect tape.cells == [:left, :right, :down] and tape.head == 1
}

test "recording after a rewind leaves the later cells alone" {
  var tape = blank(4)
  for step in [Direction.up, :right, :down] { tape.record(step) }
  _ = tape.rewind()
  _ = tape.rewind()
  tape.record(:left)
  expect tape.cells == [:up, :left, :down, none]
}

test "a blank cell passes the head with no step" {
  var tape = blank(3)
  expect tape.rewind() is none and tape.head == 2
  expect tape.play() is none and tape.head == 0
}

test "rewinding gives the opposites in reverse order, and playing repeats them" (
  steps: List<Direction>,
  spare_cells: u8,
) {
  var tape = blank(max(1, steps.size + spare_cells))
  for step in steps { tape.record(step) }
  for step in reverse steps { expect tape.rewind() == step.opposite() }
  for step in steps { expect tape.play() == step }
}

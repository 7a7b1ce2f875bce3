import random { Rng }

// Reads a room whose rows are parted by spaces.
pub fn drawn(room: Str, tape: Str = ".", battery: Int = 1) -> Puzzle {
  read(room, tape, battery) else panic("the puzzle is outside the limits")
}

fn read(room: Str, tape: Str, battery: Int) -> Puzzle? {
  rows = room.words().list()
  puzzle_of(rows[0].size, rows.size, rows.join(""), tape, battery)
}

// Any size, with a few of every kind of mark. It may have no robot, no exit or no way out.
pub fn random_puzzle(edit rng: Rng, most_side: Int = most_width) -> Puzzle {
  var puzzle = bare_floor()
  width = least_side + rng.below(most_side - least_side + 1)
  height = least_side + rng.below(min(most_side, most_height) - least_side + 1)
  puzzle.resize(width, height)
  for brush in List.filled_by(width * height / 2, _ => Mark.all[rng.below(Mark.all.size)])
      + [:exit, :robot] {
    if rng.chance(0.9) {
      _ = puzzle.paint(Spot { x: rng.below(width), y: rng.below(height) }, brush)
    }
  }

  puzzle.set_length(1 + rng.below(most_cells))
  for index in 0..puzzle.cells.size {
    for _ in 0..rng.below(5) { puzzle.turn_cell(index) }
  }

  puzzle.set_battery(1 + rng.below(most_bars))
  puzzle
}

test "each limit is allowed, and anything past it isn't" {
  widest = ".......... ".repeat(7)
  expect read("@$$ $$. ..E", "URDL..", 5) is not none and read(widest, ".", 1) is not none
  for room in [".. .. ..", "... ...", widest + "..........", "........... ".repeat(3)] {
    expect read(room, ".", 1) is none
  }

  for room in ["@@. ... ...", "$$$ $$. ...", "... .x. ...", "... .... ..."] {
    expect read(room, ".", 1) is none
  }

  for (tape, battery) in [("", 1), (".......", 1), ("X", 1), (".", 0), (".", 6)] {
    expect read("... ... ...", tape, battery) is none
  }
}

test "painting replaces what was on a square, and moves the robot" {
  var puzzle = drawn("@#O $.. ...")
  expect puzzle.paint(Spot { x: 1, y: 0 }, :robot) and puzzle.paint(Spot { x: 2, y: 0 }, :crate)
  expect puzzle.paint(Spot { x: 0, y: 1 }, :plate)
  expect puzzle == drawn(".@$ _.. ...")
}

test "a fifth crate is refused, until one has been rubbed out" {
  var puzzle = drawn("$$$ $@. ...")
  expect not puzzle.paint(Spot { x: 1, y: 1 }, :crate) and puzzle.paint(Spot { x: 0, y: 0 }, :crate)
  expect puzzle == drawn("$$$ $@. ...")
  expect puzzle.paint(Spot { x: 0, y: 0 }, :floor) and puzzle.paint(Spot { x: 2, y: 2 }, :crate)
}

test "resizing adds floor at the right and bottom, and drops what was there" {
  var puzzle = drawn("#_=@ O%E$ ##.# $###")
  puzzle.resize(3, 3)
  expect puzzle == drawn("#_= O%E ##.")
  puzzle.resize(4, 5)
  expect puzzle == drawn("#_=. O%E. ##.. .... ....")
}

test "a tape grows by blank cells, and a cell turns through every step" {
  var puzzle = drawn("... ... ...", "RDL")
  puzzle.set_length(1)
  puzzle.set_length(2)
  for letter in ["U", "R", "D", "L", "."] {
    puzzle.turn_cell(1)
    expect puzzle.tape_letters() == "R{letter}".bytes
  }
}

test "a puzzle reads back from its symbols" (seed: u64) {
  var rng = random.new(seed)
  puzzle = random_puzzle(edit rng)
  (room, tape) = (puzzle.room_symbols(), puzzle.tape_letters())
  expect puzzle_of(puzzle.width, puzzle.height, room, tape, puzzle.battery) == puzzle
}

import ./grid { Spot }
import ./sketch { read_room, read_tape }

fn after(room: Str, tape: Str, moves: [Move]) -> Game {
  var game = Game(read_room(room), read_tape(tape), 3)
  for move in moves { _ = game.perform(move) }
  game
}

test "a blocked step uses its cell, so rewinding it moves the robot" {
  game = after(".@#", "...", [:fresh(:right), :rewind])
  expect game.tape.cells == [:right, none, none] and game.spent == 1
  expect game.room.robot == Spot { x: 0, y: 0 }
}

test "a pushed crate stays pushed, and the return trip ends somewhere new" {
  game = after(".@$.#", "...", [:fresh(:right), :fresh(:right), :rewind, :rewind])
  expect game.room.has_crate(Spot { x: 3, y: 0 })
  expect game.room.robot == Spot { x: 0, y: 0 }
}

test "playing repeats the recording from where the robot stands, for nothing" {
  game = after("@..\n...\n...", "..", [:fresh(:right), :fresh(:down), :play, :play])
  expect game.room.robot == Spot { x: 2, y: 2 } and game.spent == 2
}

test "an empty battery stops fresh steps, but not the tape" {
  game = after("@", "..", [:fresh(:up), :fresh(:up), :fresh(:up)])
  expect not game.allows(:fresh(:up)) and game.allows(:play) and game.allows(:rewind)
}

test "nothing moves after a fall or an escape" {
  game = after(each("@O", "@E"), "..", [:fresh(:right)])
  expect not (game.allows(:fresh(:left)) or game.allows(:play) or game.allows(:rewind))
}

// The model is a corridor of nine squares with one crate, and a tape of plain numbers.
test "matches a plain model of a corridor" (moves: List<Move>) {
  var game = Game(read_room("...@$...."), read_tape("..."), moves.size)
  var robot = 3, crate = 4, cells = [0, 0, 0], wound = 0
  for move in moves {
    if move is :fresh(step) { cells[wound.floor_mod(3)] = step.dx }
    if move == :rewind { wound -= 1 }
    dx = cells[wound.floor_mod(3)] * (if move == :rewind { -1 } else { 1 })
    if move != :rewind { wound += 1 }
    if robot + dx == crate and crate < 8 { crate += 1 }
    if 0 <= robot + dx < crate { robot += dx }

    _ = game.perform(move)
    expect game.room.robot.x == robot and game.room.crates[0].spot.x == crate
  }
}

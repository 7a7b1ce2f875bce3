import random
import ./grid { Spot }
import ./model { Model, random_move, random_track }
import ./sketch { read_room, read_tape }

fn after(room: Str, tape: Str, moves: [Move]) -> Game {
  var game = Game(read_room(room), read_tape(tape), 3)
  for move in moves { _ = game.perform(move) }
  game
}

test "a blocked step uses its cell, so rewinding it moves the robot" {
  game = after(".@#", "...", [:fresh(:right), :rewind])
  expect game.tape.cells == [:right, none, none] and game.spent == 1
  expect game.room.robot == Spot { x: 0, y: 0 }
}

test "a pushed crate stays pushed, and the return trip ends somewhere new" {
  game = after(".@$.#", "...", [:fresh(:right), :fresh(:right), :rewind, :rewind])
  expect game.room.has_crate(Spot { x: 3, y: 0 })
  expect game.room.robot == Spot { x: 0, y: 0 }
}

test "playing repeats the recording from where the robot stands, for nothing" {
  game = after("@..\n...\n...", "..", [:fresh(:right), :fresh(:down), :play, :play])
  expect game.room.robot == Spot { x: 2, y: 2 } and game.spent == 2
}

test "an empty battery stops fresh steps, but not the tape" {
  game = after("@", "..", [:fresh(:up), :fresh(:up), :fresh(:up)])
  expect not game.allows(:fresh(:up)) and game.allows(:play) and game.allows(:rewind)
}

test "nothing moves after a fall or an escape" {
  game = after(each("@O", "@E"), "..", [:fresh(:right)])
  expect not (game.allows(:fresh(:left)) or game.allows(:play) or game.allows(:rewind))
}

// The model is a corridor of nine squares with one crate, and a tape of plain numbers.
test "matches a plain model of a corridor" (moves: List<Move>) {
  var game = Game(read_room("...@$...."), read_tape("..."), moves.size)
  var robot = 3, crate = 4, cells = [0, 0, 0], wound = 0
  for move in moves {
    if move is :fresh(step) { cells[wound.floor_mod(3)] = step.dx }
    if move == :rewind { wound -= 1 }
    dx = cells[wound.floor_mod(3)] * (if move == :rewind { -1 } else { 1 })
    if move != :rewind { wound += 1 }
    if robot + dx == crate and crate < 8 { crate += 1 }
    if 0 <= robot + dx < crate { robot += dx }

    _ = game.perform(move)
    expect game.room.robot.x == robot and game.room.crates[0].spot.x == crate
  }
}

fn expect_same(game: Game, plain: Model) {
  expect game.room.robot == plain.spot(plain.robot) and game.room.status() == plain.status()
  expect game.tape.head == plain.head and game.steps_left() == plain.charge
  expect game.tape.cells.map(cell => (cell?.dx else 0) + (cell?.dy else 0) * plain.width)
    == plain.cells
  for at, symbol in plain.ground {
    spot = plain.spot(at)
    expect game.room.has_crate(spot) == plain.crates.has(at)
    expect game.room.is_hole(spot) == (symbol == 'O')
    expect game.room.is_solid(spot) == plain.is_shut(at)
  }
}

test "matches a plain model of rooms with holes, cracked floor and gates" (seed: u64) {
  var rng = random.new(seed)
  for _ in 0..20 {
    track = random_track(edit rng, 20)
    var game = track.start(), plain = Model(track)
    for _ in 0..40 {
      move = random_move(edit rng)
      expect game.allows(move) == (plain.after(move) is not none)
      expected = plain.after(move) else continue
      var next = game
      _ = next.perform(move)
      expect_same(next, expected)

      // Most runs would end in a fall within a few moves, so a move that ends the game isn't kept.
      if expected.status() == :playing { (game, plain) = (next, expected) }
    }
  }
}

import ./sketch { read_room, read_tape }

fn begin() -> Attempt {
  Attempt(Game(read_room("..%..\n.$@$_\n..$.=\n..O.."), read_tape("R.U"), 6))
}

test "undo retraces any run of moves, and redo repeats it" (moves: List<Move>) {
  var attempt = begin(), games = List<Game>()
  for move in moves {
    if not attempt.game.allows(move) { continue }
    games.push(attempt.game)
    _ = attempt.perform(move)
  }

  last = copy attempt.game
  for game in reverse games {
    attempt.undo()
    expect attempt.game == game
  }

  expect not attempt.can_undo()
  while attempt.can_redo() { attempt.redo() }
  expect attempt.game == last
}

test "restarting twice takes one undo" {
  var attempt = begin()
  _ = attempt.perform(:fresh(:left))
  moved = copy attempt.game
  attempt.restart()
  attempt.restart()
  expect attempt.game == begin().game
  attempt.undo()
  expect attempt.game == moved
}

import ./room { Status }
import ./sketch { read_room, read_tape }

fn begin() -> Attempt {
  Attempt(Game(read_room("..%..\n.$@$_\n..$.=\n..O.."), read_tape("R.U"), 6))
}

test "undo retraces any run of moves, and redo repeats it" (moves: List<Move>) {
  var attempt = begin(), games = List<Game>()
  for move in moves {
    if not attempt.game.allows(move) { continue }
    games.push(attempt.game)
    _ = attempt.perform(move)
  }

  last = copy attempt.game
  for game in reverse games {
    attempt.undo()
    expect attempt.game == game
  }

  expect not attempt.can_undo()
  while attempt.can_redo() { attempt.redo() }
  expect attempt.game == last
}

test "restarting twice takes one undo" {
  var attempt = begin()
  _ = attempt.perform(:fresh(:left))
  moved = copy attempt.game
  attempt.restart()
  attempt.restart()
  expect attempt.game == begin().game
  attempt.undo()
  expect attempt.game == moved
}

test "undo reaches back through thousands of moves" {
  var attempt = Attempt(Game(read_room("@."), read_tape("RL"), 0))
  for _ in 0..5000 { _ = attempt.perform(:play) }
  for _ in 0..5000 { attempt.undo() }
  expect attempt.is_at_start()
}

// Plays this many cells in one hold.
fn wound(room: Str, tape: Str, cells: Int) -> Attempt {
  var attempt = Attempt(Game(read_room(room), read_tape(tape), 0))
  _ = attempt.perform(:play)
  for _ in 1..cells { _ = attempt.wind_on(:play) }
  attempt
}

test "one undo takes back a wind with its blank cells, blocked steps or escape" {
  (room, status) = each(("@..#", Status.playing), ("@..E", Status.escaped))
  var attempt = wound(room, "R.", 5)
  expect attempt.game.room.status() == status
  whole = copy attempt
  attempt.undo()
  expect attempt.is_at_start() and not attempt.can_undo()
  attempt.redo()
  expect attempt == whole
}

test "a fall is undone by itself, and then the rest of its wind" {
  var attempt = wound("@..O", "R", 3)
  attempt.undo()
  expect attempt.game == wound("@..O", "R", 2).game
  attempt.undo()
  expect attempt.is_at_start() and not attempt.can_undo()
}

// The model is a list of games, with a finger on the current one.
test "any mix of moves, winds, undos, redos and restarts matches a plain list" (
  actions: List<Action>,
) {
  var attempt = begin()
  var games: List<Game> = [attempt.game], at = 0
  for action in actions {
    var next = games[at]
    match action {
      :make(move) => if next.allows(move) { expect attempt.perform(move) == next.perform(move) }
      :wind_on(way) => {
        expect attempt.allows(action) == (next.allows(way.move) and 0 < at == games.size - 1)
        if not attempt.allows(action) { continue }
        expect attempt.wind_on(way) == next.perform(way.move)
        if next.room.status() != :fallen { games[at] = next }
      }
      :restart => {
        attempt.restart()
        next = games[0]
      }
      :undo => attempt.undo()
      :redo => attempt.redo()
    }

    if next != games[at] {
      at += 1
      games.truncate(at)
      games.push(next)
    }

    if action == :undo and at > 0 { at -= 1 }
    if action == :redo and at + 1 < games.size { at += 1 }
    expect attempt.game == games[at] and attempt.is_at_start() == (games[at] == games[0])
    expect attempt.can_undo() == (at > 0) and attempt.can_redo() == (at + 1 < games.size)
    expect attempt.depth == at
  }
}

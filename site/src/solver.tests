import ./sketch { read_room, read_tape }

fn solve(room: Str, tape: Str, battery: Size, moves: [Move] = []) -> Finding {
  var attempt = Attempt(Game(read_room(room), read_tape(tape), battery))
  for move in moves { _ = attempt.perform(move) }
  var search = Search(attempt)
  search.advance(10_000)
}

test "a longer route wins if it takes fewer fresh steps" {
  expect solve(".@.E", "L..", 2) == :found(Route { undos: 0, moves: List.filled(6, Move.rewind) })
}

test "of two free routes, the shorter wins" {
  expect solve("@E", "..RL", 1) == :found(Route { undos: 0, moves: [:rewind] })
}

test "from a dead end, it undoes no more than it has to" {
  finding = solve("@E", "..", 1, moves: [:play, :fresh(:up), :play, :play])
  expect finding == :found(Route { undos: 3, moves: [:fresh(:right)] })
}

test "a fall has to be undone" {
  finding = solve("O@E", "..", 2, moves: [:fresh(:left)])
  expect finding == :found(Route { undos: 1, moves: [:fresh(:right)] })
}

expect solve("@#E", "..", 2) == :no_way_out

test "a search carries on where its last slice stopped" {
  var search = Search(Attempt(Game(read_room("@..E"), read_tape("R"), 0)))
  var finding = search.advance(1)
  expect finding == :still_looking
  while finding == :still_looking { finding = search.advance(1) }
  expect finding == :found(Route { undos: 0, moves: [:play, :play, :play] })
}

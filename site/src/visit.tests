import ./sketch { read_room, read_tape }

fn hallway() -> Game { Game(read_room("O.@.E"), read_tape(".."), 3) }

test "a journal brings back the whole visit, unless the robot is out" (actions: List<Action>) {
  visit = Visit(hallway(), actions)
  is_out = visit.attempt.game.room.status() == :escaped
  expect resume(hallway(), visit.journal()) == if is_out { Visit(hallway(), []) } else { visit }
}

test "the letters that people have saved keep their meanings" {
  expect resume(hallway(), "UDLzyrR<>").actions == [
    :make(:fresh(:up)), :make(:fresh(:down)), :make(:fresh(:left)), :undo, :redo, :restart,
    :make(:fresh(:right)), :make(:rewind), :make(:play),
  ]
}

test "a wind's later cells have letters of their own, and so are undone with its first" {
  expect resume(hallway(), ">)<(").actions
    == [:make(:play), :wind_on(:play), :make(:rewind), :wind_on(:rewind)]
  expect not resume(hallway(), ">))z").attempt.can_undo()
  expect resume(hallway(), ">>>z").attempt.game.counter == 2
}

test "what's unknown, or no longer allowed, is passed over" {
  expect resume(hallway(), "zyr?UéUUU>").journal() == "UUU>"
  expect resume(hallway(), "LL<z").journal() == "LLz"
  expect resume(hallway(), ")>>z(").journal() == ">>z"
}

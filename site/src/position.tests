import ./sketch { read_room, read_steps, read_tape }

// The robot walks without recording, so that only the room changes.
fn position_after(sketch: Str, steps: Str) -> Position {
  var room = read_room(sketch)
  for step in read_steps(steps) { _ = room.step(step) }
  position_of(Game(room, read_tape("."), 0))
}

fn position_on(tape: Str, plays: Int) -> Position {
  var game = Game(read_room("@"), read_tape(tape), 0)
  for _ in 0..plays { _ = game.perform(:play) }
  position_of(game)
}

test "floor that has given way makes a new position, in whichever order it went" {
  sketch = "%@%\n..."
  expect position_after(sketch, "DU") == position_after(sketch, "")
  expect position_after(sketch, "RDLU") != position_after(sketch, "")
  expect position_after(sketch, "RDLU") != position_after(sketch, "LDRU")
  expect position_after(sketch, "RDLULDRU") == position_after(sketch, "LDRURDLU")
}

test "a position says where each crate is, and which has sunk" {
  expect position_after("@$.", "RL") != position_after("@$.", "")

  // Either way both crates end on the hole, and the robot beside it, with a different crate on top.
  sketch = "@$O$.\n....."
  expect position_after(sketch, "RDRRRUL") != position_after(sketch, "DRRRRULDLLLURDRRU")
}

test "a position has the tape as it reads from the head" {
  expect position_on("RU.", 1) == position_on("U.R", 0)
  expect position_on("RU.", 1) != position_on("RU.", 0)
  expect position_on("RU.", 1) != position_on("LU.", 1)
}

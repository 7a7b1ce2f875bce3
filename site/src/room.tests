import ./sketch { read_room, read_steps }

fn after(sketch: Str, steps: Str) -> Room {
  var room = read_room(sketch)
  for step in read_steps(steps) { _ = room.step(step) }
  room
}

fn column(x: Int) -> Spot { Spot { x, y: 0 } }

test "walls and the edge of the plan block a step" {
  expect after(".@#", "RUD").robot == column(1)
  expect after(".@#", "LL").robot == column(0)
}

test "a crate is pushed, and stays when the robot backs away" {
  room = after("@$..", "RRLL")
  expect room.robot == column(0) and room.crates == [Crate { spot: column(3) }]
}

test "a crate won't go into a wall, a crate or a closed gate" {
  var room = read_room(each("@$#", "@$$.", "@$=_"))
  expect room.step(:right) == :blocked
}

test "a hole swallows the robot, unless a crate has filled it" {
  expect after("@O", "R").status() == :fallen
  expect after("@$OE", "RR").status() == :playing
  expect after("@$OE", "RRR").status() == :escaped
}

test "a second crate slides over a filled hole" {
  room = after("......\n.$@$O.", "RULLLDRRRR")
  expect room.crates[0] == Crate { spot: Spot { x: 5, y: 1 } }
  expect room.crates[1] == Crate { spot: Spot { x: 4, y: 1 }, is_sunk: true }
}

test "cracked floor holds while the robot is blocked, and gives way when it leaves" {
  expect after("@%.", "RU").status() == :playing
  expect after("@%.", "RR").is_hole(column(1))
  expect after("@%.", "RRL").status() == :fallen
}

test "a crate sinks into cracked floor that has given way, and fills it for good" {
  var room = after("@%$.\n....", "RDRRU")
  expect room.step(:left) == :filled
  expect room.crates == [Crate { spot: column(1), is_sunk: true }]
  for step in [Direction.left, :left, :right] {
    expect room.step(step) == :walked and room.status() == :playing
  }

  expect room.collapsed == [column(1)]
}

test "cracked floor bears a crate, and gives way only behind the robot" {
  var room = read_room("@$%..")
  for _ in 0..2 {
    expect room.step(:right) == :pushed and room.collapsed.is_empty()
  }

  expect room.step(:right) == :pushed and room.collapsed == [column(2)]
  expect room.crates == [Crate { spot: column(4) }]
}

test "a gate opens only while every plate has a crate" {
  expect after("=_@", "LL").robot == column(1)
  expect after("=@$_.", "RLL").robot == column(0)
  expect after("=@$_.", "RRLLL").robot == column(1)
  expect after("=@$__", "RLL").robot == column(1)
}

test "a gate doesn't close on a crate or on the robot" {
  expect after("@$_=..", "RRR").robot == column(3)
  expect not after("@$_=..", "RRR").is_solid(column(3))
  expect after("@$_=..", "RRRR").is_solid(column(3))
}

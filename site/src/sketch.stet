// Reads the rooms and tapes that are drawn as text, in the source or by a Puzzle. None of that text
// comes straight from outside, so a mistake in it is a panic.
import ./grid { Direction, Spot }
import ./room { Plan, Room, Tile }
import ./tape { Tape }

// The robot (@) and each crate ($) start on plain floor.
fn read_tile(symbol: u8) -> Tile {
  match symbol {
    '#' => :wall
    '.' | '@' | '$' => :floor
    'E' => :exit
    'O' => :hole
    '%' => :cracked
    '_' => :plate
    '=' => :gate
    else => panic("a room has an unknown symbol")
  }
}

pub fn spots_of(lines: [Str], wanted: u8) -> List<Spot> {
  var spots = List<Spot>()
  for y, line in lines {
    for x, symbol in line.bytes {
      if symbol == wanted { spots.push(Spot { x, y }) }
    }
  }

  spots
}

pub fn read_plan(lines: [Str]) -> Plan {
  Plan { rows: lines.map(line => line.bytes.map(read_tile)), plates: spots_of(lines, '_') }
}

pub fn read_room(sketch: Str) -> Room {
  lines = sketch.lines()
  [robot] = spots_of(lines, '@') else panic("a room needs exactly one robot")
  var room = Room(read_plan(lines), robot)

  // allow(slow-guard): A room has only a few crates, and is read once.
  for spot in spots_of(lines, '$') { room.add_crate(spot) }
  room
}

pub fn read_step(letter: u8) -> Direction {
  match letter {
    'U' => :up
    'R' => :right
    'D' => :down
    'L' => :left
    else => panic("a step has an unknown letter")
  }
}

// Reads a tape such as "RU..", where a dot is a blank cell.
pub fn read_tape(sketch: Str) -> Tape {
  Tape(sketch.bytes.map(letter => if letter == '.' { none } else { some(read_step(letter)) }))
}

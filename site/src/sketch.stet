// Reads the rooms and tapes that are drawn as text, in the source or by a Puzzle. None of that text
// comes straight from outside, so a mistake in it is a panic.
import ./game { Game }
import ./grid { Spot }
import ./room { Plan, Room, Tile }
import ./symbols { Mark, cell_for, mark_for }
import ./tape { Tape }

fn read_tile(symbol: u8) -> Tile {
  mark_for(symbol)?.tile else panic("a room has an unknown symbol")
}

pub fn spots_of(lines: [Str], wanted: Mark) -> List<Spot> {
  var spots = List<Spot>()
  for y, line in lines {
    for x, symbol in line.bytes {
      if symbol == wanted.symbol { spots.push(Spot { x, y }) }
    }
  }

  spots
}

pub fn read_plan(lines: [Str]) -> Plan {
  Plan { rows: lines.map(line => line.bytes.map(read_tile)), plates: spots_of(lines, :plate) }
}

pub fn read_room(sketch: Str) -> Room {
  lines = sketch.lines()
  [robot] = spots_of(lines, :robot) else panic("a room needs exactly one robot")
  var room = Room(read_plan(lines), robot)

  // allow(slow-guard): A room has only a few crates, and is read once.
  for spot in spots_of(lines, :crate) { room.add_crate(spot) }
  room
}

// Reads a tape such as "RU..", where a dot is a blank cell.
pub fn read_tape(sketch: Str) -> Tape {
  Tape(sketch.bytes.map(letter => cell_for(letter) else panic("a tape has an unknown letter")))
}

pub fn read_game(room: Str, tape: Str, battery: Size) -> Game {
  Game(read_room(room), read_tape(tape), battery)
}

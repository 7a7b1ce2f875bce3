// A track is one puzzle: a room, a tape and a battery.
import ./game { Game }
import ./puzzle { Puzzle, puzzle_of }
import ./sketch { read_room, read_tape }

// Par is the fewest fresh steps that can get the robot out.
pub data Track { title: Text, note: Text, tape: Text, par: Size, battery: Size, room: Text }
  where par <= battery

pub fn Track.start(self) -> Game { Game(read_room(@room), read_tape(@tape), @battery) }

// The track as it begins, for the studio.
pub fn Track.puzzle(self) -> Puzzle {
  rows = @room.lines()
  puzzle_of(rows[0].size, rows.size, rows.join(""), @tape, @battery)
    else panic("every track is within the studio's limits")
}

pub fn track_for(puzzle: Puzzle, title: Str, par: Size) -> Track {
  room = puzzle.room_symbols().chunks(puzzle.width).map(row => row.utf8_lossy()).join("\n")
  Track { title, note: "", tape: puzzle.tape_letters().utf8_lossy(), par, battery: puzzle.battery, room }
}

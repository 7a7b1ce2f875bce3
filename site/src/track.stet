// A track is one puzzle: a room, a tape and a battery.
import ./game { Game }
import ./link { code_for }
import ./puzzle { Puzzle, puzzle_of }
import ./sketch { read_game }

pub const side_c_prefix = "side-c/"

// Par is the fewest fresh steps that can get the robot out.
pub data Track {
  title: Text,
  note: Text,
  tape: Text,
  par: Size,
  battery: Size,
  room: Text,
  side_c_id: Text? = none,
} where par <= battery

// What a track's record and half-played room are kept under. On side C, titles can change or
// repeat.
pub fn Track.id(self) -> Text { @side_c_id else @title }

pub fn Track.is_on_side_c(self) -> Bool { @side_c_id is not none }

pub fn id_for(puzzle: Puzzle) -> Text { "{side_c_prefix}{code_for(puzzle)}" }

// Two side C tracks share a record and a half-played room just when they're the same puzzle.
pub proof fn ids_tell_puzzles_apart(a: Puzzle, b: Puzzle) {
  claim (id_for(a) == id_for(b)) == (a == b)
}

pub fn Track.start(self) -> Game { read_game(@room, @tape, @battery) }

// The track as it begins, for the studio.
pub fn Track.puzzle(self) -> Puzzle {
  rows = @room.lines()
  puzzle_of(rows[0].size, rows.size, rows.join(""), @tape, @battery)
    else panic("every track is within the studio's limits")
}

pub fn track_for(puzzle: Puzzle, title: Str, par: Size) -> Track {
  claim result.id() == id_for(puzzle) and result.title == title and result.par == par

  (room, tape) = (puzzle.sketch(), puzzle.tape_sketch())
  Track { title, note: "", tape, par, battery: puzzle.battery, room, side_c_id: id_for(puzzle) }
}

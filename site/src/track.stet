// A track is one puzzle: a room, a tape and a battery.
import ./game { Game }
import ./sketch { read_room, read_tape }

// Par is the fewest fresh steps that can get the robot out.
pub data Track { title: Text, note: Text, tape: Text, par: Size, battery: Size, room: Text }
  where par <= battery

pub fn Track.start(self) -> Game { Game(read_room(@room), read_tape(@tape), @battery) }

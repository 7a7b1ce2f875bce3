// Side B's tapes are second-hand, so each comes with a recording to edit.
import ./track { Track }

pub const tracks: List<Track> = [
  Track {
    title: "Found Sound",
    note: "Somebody has used this tape already. Listen before you record over it.",
    tape: "DURR",
    par: 0,
    battery: 1,
    room: """
      ########
      E......#
      #......#
      ###....#
      #..$...#
      #@...###
      ########
      """,
  },
  Track {
    title: "Punch In",
    note: "One cell is wrong. Recording changes only the cell under the head, so pick your moment.",
    tape: "RDRUR",
    par: 1,
    battery: 2,
    room: """
      #########
      #......@#
      #...O...#
      #....O..#
      #.....OO#
      #.......#
      #######E#
      """,
  },
  Track {
    title: "Backmasking",
    note: "This song makes more sense backward, at least to begin with.",
    tape: "RURDU",
    par: 1,
    battery: 2,
    room: """
      ###E#####
      #...O...#
      #..O...@#
      #.O.....#
      #.......#
      #.......#
      #########
      """,
  },
  Track {
    title: "Instrumental",
    note: "The tape is perfect as it is. It's the room that needs rearranging.",
    tape: "DRRDR",
    par: 0,
    battery: 1,
    room: """
      #########
      ##....@.#
      ##..$...#
      EO......#
      #.......#
      #...O$.##
      #########
      """,
  },
  Track {
    title: "Radio Edit",
    note: "One early edit will do for both the crate and the gate.",
    tape: "RUUDDR",
    par: 1,
    battery: 2,
    room: """
      #########
      #......##
      #.......#
      #.@...O.#
      ##._..$.#
      E=......#
      #########
      """,
  },
  Track {
    title: "Overdub",
    note: "The tape that gets you halfway isn't the tape that gets you out.",
    tape: "RDURU",
    par: 2,
    battery: 3,
    room: """
      #########
      #.......#
      #...O...#
      #....%@O#
      #..%%.#.#
      #.$...O.#
      #######E#
      """,
  },
  Track {
    title: "Extended Mix",
    note: "The plate is in one corner, and the gate is in the other. Six cells have to serve for both.",
    tape: "RRLURD",
    par: 1,
    battery: 2,
    room: """
      #######E#
      #..O..#=#
      #.......#
      #.....@.#
      #..$...O#
      #_.OO...#
      #########
      """,
  },
  Track {
    title: "Duet",
    note: "The gate wants a crate on both plates. One is a job for Rewind, and one for Play.",
    tape: "RUUL",
    par: 1,
    battery: 2,
    room: """
      #########
      #......=E
      #_...@.##
      #....$..#
      #$......#
      #...O_..#
      #########
      """,
  },
  Track {
    title: "Hidden Track",
    note: "Two crates, two jobs and two edits. Thank you for listening.",
    tape: "LLDDDR",
    par: 2,
    battery: 3,
    room: """
      ########E#
      #...$_.#O#
      #......#.#
      #.OO.@.O$#
      #...#=#..#
      #####....#
      ##########
      """,
  },
]

// Side A starts each room with a blank tape. symbols.stet says what the symbols mean.
import ./track { Track }

pub const tracks: List<Track> = [
  Track {
    title: "Press Play",
    note: "Take three steps with the arrows. Then hold Play, and let the tape walk the rest.",
    tape: "...",
    par: 3,
    battery: 3,
    room: """
      ##########
      #####OO..E
      ###OO...O#
      #OO...OO##
      #@..OO####
      ##########
      """,
  },
  Track {
    title: "Wall of Sound",
    note: "A step into a wall does no harm. It uses its cell, and the tape rolls on.",
    tape: "..",
    par: 2,
    battery: 2,
    room: """
      ##########
      ######...E
      ######..##
      ###.....##
      #....#####
      #@...#####
      ##########
      """,
  },
  Track {
    title: "Be Kind, Rewind",
    note: "A crate on the plate opens the gate. Push it there, then rewind past where you began.",
    tape: "..",
    par: 2,
    battery: 3,
    room: """
      #########
      #####.$_#
      ####..###
      ###@.####
      ##..#####
      E=.######
      #########
      """,
  },
  Track {
    title: "The Long Way Home",
    note: "A step that was blocked on the way out still counts on the way back. Play to the far corner, then rewind.",
    tape: "...",
    par: 3,
    battery: 4,
    room: """
      #########
      #.@..####
      #.......#
      #####...#
      E...##..#
      #.......#
      #########
      """,
  },
  Track {
    title: "Dead Air",
    note: "The robot rests on a blank cell, so you needn't fill the tape. A pushed crate stays pushed.",
    tape: "...",
    par: 2,
    battery: 3,
    room: """
      #E######
      #..#.$@#
      #......#
      #......#
      #.....##
      ########
      """,
  },
  Track {
    title: "Filler",
    note: "A crate fills a hole for good. You may have to change direction more than once.",
    tape: "...",
    par: 3,
    battery: 4,
    room: """
      #########
      ##......#
      ##......#
      #@.....OE
      #O.$....#
      #...#...#
      #########
      """,
  },
  Track {
    title: "Breakbeat",
    note: "Cracked floor gives way behind you. The way back had better be a different one.",
    tape: "...",
    par: 3,
    battery: 4,
    room: """
      #########
      #.......#
      #...%...#
      #..OO...#
      #....##%E
      #....%@O#
      #########
      """,
  },
  Track {
    title: "Heavy Metal",
    note: "Rewinding can push a crate too, once you're on the other side of it.",
    tape: "...",
    par: 3,
    battery: 4,
    room: """
      #########
      #._.$.###
      #.....###
      #@.....=E
      #......##
      #......##
      #########
      """,
  },
  Track {
    title: "Two-Step",
    note: "Two cells won't hold the whole trip. Ride as far as you can, then record over one.",
    tape: "..",
    par: 4,
    battery: 5,
    room: """
      #########
      ##......#
      ##$O....#
      #.......#
      #.....@OE
      #.......#
      #########
      """,
  },
]

import random
import ./album
import ./model { Model }
import ./puzzle { drawn, random_puzzle }
import ./track { Track }

fn verdict_on(puzzle: Puzzle, limit: Int = most_positions) -> Verdict {
  var check = Check(puzzle, limit: limit)
  loop {
    if check.advance(100) is some(verdict) { return verdict }
  }
}

test "Check gives the first answer that applies" {
  (room, tape, battery, words) = each(
    ("... ... ...", ".", 1, "The room needs a robot."),
    ("... ... ..E", ".", 1, "The room needs a robot."),
    ("@.. ... ...", ".", 1, "The room needs an exit."),
    ("@.. ... ..E", ".", 1, "The battery is too small. It needs 2."),
    ("@.. ... ..E", ".", 2, "Par 2."),
    ("@.. ... ..E", "D", 2, "Par 1."),
    ("@.. ... ..E", "RD", 2, "Par 0."),
    ("##### @.O.E #####", ".", 1, "There's no way out."),
    ("##### @$O.E #####", ".", 1, "Par 1."),
    // With one cell, each corner takes a fresh step. The first has five legs, and the second six.
    ("@.### #..## ##.E#", ".", 4, "The battery is too small. It needs 5."),
    ("@.### #..## ##.E#", ".", 5, "Par 5."),
    ("@.### #..## ##..# ###E#", ".", 4, "There's no way out."),
  )
  expect verdict_on(drawn(room, tape, battery)).words() == words
}

test "a room is too big if either search reaches the limit" {
  puzzle = drawn("@.. ... ..E", ".", each(1, 2))
  expect verdict_on(puzzle, limit: each(3, 12)).words() == "This room is too big to check."
}

test "each of the eighteen can be remixed as it is, and checks at its par" {
  set_time_limit(120s)
  track = album.tracks[each(0..album.tracks.size)]
  expect track.puzzle().start() == track.start()
  expect track_for(track.puzzle(), track.title, track.par).start() == track.start()
  expect verdict_on(track.puzzle()).words() == "Par {track.par}."
}

// The model is given the room square by square, and one search with a full battery.
test "Check agrees with the plain model, in random rooms" (seed: u64) {
  set_time_limit(120s)
  var rng = random.new(seed)
  var puzzle = random_puzzle(edit rng, most_side: 4)
  puzzle.set_length(1 + rng.below(2))
  var room = "", tape = ""
  for index, mark in puzzle.squares {
    if index > 0 and index % puzzle.width == 0 { room.add("\n") }
    room.push(mark.symbol)
  }

  for cell in puzzle.cells { tape.add((cell?.name else ".").upper_ascii().first_bytes(1)) }
  words = verdict_on(puzzle).words()
  if not (room.has('@') and room.has('E')) {
    expect words
      == if room.has('@') { "The room needs an exit." } else { "The room needs a robot." }
    return
  }

  plain = Model(Track { title: "", note: "", tape, par: 0, battery: 5, room })
  expect words == match plain.cheapest_escape()?.fresh_steps {
    some(steps) if steps <= puzzle.battery => "Par {steps}."
    some(steps) => "The battery is too small. It needs {steps}."
    none => "There's no way out."
  }
}

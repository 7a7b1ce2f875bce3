// What the game sounds like. Each step has a note, so every tape is a little riff, and rewinding
// plays that riff backward.
import ./game { Move, Stride }
import ./grid { Direction }
import ./room { Status }

// Times are in seconds. A reversed note swells and then stops, as a plucked one does on rewind.
pub data Note {
  hertz: F64,
  delay: F64 = 0.0,
  length: F64 = 0.3,
  bend: F64 = 1.0,
  is_reversed: Bool = false,
}

// The notes are from a pentatonic scale, so no recording sounds wrong.
table pitch(step: Direction) -> F64 {
  :down  => 261.63
  :left  => 329.63
  :right => 392.0
  :up    => 440.0
}

const tick = Note { hertz: 1400.0, length: 0.025 }
const thud = Note { hertz: 130.0, length: 0.14, bend: 0.5 }
const plunge = Note { hertz: 600.0, delay: 0.15, length: 0.7, bend: 0.15 }

const fanfare: List<Note> = [
  Note { hertz: 523.25, delay: 0.2 },
  Note { hertz: 659.25, delay: 0.3 },
  Note { hertz: 783.99, delay: 0.4 },
  Note { hertz: 1046.5, delay: 0.5, length: 1.0 },
]

pub fn notes_for(move: Move, stride: Stride?, status: Status) -> List<Note> {
  Stride { direction, effect } = stride else return [tick]
  var notes = List<Note>()
  if move == :rewind {
    notes.push(Note { hertz: pitch(direction.opposite()), length: 0.16, is_reversed: true })
  } else {
    notes.push(Note { hertz: pitch(direction) })
  }

  if effect != :walked { notes.push(thud) }
  if effect == :filled or status == :fallen { notes.push(plunge) }
  if status == :escaped { notes.extend(fanfare) }
  notes
}

test "rewinding a cell sounds its own note backward, and not its opposite's" {
  expect notes_for(:rewind, Stride { direction: :down, effect: :walked }, :playing)
    == [Note { hertz: 440.0, length: 0.16, is_reversed: true }]
}

// A room and a tape together, and the three kinds of move that drive them.
import ./grid { Direction }
import ./room { Effect, Room }
import ./tape { Tape }

pub type Move = fresh(Direction) | play | rewind

// The two moves that can be held.
pub table Winding | move: Move {
  play            | :play
  rewind          | :rewind
}

// What the robot tried to do in a move, and what came of it.
pub data Stride { direction: Direction, effect: Effect }

// The battery is the number of fresh steps that the room allows.
pub type Game {
  pub readonly room: Room,
  pub readonly tape: Tape,
  pub readonly battery: Size,
  pub readonly spent: Size = 0,
  pub readonly counter: Int,  // Like a tape deck's, this counts on past the end of the loop.
  moves_made: Int = 0,        // This tells two visits to one position apart, as a hint has to.
}
  claim @spent <= @battery
  claim @tape.head == @counter.floor_mod(@tape.cells.size)

pub fn Game.new(take room: Room, take tape: Tape, battery: Size) -> Game {
  claim result.room == room and result.tape == tape
  claim result.battery == battery and result.spent == 0

  Game { counter: tape.head, room, tape, battery }
}

pub fn Game.steps_left(self) -> Int { @battery - @spent }

pub fn Game.allows(self, move: Move) -> Bool {
  claim if move is not :fresh(_) { result == (@room.status() == :playing) }
  claim if move is :fresh(_) { result == (@room.status() == :playing and @spent < @battery) }

  if move is :fresh(_) and @steps_left() == 0 { return false }
  @room.status() == :playing
}

// The step that the robot would try, which is none for a blank cell.
pub fn Game.step_for(self, move: Move) -> Direction? {
  match move {
    :fresh(step) => step
    :play => @tape.next_step()
    :rewind => @tape.step_back()
  }
}

pub fn Game.perform(edit self, move: Move) -> Stride? {
  require @allows(move)

  // Only a fresh step costs anything.
  claim @spent == old @spent + (if move is :fresh(_) { 1 } else { 0 })
  claim @battery == old @battery

  // The room has no say in what happens to the tape, so a blocked step still uses its cell.
  claim @tape == tape_after(old @tape, move)

  // The robot takes the step from where it now stands, in the room as it now is.
  claim @room == room_after(old @room, old @step_for(move))

  // What's reported is the step that was tried, and what the room made of it.
  claim result?.direction == old @step_for(move)
  claim if result is some(stride) { stride.effect == effect_of(old @room, stride.direction) }

  @moves_made += 1
  @counter += if move == :rewind { -1 } else { 1 }
  direction = try match move {
    :fresh(step) => {
      @tape.record(step)
      @spent += 1
      some(step)
    }
    :play => @tape.play()
    :rewind => @tape.rewind()
  }

  Stride { direction, effect: @room.step(direction) }
}

// The game that a move would lead to, or none if the move isn't allowed.
pub fn Game.after(self, move: Move) -> Game? {
  claim (result is not none) == @allows(move)

  if not @allows(move) { return none }
  var moved = self
  _ = moved.perform(move)
  moved
}

// This is none if any of the moves isn't allowed.
pub spec fn after_all(game: Game, moves: [Move]) -> Game? {
  claim if result is some(end) {
    is_same_track(game, end) and end.spent == game.spent + moves.count(move => move is :fresh(_))
  }

  last = moves.last() else return game
  (try after_all(game, moves[..moves.size - 1])).after(last)
}

pub spec fn is_same_track(a: Game, b: Game) -> Bool {
  a.room.plan == b.room.plan and a.battery == b.battery
}

// What a move would report.
pub spec fn Game.stride_for(self, move: Move) -> Stride? {
  var moved = self
  if @allows(move) { moved.perform(move) } else { none }
}

spec fn tape_after(tape: Tape, move: Move) -> Tape {
  var wound = tape
  match move {
    :fresh(step) => wound.record(step)
    :play => _ = wound.play()
    :rewind => _ = wound.rewind()
  }

  wound
}

spec fn room_after(room: Room, step: Direction?) -> Room {
  var changed = room
  if step is some(direction) { _ = changed.step(direction) }
  changed
}

spec fn effect_of(room: Room, direction: Direction) -> Effect {
  var changed = room
  changed.step(direction)
}

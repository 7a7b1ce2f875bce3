// What the solver remembers of a game. It skips a game whose position it has already reached as
// cheaply, so if anything that matters were left out of one, it could miss a way out.
import ./game { Game, Move, after_all }
import ./grid { Direction, Spot }
import ./room { Crate, Room }
import ./tape { Tape }

// All that decides where a game can go next. The cells are listed from the head onward, since it
// makes no difference which of them is called the first.
pub type Position {
  robot: Spot,
  crates: List<Crate>,
  collapsed: List<Spot>,
  cells: List<Direction?>,
}

pub fn position_of(game: Game) -> Position {
  claim result.fits(game)

  room = game.room
  tape = game.tape
  Position {
    robot: room.robot,
    crates: room.crates,
    collapsed: room.collapsed.sorted_by(spot => (spot.x, spot.y)),
    cells: tape.cells[tape.head..] + tape.cells[..tape.head],
  }
}

// The solver may remember this game by this position.
pub spec fn Position.fits(self, game: Game) -> Bool {
  opaque

  @robot == game.room.robot
    and @crates == game.room.crates
    and @cells == from_head(game.tape)
    and every spot: Spot { @collapsed.has(spot) == game.room.collapsed.has(spot) }
}

pub proof fn one_position_fits_alike_games(position: Position, a: Game, b: Game) {
  claim if position.fits(a) {
    are_alike(a, b) == (position.fits(b) and a.room.plan == b.room.plan)
  }
}

// However play goes on, a game that's skipped can do nothing that the one that was kept can't.
// After the same moves they're still alike, and the one that was kept has no less battery.
//
// coverage.stet proves more, but only of Check's search, which has no budget and nothing to undo.
// A hint's may have either, and this is all that's proved of its skipping. No other proof uses it.
pub proof fn skipping_loses_nothing(kept: Game, skipped: Game, moves: [Move]) {
  require kept.room.plan == skipped.room.plan and kept.steps_left() >= skipped.steps_left()
  require position_of(kept) == position_of(skipped)
  claim if after_all(kept, moves) is some(a) and after_all(skipped, moves) is some(b) {
    are_alike(a, b) and a.room.status() == b.room.status() and a.steps_left() >= b.steps_left()
  }

  // So the next move is never one that only the skipped game allows.
  claim if after_all(kept, moves) is some(a) and after_all(skipped, moves) is some(b) {
    every move: Move { a.allows(move) or not b.allows(move) }
  }

  if moves.last() is some(last) {
    earlier = moves[..moves.size - 1]
    skipping_loses_nothing(kept, skipped, earlier)
    if after_all(kept, earlier) is some(a) and after_all(skipped, earlier) is some(b) {
      alike_games_move_alike(a, b, last)
    }
  }
}

spec fn rooms_are_alike(a: Room, b: Room) -> Bool {
  a.plan == b.plan
    and a.robot == b.robot
    and a.crates == b.crates
    and every spot: Spot { a.collapsed.has(spot) == b.collapsed.has(spot) }
}

spec fn from_head(tape: Tape) -> [Direction?] { tape.cells[tape.head..] + tape.cells[..tape.head] }

pub spec fn are_alike(a: Game, b: Game) -> Bool {
  rooms_are_alike(a.room, b.room) and from_head(a.tape) == from_head(b.tape)
}

pub proof fn alike_games_move_alike(a: Game, b: Game, move: Move) {
  require are_alike(a, b)
  claim if a.after(move) is some(next_a) and b.after(move) is some(next_b) {
    are_alike(next_a, next_b)
  }

  if a.after(move) is some(next_a) and b.after(move) is some(next_b) {
    // Both try the same step, which does the same to each tape and to each room.
    prove a.step_for(move) == b.step_for(move)
    prove from_head(next_a.tape) == from_head(next_b.tape)
    prove rooms_are_alike(next_a.room, next_b.room)
  }
}

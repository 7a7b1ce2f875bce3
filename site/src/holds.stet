// Why holding a key, a button or the pencil is as good as pressing it, and is undone all at once.
// None of this runs.
//
// A hold is one `make` and then a `wind_on` for each further cell. attempt.stet claims what each of
// those does, and the proofs here add them up, a cell at a time, to a hold of any length.
import ./attempt { Action, Attempt, adds_one_undo, after_redo, after_undo, is_wound_on }
import ./game { Game, Move, Winding }

// The attempt after one hold of this many cells, or none if any of them isn't allowed.
spec fn after_hold(attempt: Attempt, way: Winding, cells: Int) -> Attempt? {
  if cells <= 1 { return after_action(attempt, :make(way.move)) }
  after_action(try after_hold(attempt, way, cells - 1), :wind_on(way))
}

// One action, with what `act` claims of it, in the form that the proofs below use.
fn after_action(attempt: Attempt, action: Action) -> Attempt? {
  claim (result is not none) == attempt.allows(action)
  claim if result is some(later) and action is :make(move) {
    attempt.game.after(move) == later.game and adds_one_undo(attempt, later)
  }

  claim if result is some(later) and action is :wind_on(way) {
    attempt.game.after(way.move) == later.game and is_wound_on(attempt, later)
  }

  if not attempt.allows(action) { return none }
  var changed = attempt
  _ = changed.act(action)
  changed
}

spec fn after_presses(game: Game, move: Move, presses: Int) -> Game? {
  if presses <= 0 { game } else { (try after_presses(game, move, presses - 1)).after(move) }
}

pub proof fn holding_is_like_pressing(attempt: Attempt, way: Winding, cells: Int) {
  require cells >= 1

  // A hold leaves the game that separate presses would, and can go on just when they could.
  claim if after_hold(attempt, way, cells) is some(held) {
    after_presses(attempt.game, way.move, cells) == held.game
      and held.allows(:wind_on(way)) == held.game.allows(way.move)
  }

  if cells > 1 { holding_is_like_pressing(attempt, way, cells - 1) }
}

pub proof fn a_wind_is_one_undo(attempt: Attempt, way: Winding, cells: Int) {
  require cells >= 1

  // One undo takes it all back, unless it ended in a fall, which has an undo to itself.
  claim if after_hold(attempt, way, cells) is some(held) {
    if cells > 1 and held.game.room.status() == :fallen {
      after_undo(held).game == after_hold(attempt, way, cells - 1)?.game
        and after_undo(after_undo(held)).game == attempt.game
    } else {
      adds_one_undo(attempt, held)
    }
  }

  claim if after_hold(attempt, way, cells) is some(held) { after_redo(after_undo(held)) == held }

  if cells > 1 {
    a_wind_is_one_undo(attempt, way, cells - 1)
    if after_hold(attempt, way, cells - 1) is some(earlier)
        and after_action(earlier, :wind_on(way)) is some(later) {
      winding_on_keeps_the_undo(attempt, earlier, later)
    }
  }
}

// A cell that isn't a fall leaves the wind's one undo as it was.
proof fn winding_on_keeps_the_undo(first: Attempt, earlier: Attempt, later: Attempt) {
  require adds_one_undo(first, earlier) and is_wound_on(earlier, later)
  claim later.game.room.status() == :fallen or adds_one_undo(first, later)
}

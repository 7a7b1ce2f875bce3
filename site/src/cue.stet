// What a hint says, in each game that the player can get to by following it.
import ./attempt { Attempt }
import ./game { Game, Move }
import ./ways { Ways }

// A hint covers one run of the same move, and counts down for as long as it's followed.
data Stretch { move: Move, times: Int }

pub type Cue {
  pub readonly game: Game,
  stretch: Stretch? = none,
  undos_for_way_out: Int = 0,
  undos_for_gold: Int,
}

// The first cue for a game is the one to give.
pub fn cues_for(attempt: Attempt, ways: Ways) -> List<Cue> {
  var cues = if ways.nearest.undos == 0 { cues_to_follow(attempt.game, ways) } else { [] }
  cues.append(cues_to_undo(attempt, ways))
  cues
}

fn cues_to_follow(start: Game, ways: Ways) -> List<Cue> {
  moves = ways.nearest.moves
  run_length = moves.find_where(move => move != moves[0]) else moves.size
  var game = start, cues = List<Cue>()
  for done in 0..run_length {
    stretch = Stretch { move: moves[0], times: run_length - done }

    // Each move toward silver is one more to undo for gold.
    undos_for_gold = if ways.gold.undos == 0 { 0 } else { ways.gold.undos + done }
    cues.push(Cue { game, stretch, undos_for_gold })
    _ = game.perform(moves[0])
  }

  cues
}

fn cues_to_undo(attempt: Attempt, ways: Ways) -> List<Cue> {
  var undone = attempt, cues = List<Cue>()
  for done in 0..ways.gold.undos {
    undos_for_way_out = max(ways.nearest.undos - done, 0)
    cues.push(Cue { game: undone.game, undos_for_way_out, undos_for_gold: ways.gold.undos - done })
    undone.undo()
  }

  cues
}

// A player who's undoing has chosen gold, and isn't told the way to silver.
pub fn Cue.words(self, is_undoing: Bool) -> Text {
  for_gold = "For gold, undo {@undos_for_gold.with_noun("move", "moves")}."
  if @undos_for_way_out > 0 {
    stuck = "There's no way out from here. Undo {@undos_for_way_out.with_noun("move", "moves")}."
    return if @undos_for_gold > @undos_for_way_out { "{stuck} {for_gold}" } else { stuck }
  }

  stretch = @stretch else return for_gold
  if @undos_for_gold == 0 { return instruction(stretch) }
  if is_undoing { for_gold } else { "{instruction(stretch)} That leads to silver. {for_gold}" }
}

fn instruction(stretch: Stretch) -> Text {
  match stretch.move {
    :fresh(step) => "Take {stretch.times.with_noun("fresh step", "fresh steps")} {step.name}."
    :play => "Play {stretch.times.with_noun("cell", "cells")}."
    :rewind => "Rewind {stretch.times.with_noun("cell", "cells")}."
  }
}

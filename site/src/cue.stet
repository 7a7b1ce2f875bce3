// What a hint says, in each game that the player can get to by following it.
import ./attempt { Attempt }
import ./game { Game, Move }
import ./ways { Ways }

// A hint covers one run of the same move, and counts down for as long as it's followed.
data Stretch { move: Move, times: Int }

// How many undos it takes to have a way out, for a player who's at this depth.
data DeadEnd { depth: Int, undos: Int }

pub type Cue {
  game: Game,
  stretch: Stretch? = none,
  dead_end: DeadEnd? = none,

  // The depth to undo to, or none if gold is within reach. The undos can't be counted in advance,
  // since a stretch adds one if it's held, and one for each cell if it's tapped.
  gold_depth: Int?,
}

pub fn cues_for(attempt: Attempt, ways: Ways) -> List<Cue> {
  var cues = if ways.nearest.undos == 0 { cues_to_follow(attempt, ways) } else { [] }
  cues.append(cues_to_undo(attempt, ways))
  cues
}

fn cues_to_follow(attempt: Attempt, ways: Ways) -> List<Cue> {
  moves = ways.nearest.moves
  run_length = moves.find_where(move => move != moves[0]) else moves.size
  gold_depth = if ways.gold.undos == 0 { none } else { some(attempt.depth - ways.gold.undos) }
  var game = attempt.game, cues = List<Cue>()
  for done in 0..run_length {
    stretch = Stretch { move: moves[0], times: run_length - done }
    cues.push(Cue { game, stretch, gold_depth })
    _ = game.perform(moves[0])
  }

  cues
}

fn cues_to_undo(attempt: Attempt, ways: Ways) -> List<Cue> {
  var undone = attempt, cues = List<Cue>()
  for done in 0..ways.gold.undos {
    undos = ways.nearest.undos - done
    dead_end = if undos > 0 { some(DeadEnd { depth: undone.depth, undos }) } else { none }
    cues.push(Cue { game: undone.game, dead_end, gold_depth: attempt.depth - ways.gold.undos })
    undone.undo()
  }

  cues
}

// The first cue that fits is the one to give.
pub fn advice_for(cues: [Cue], attempt: Attempt, is_undoing: Bool) -> Text? {
  cues.first_where(cue => cue.fits(attempt))?.words(attempt.depth, is_undoing)
}

// A wind back into a dead end may have swallowed the game that the cue's undos led to.
fn Cue.fits(self, attempt: Attempt) -> Bool {
  @game == attempt.game and (@dead_end is none or @dead_end?.depth == attempt.depth)
}

// A player who's undoing has chosen gold, and isn't told the way to silver.
fn Cue.words(self, depth: Int, is_undoing: Bool) -> Text {
  undos_for_gold = if @gold_depth is some(gold_depth) { depth - gold_depth } else { 0 }
  for_gold = "For gold, undo {undos_for_gold.with_noun("move", "moves")}."
  if @dead_end is some(DeadEnd { undos, .. }) {
    stuck = "There's no way out from here. Undo {undos.with_noun("move", "moves")}."
    return if undos_for_gold > undos { "{stuck} {for_gold}" } else { stuck }
  }

  stretch = @stretch else return for_gold
  if @gold_depth is none { return instruction(stretch) }
  if is_undoing { for_gold } else { "{instruction(stretch)} That leads to silver. {for_gold}" }
}

fn instruction(stretch: Stretch) -> Text {
  match stretch.move {
    :fresh(step) => "Take {stretch.times.with_noun("fresh step", "fresh steps")} {step.name}."
    :play => "Play {stretch.times.with_noun("cell", "cells")}."
    :rewind => "Rewind {stretch.times.with_noun("cell", "cells")}."
  }
}

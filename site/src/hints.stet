// Hints come from the solver, so they fit whatever the player has done so far.
import ./game { Game, Move }
import ./player
import ./solver { Search }

// This takes a few milliseconds, and the page draws between slices.
const leads_per_slice = 1500

// What to say when the game is in a given state.
type Cue { game: Game, words: Text }

// One hint covers a run of the same move, and counts down for as long as it's followed.
var cues: List<Cue> = []

pub live advice: Text? = if work_out.running_for(player.beat) {
  "Listening to the tape…"
} else {
  @cues.first_where(cue => cue.game == player.current)?.words
}

pub fn ask() {
  if player.status != :escaped { work_out(player.beat) }
}

// A search that's out of date may not have stopped yet, and mustn't hold up a new one.
action work_out(asked_at: Int) {
  skip if running for asked_at

  var search = Search(player.visit.attempt)

  // Any move makes the search out of date.
  while player.beat == asked_at {
    match search.advance(leads_per_slice) {
      :found(route) => {
        @cues = if route.undos > 0 {
          cues_to_undo(route.undos)
        } else {
          cues_to_follow(route.moves)
        }

        return
      }
      :no_way_out => panic("every track can be escaped from its start")
      :still_looking => await sleep(1ms)
    }
  }
}

fn cues_to_undo(undos: Int) -> List<Cue> {
  var attempt = copy player.visit.attempt, found = List<Cue>()
  for left in reverse 1..=undos {
    words = "There's no way out from here. Undo {left.with_noun("move", "moves")}."
    found.push(Cue { game: attempt.game, words })
    attempt.undo()
  }

  found
}

fn cues_to_follow(moves: [Move]) -> List<Cue> {
  run_length = moves.find_where(move => move != moves[0]) else moves.size
  var game = player.current, found = List<Cue>()
  for left in reverse 1..=run_length {
    found.push(Cue { game, words: instruction(moves[0], left) })
    _ = game.perform(moves[0])
  }

  found
}

fn instruction(move: Move, times: Int) -> Text {
  match move {
    :fresh(step) => "Take {times.with_noun("fresh step", "fresh steps")} {step.name}."
    :play => "Play {times.with_noun("cell", "cells")}."
    :rewind => "Rewind {times.with_noun("cell", "cells")}."
  }
}

// Once the player has left a hint behind, it mustn't come back unasked and spoil a second try.
task forget_hint {
  run while @advice is none

  @cues.clear()
}

// Hints come from the solver, so they fit whatever the player has done so far.
//
// `ask` starts a search, and `work_out` keeps its answer as the one hint. After each change to the
// game, `advice` is what that hint has to say there. The first time that it has nothing to say, the
// player has left it behind, and `forget_hint` drops it.
import ./cue { Cue, advice_for, cues_for }
import ./player
import ./solver { leads_per_slice, most_positions }
import ./ways { Survey }

type Answer = cues(List<Cue>) | too_much

// `asked_at` is the player's beat, which goes up at every change to the game.
type Hint { track_id: Text, asked_at: Int, answer: Answer }

var given: Hint? = none

pub live advice: Text? = if work_out.running_for(player.beat) {
  "Listening to the tape…"
} else if @given is some(hint) {
  words_now(hint)
} else {
  none
}

fn words_now(hint: Hint) -> Text? {
  // A copy on side C begins with the same game as its original, and mustn't begin with its hint.
  if hint.track_id != player.track_id { return none }

  has_moved = player.beat != hint.asked_at
  match hint.answer {
    :too_much => if has_moved { none } else { "That's too much to work out. Undo or restart." }
    :cues(cues) => {
      // An undo from before the hint was given isn't an answer to it.
      is_undoing = has_moved and player.visit.last_action() == :undo
      advice_for(cues, player.visit.attempt, is_undoing)
    }
  }
}

pub fn ask() {
  if player.status == :escaped { return }
  player.announce(none)
  work_out(player.beat)
}

// A search that's out of date may not have stopped yet, and mustn't hold up a new one.
action work_out(asked_at: Int) {
  skip if running for asked_at

  limit = if player.track.is_on_side_c() { some(most_positions) } else { none }
  var survey = Survey(player.visit.attempt, player.track.par, limit: limit)

  // Any move makes the search out of date. The page draws between slices.
  while player.beat == asked_at {
    match survey.advance(leads_per_slice) {
      :found(ways) => return give(:cues(cues_for(player.visit.attempt, ways)))
      :at_limit => return give(:too_much)
      :still_looking => await sleep(1ms)
    }
  }
}

fn give(take answer: Answer) {
  @given = Hint { track_id: player.track_id, asked_at: player.beat, answer }
}

// Once the player has left a hint behind, it mustn't come back unasked and spoil a second try.
task forget_hint {
  run while @advice is none

  @given = none
}

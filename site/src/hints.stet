// Hints come from the solver, so they fit whatever the player has done so far.
import ./cue { Cue, advice_for, cues_for }
import ./player
import ./solver { leads_per_slice, most_positions }
import ./ways { Survey }

var cues: List<Cue> = []
var given_at = 0
var gave_up_at: Int? = none

// An undo from before the hint was given isn't an answer to it.
live is_undoing = player.beat != @given_at and player.visit.last_action() == :undo

pub live advice: Text? = if work_out.running_for(player.beat) {
  "Listening to the tape…"
} else if @gave_up_at == player.beat {
  "That's too much to work out. Undo or restart."
} else {
  advice_for(@cues, player.visit.attempt, @is_undoing)
}

pub fn ask() {
  if player.status == :escaped { return }
  player.announce(none)
  work_out(player.beat)
}

// A search that's out of date may not have stopped yet, and mustn't hold up a new one.
action work_out(asked_at: Int) {
  skip if running for asked_at

  limit = if player.track.is_on_side_c() { some(most_positions) } else { none }
  var survey = Survey(player.visit.attempt, player.track.par, limit: limit)

  // Any move makes the search out of date. The page draws between slices.
  while player.beat == asked_at {
    match survey.advance(leads_per_slice) {
      :found(ways) => {
        @cues = cues_for(player.visit.attempt, ways)
        @given_at = asked_at
        return
      }
      :at_limit => {
        @cues.clear()
        @gave_up_at = asked_at
        return
      }
      :still_looking => await sleep(1ms)
    }
  }
}

// Once the player has left a hint behind, it mustn't come back unasked and spoil a second try.
task forget_hint {
  run while @advice is none

  @cues.clear()
}

// A copy on side C begins with the same game as its original, and mustn't begin with its hint.
task forget_other_tracks_hint {
  restart on player.track_id

  @cues.clear()
}

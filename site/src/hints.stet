// Hints come from the solver, so they fit whatever the player has done so far.
import ./cue { Cue, cues_for }
import ./player
import ./ways { Survey }

// This takes a few milliseconds, and the page draws between slices.
const leads_per_slice = 1500

var cues: List<Cue> = []
var given_at = 0

// An undo from before the hint was given isn't an answer to it.
live is_undoing = player.beat != @given_at and player.visit.last_action() == :undo

pub live advice: Text? = if work_out.running_for(player.beat) {
  "Listening to the tape…"
} else {
  @cues.first_where(it => it.game == player.current)?.words(@is_undoing)
}

pub fn ask() {
  if player.status != :escaped { work_out(player.beat) }
}

// A search that's out of date may not have stopped yet, and mustn't hold up a new one.
action work_out(asked_at: Int) {
  skip if running for asked_at

  var survey = Survey(player.visit.attempt, player.track.par)

  // Any move makes the search out of date.
  while player.beat == asked_at {
    if survey.advance(leads_per_slice) is some(ways) {
      @cues = cues_for(player.visit.attempt, ways)
      @given_at = asked_at
      return
    }

    await sleep(1ms)
  }
}

// Once the player has left a hint behind, it mustn't come back unasked and spoil a second try.
task forget_hint {
  run while @advice is none

  @cues.clear()
}

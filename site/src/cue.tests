// These go by a hint's words alone, and judge them by the plain model.
import random { Rng }
import ./album
import ./grid { Direction }
import ./model { Model, random_move, random_track }
import ./track { Track }
import ./ways { find_ways }

// An attempt, beside the model of each game that undo can reach, beginning with the current one.
type Play { track: Track, attempt: Attempt, past: List<Model> }

fn Play.new(track: Track) -> Play {
  Play { track, attempt: Attempt(track.start()), past: [Model(track)] }
}

fn Play.make(edit self, move: Move) {
  @past.insert(0, @past[0].after(move) else panic("the move breaks a rule"))
  _ = @attempt.perform(move)
}

fn Play.undo(edit self) {
  @past.remove(0)
  @attempt.undo()
}

fn Play.wander(edit self, edit rng: Rng, moves: Int) {
  for _ in 0..moves {
    if not @attempt.is_at_start() and rng.chance(0.1) {
      @attempt.restart()
      @past.insert(0, Model(@track))
    }

    move = random_move(edit rng)
    if @past[0].after(move) is some(next) and next.status() != :escaped { @make(move) }
  }
}

fn Play.hint(self) -> List<Cue> { cues_for(@attempt, find_ways(@attempt, @track)) }

fn Play.reads(self, cues: [Cue], is_undoing: Bool = false) -> Text? {
  cues.first_where(cue => cue.game == @attempt.game)?.words(is_undoing)
}

fn moves_text(count: Int) -> Text {
  if count == 1 { "1 move" } else { "{count} moves" }
}

fn stretch_in(words: Str) -> (Move, Int) {
  (move, count) = match words.cut('.').0.words().list() {
    ["Play", cells, _] => (Move.play, cells.to_int())
    ["Rewind", cells, _] => (Move.rewind, cells.to_int())
    ["Take", steps, _, _, way] =>
      (Move.fresh(Direction.from_name(way) else panic("no such way")), steps.to_int())
    else => panic("the hint has no stretch")
  }

  (move, count else panic("the hint has no count"))
}

// Undoes for as long as the hint says to. It has to stop just where gold comes within reach.
fn undo_for_gold(take play: Play, cues: [Cue]) {
  undos = play.past.find_where(plain => plain.can_earn_gold(play.track)) else panic("no gold")
  stuck_for =
    play.past.find_where(plain => plain.cheapest_escape() is not none) else panic("no way")
  for done in 0..undos {
    gold = "For gold, undo {moves_text(undos - done)}."
    stuck = "There's no way out from here. Undo {moves_text(stuck_for - done)}."
    words = play.reads(cues, is_undoing: done > 0) else panic("the hint has gone")
    if done < stuck_for {
      expect words == (if undos > stuck_for { "{stuck} {gold}" } else { stuck })
    } else if done == 0 {
      expect words.ends_with(". That leads to silver. {gold}")
    } else {
      expect words == gold
    }

    play.undo()
  }

  expect play.reads(cues, is_undoing: true) is none
}

// Follows every hint's stretch to the exit, and at each move tries undoing for gold instead.
fn check_hints(take play: Play) {
  can_earn_gold = play.past[0].can_earn_gold(play.track)
  if play.past[0].cheapest_escape() is none { return undo_for_gold(play, play.hint()) }

  while play.past[0].status() == :playing {
    cues = play.hint()
    (move, times) = stretch_in(play.reads(cues) else panic("there's no hint"))
    for done in 0..times {
      words = play.reads(cues) else panic("the hint has gone")
      expect stretch_in(words) == (move, times - done)
      if can_earn_gold { expect words.count(".") == 1 } else { undo_for_gold(play, cues) }
      play.make(move)
    }

    expect play.reads(cues) is none
  }

  expect play.past[0].status() == :escaped
  expect (play.track.battery - play.past[0].charge <= play.track.par) == can_earn_gold
}

test "in a random room, a hint leads to gold or says truly how far to undo for it" (seed: u64) {
  set_time_limit(120s)
  var rng = random.new(seed)
  for _ in 0..2 {
    drawn = random_track(edit rng, 3)
    cheapest = Model(drawn).cheapest_escape() else continue
    var play = Play(Track { ..drawn, par: cheapest.fresh_steps })
    play.wander(edit rng, rng.below(8))
    check_hints(play)
  }
}

test "on every track, a hint leads to gold or says truly how far to undo for it" {
  set_time_limit(120s)
  index = each(0..album.tracks.size)
  var rng = random.new(u64(index))
  for moves in 1..=4 {
    var play = Play(album.tracks[index])
    play.wander(edit rng, moves)
    check_hints(play)
  }
}

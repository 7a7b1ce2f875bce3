// These go by a hint's words alone, and judge them by the plain model.
import random { Rng }
import ./album
import ./game { Winding }
import ./grid { Direction }
import ./model { Model, random_move, random_track }
import ./track { Track }
import ./ways { find_ways }

// An attempt, beside the model of each game that undo can reach, beginning with the current one.
type Play { track: Track, attempt: Attempt, past: List<Model>, last_move: Move? = none }

fn Play.new(track: Track) -> Play {
  Play { track, attempt: Attempt(track.start()), past: [Model(track)] }
}

// A held move joins the one before it, if that wound the same way.
fn Play.make(edit self, move: Move, is_held: Bool) {
  @past.insert(0, @past[0].after(move) else panic("the move breaks a rule"))
  if is_held
      and @last_move == move
      and Winding.all.first_where(it => it.move == move) is some(way) {
    if @past[0].status() != :fallen { @past.remove(1) }
    _ = @attempt.wind_on(way)
  } else {
    _ = @attempt.perform(move)
  }

  @last_move = move
}

fn Play.undo(edit self) {
  @last_move = none
  @past.remove(0)
  @attempt.undo()
}

// Each move is repeated in one hold, for up to `longest_hold` cells.
fn Play.wander(edit self, edit rng: Rng, moves: Int, longest_hold: Int) {
  for _ in 0..moves {
    if not @attempt.is_at_start() and rng.chance(0.1) {
      @attempt.restart()
      @past.insert(0, Model(@track))
    }

    move = random_move(edit rng)
    cells = if longest_hold == 1 or move is :fresh(_) { 1 } else { 1 + rng.below(longest_hold) }
    for cell in 0..cells {
      if @past[0].after(move) is some(next) and next.status() != :escaped { @make(move, cell > 0) }
    }
  }
}

fn Play.hint(self) -> List<Cue> { cues_for(@attempt, find_ways(@attempt, @track)) }

fn Play.reads(self, cues: [Cue], is_undoing: Bool = false) -> Text? {
  advice_for(cues, @attempt, is_undoing)
}

fn moves_text(count: Int) -> Text {
  if count == 1 { "1 move" } else { "{count} moves" }
}

fn stretch_in(words: Str) -> (Move, Int) {
  (move, count) = match words.cut('.').0.words().list() {
    ["Play", cells, _] => (Move.play, cells.to_int())
    ["Rewind", cells, _] => (Move.rewind, cells.to_int())
    ["Take", steps, _, _, way] =>
      (Move.fresh(Direction.from_name(way) else panic("no such way")), steps.to_int())
    else => panic("the hint has no stretch")
  }

  (move, count else panic("the hint has no count"))
}

// Undoes for as long as the hint says to. It has to stop just where gold comes within reach.
fn undo_for_gold(take play: Play, cues: [Cue]) {
  undos = play.past.find_where(plain => plain.can_earn_gold(play.track)) else panic("no gold")
  stuck_for =
    play.past.find_where(plain => plain.cheapest_escape() is not none) else panic("no way")
  for done in 0..undos {
    gold = "For gold, undo {moves_text(undos - done)}."
    stuck = "There's no way out from here. Undo {moves_text(stuck_for - done)}."
    words = play.reads(cues, is_undoing: done > 0) else panic("the hint has gone")
    if done < stuck_for {
      expect words == (if undos > stuck_for { "{stuck} {gold}" } else { stuck })
    } else if done == 0 {
      expect words.ends_with(". That leads to silver. {gold}")
    } else {
      expect words == gold
    }

    play.undo()
  }

  expect play.reads(cues, is_undoing: true) is none
}

// Follows every hint's stretch to the exit, and at each move tries undoing for gold instead.
// A hold may have begun before the hint was asked for.
fn check_hints(take play: Play, edit rng: Rng, longest_hold: Int) {
  can_earn_gold = play.past[0].can_earn_gold(play.track)
  if play.past[0].cheapest_escape() is none { return undo_for_gold(play, play.hint()) }

  while play.past[0].status() == :playing {
    cues = play.hint()
    (move, times) = stretch_in(play.reads(cues) else panic("there's no hint"))
    for done in 0..times {
      words = play.reads(cues) else panic("the hint has gone")
      expect stretch_in(words) == (move, times - done)
      if can_earn_gold { expect words.count(".") == 1 } else { undo_for_gold(play, cues) }
      play.make(move, longest_hold > 1 and rng.chance(0.7))
    }

    expect play.reads(cues) is none
  }

  expect play.past[0].status() == :escaped
  expect (play.track.battery - play.past[0].charge <= play.track.par) == can_earn_gold
}

test "in a random room, a hint leads to gold or says truly how far to undo for it" (seed: u64) {
  set_time_limit(120s)
  longest_hold = each(1, 4)
  var rng = random.new(seed)
  for _ in 0..2 {
    drawn = random_track(edit rng, 3)
    cheapest = Model(drawn).cheapest_escape() else continue
    var play = Play(Track { ..drawn, par: cheapest.fresh_steps })
    play.wander(edit rng, rng.below(8), longest_hold)
    check_hints(play, edit rng, longest_hold)
  }
}

test "on every track, a hint leads to gold or says truly how far to undo for it" {
  set_time_limit(120s)
  index = each(0..album.tracks.size)
  longest_hold = each(1, 4)
  var rng = random.new(u64(index))
  for moves in 1..=4 {
    var play = Play(album.tracks[index])
    play.wander(edit rng, moves, longest_hold)
    check_hints(play, edit rng, longest_hold)
  }
}

// Holding where there were taps reaches the same games, with fewer undos between them.
test "after undoing and then holding over the same cells, a hint is true or has gone" {
  (undos, cells, words) = each(
    (1, 1, some("There's no way out from here. Undo 1 move. For gold, undo 4 moves.")),
    (3, 2, some("For gold, undo 2 moves.")),
    (2, 2, none),
    (3, 3, none),
  )

  // The fresh step loses gold, and the third cell after it leaves a hole in the way back.
  var play =
    Play(Track { title: "Cut off", note: "", tape: "R", par: 0, battery: 1, room: "E@..%." })
  for move in [Move.fresh(:right), :play, :play, :play] { play.make(move, false) }
  cues = play.hint()
  for _ in 0..undos { play.undo() }
  for _ in 0..cells { play.make(:play, true) }
  expect play.reads(cues) == words
}

// Finds a puzzle's par, or why it has none. Like a hint, it goes a slice at a time.
import ./attempt { Attempt }
import ./coverage { needs_at_least }
import ./game { Game, Move, after_all }
import ./puzzle { Puzzle, most_bars }
import ./solver { Route, Search, leads_per_slice, most_positions }
import ./track { track_for }

// Only a check can make one of these, and side C takes nothing else.
pub type Solved { pub readonly puzzle: Puzzle, pub readonly par: Size }
  claim if @puzzle.start() returns start { is_par(start, @par) }

// The track that's made from it can be escaped at its par, and no cheaper, whatever its title.
pub proof fn par_is_true(solved: Solved, title: Str) {
  claim if track_for(solved.puzzle, title, solved.par) returns track
      and track.start() returns start {
    is_par(start, track.par)
  }
}

// The robot can get out in this many fresh steps, and in no fewer.
spec fn is_par(start: Game, fresh_steps: Int) -> Bool {
  opaque

  needs_at_least(start, fresh_steps) and any moves: List<Move> {
    after_all(start, moves) is some(end)
      and end.room.status() == :escaped
      and end.spent == fresh_steps
  }
}

spec fn has_no_way_out(start: Game) -> Bool { needs_at_least(start, start.battery + 1) }

pub type Verdict = no_robot | no_exit | solved(Solved) | needs(bars: Int) | no_way_out | too_big

pub fn Verdict.words(self) -> Text {
  match self {
    :no_robot => "The room needs a robot."
    :no_exit => "The room needs an exit."
    :solved(solved) => "Par {solved.par}."
    :needs(bars) => "The battery is too small. It needs {bars}."
    :no_way_out => "There's no way out."
    :too_big => "This room is too big to check."
  }
}

// The puzzle's own battery is tried first, and a full one only if that fails.
type Stage = beginning | as_drawn(Search) | fully_charged(Search)

pub type Check { puzzle: Puzzle, limit: Int, stage: Stage = :beginning }
  claim if @stage is :as_drawn(search) | :fully_charged(search) {
    search.is_thorough() and search.attempt.game.spent == 0
  }
  claim if @puzzle.start() returns start {
    match @stage {
      :beginning => true
      :as_drawn(search) => search.attempt.game == start
      :fully_charged(search) => search.attempt.game == charged(start) and has_no_way_out(start)
    }
  }

pub fn Check.new(take puzzle: Puzzle, limit: Int = most_positions) -> Check {
  claim result.puzzle == puzzle

  Check { puzzle, limit }
}

// This is none while there's more to search.
pub fn Check.advance(edit self, effort: Int) -> Verdict? {
  claim @puzzle == old @puzzle
  claim (result == :no_robot) == not @puzzle.squares.has(:robot)
  claim (result == :no_exit) == (@puzzle.squares.has(:robot) and not @puzzle.squares.has(:exit))
  claim if result is some(:solved(solved)) { solved.puzzle == @puzzle }
  claim if result is some(:needs(bars)) and @puzzle.start() returns start {
    has_no_way_out(start) and is_par(charged(start), bars)
  }

  claim if result == :no_way_out and @puzzle.start() returns start {
    has_no_way_out(charged(start))
  }

  if not @puzzle.squares.has(:robot) { return :no_robot }
  if not @puzzle.squares.has(:exit) { return :no_exit }

  // A search that has given its answer can't go on, so it's put back only if it hasn't.
  var stage = replace(edit @stage, :beginning)
  match edit stage {
    :beginning => stage = :as_drawn(Search(Attempt(@puzzle.start()), limit: @limit))
    :as_drawn(search) => match search.advance(effort) {
      :found(route) => return :solved(Solved { puzzle: @puzzle, par: fresh_steps_in(route) })
      :no_way_out if @puzzle.battery == most_bars => return :no_way_out
      :no_way_out =>
        stage = :fully_charged(Search(Attempt(charged(search.attempt.game)), limit: @limit))
      :at_limit => return :too_big
      :still_looking => {}
    }
    :fully_charged(search) => match search.advance(effort) {
      :found(route) => return :needs(fresh_steps_in(route))
      :no_way_out => return :no_way_out
      :at_limit => return :too_big
      :still_looking => {}
    }
  }

  @stage = stage
  none
}

// Runs a whole check. The page draws between slices.
pub fn find_verdict(puzzle: Puzzle) -> Verdict {
  var check = Check(puzzle)
  loop {
    if check.advance(leads_per_slice) is some(verdict) { return verdict }
    await sleep(1ms)
  }
}

fn fresh_steps_in(route: Route) -> Size { route.moves.count(move => move is :fresh(_)) }

fn charged(start: Game) -> Game { Game(copy start.room, copy start.tape, most_bars) }

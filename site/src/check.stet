// Finds a puzzle's par, or why it has none. Like a hint, it goes a slice at a time.
import ./attempt { Attempt }
import ./game { Game, Move, after_all }
import ./puzzle { Puzzle, most_bars }
import ./solver { Search }
import ./track { track_for }

// This counts positions and not time, so every device gives the same answer.
pub const most_positions = 100_000

// Only a check can make one of these, and side C takes nothing else.
pub type Solved { pub readonly puzzle: Puzzle, pub readonly par: Size }
  claim @par <= @puzzle.battery and can_escape(start_of(@puzzle), @par)

spec fn can_escape(start: Game, fresh_steps: Int) -> Bool {
  any moves: List<Move> {
    after_all(start, moves) is some(end)
      and end.room.status() == :escaped
      and end.spent == fresh_steps
  }
}

pub type Verdict = no_robot | no_exit | solved(Solved) | needs(bars: Int) | no_way_out | too_big

pub fn Verdict.words(self) -> Text {
  match self {
    :no_robot => "The room needs a robot."
    :no_exit => "The room needs an exit."
    :solved(solved) => "Par {solved.par}."
    :needs(bars) => "The battery is too small. It needs {bars}."
    :no_way_out => "There's no way out."
    :too_big => "This room is too big to check."
  }
}

// The puzzle's own battery is tried first, and a full one only if that fails.
type Stage = beginning | as_drawn(Search) | fully_charged(Search)

pub type Check { puzzle: Puzzle, limit: Int, stage: Stage = :beginning }
  claim if @stage is :as_drawn(search) {
    search.attempt.game == start_of(@puzzle) and not search.attempt.can_undo()
  }

pub fn Check.new(take puzzle: Puzzle, limit: Int = most_positions) -> Check {
  claim result.puzzle == puzzle

  Check { puzzle, limit }
}

// This is none while there's more to search.
pub fn Check.advance(edit self, effort: Int) -> Verdict? {
  claim @puzzle == old @puzzle
  claim if result is some(:solved(solved)) { solved.puzzle == @puzzle }

  if not @puzzle.squares.has(:robot) { return :no_robot }
  if not @puzzle.squares.has(:exit) { return :no_exit }
  finding = match edit @stage {
    :beginning => {
      @stage = :as_drawn(search_of(@puzzle, @limit))
      return none
    }
    :as_drawn(search) | :fully_charged(search) => search.advance(effort)
  }

  match finding {
    :found(route) => {
      steps = route.moves.count(move => move is :fresh(_))
      if @stage is :as_drawn(_) {
        :solved(Solved { puzzle: @puzzle, par: steps })
      } else {
        :needs(steps)
      }
    }
    :no_way_out if @stage is :as_drawn(_) and @puzzle.battery < most_bars => {
      var charged = copy @puzzle
      charged.set_battery(most_bars)
      @stage = :fully_charged(search_of(charged, @limit))
      none
    }
    :no_way_out => :no_way_out
    :at_limit => :too_big
    :still_looking => none
  }
}

fn start_of(puzzle: Puzzle) -> Game { track_for(puzzle, "", 0).start() }

fn search_of(puzzle: Puzzle, limit: Int) -> Search {
  Search(Attempt(start_of(puzzle)), limit: limit)
}

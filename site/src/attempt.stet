// One visit to a room, with the player's own undo. That's kept apart from the tape: it saves the
// whole game before each fresh step or wind, and puts all of it back.
import extra/undo
import ./game { Game, Move, Stride, Winding }

// This is days of winding, so nobody runs out of undo.
const most_undos = 1_000_000

// A wind's first cell is made like any other move, and each later one is wound on.
pub type Action = make(Move) | wind_on(Winding) | undo | redo | restart

pub fn Action.move(self) -> Move? {
  match self {
    :make(move) => move
    :wind_on(way) => way.move
    :undo | :redo | :restart => none
  }
}

pub type Attempt {
  pub readonly game: Game,
  // The undos that lead back to the beginning. A hint counts by these.
  pub readonly depth: Int = 0,
  start: Game,
  history: undo.History<(Game, Int)>,  // Each game is kept with its depth.
}
  claim @history.max_steps == most_undos

pub fn Attempt.new(take start: Game) -> Attempt {
  claim result.game == start and result.start == start
  claim not result.can_undo() and not result.can_redo() and result.depth == 0

  Attempt { game: start, start, history: undo.History<(Game, Int)>.new(max_steps: most_undos) }
}

pub fn Attempt.can_undo(self) -> Bool { @history.can_undo() }
pub fn Attempt.can_redo(self) -> Bool { @history.can_redo() }
pub fn Attempt.is_at_start(self) -> Bool { @game == @start }

pub fn Attempt.perform(edit self, move: Move) -> Stride? {
  require @game.allows(move)

  // Keeping a history makes no difference to what a move does.
  claim (old @game).after(move) == @game and (old @game).stride_for(move) == result
  claim @start == old @start

  // An undo restores the room, the recording, the head and the battery.
  claim @can_undo() and after_undo(self).game == old @game and @depth == old @depth + 1
  claim keeps_earlier_undo(old self, self)

  // A redo can't jump to a line of play that the player has left.
  claim not @can_redo()

  @add_undo(copy @game)
  @game.perform(move)
}

// Adds a cell to the wind that's under way.
pub fn Attempt.wind_on(edit self, way: Winding) -> Stride? {
  require @allows(:wind_on(way))

  // Holding makes no difference to what a move does.
  claim (old @game).after(way.move) == @game and (old @game).stride_for(way.move) == result
  claim @start == old @start
  claim is_wound_on(old self, self)

  edge = copy @game
  stride = @game.perform(way.move)
  if @game.room.status() == :fallen { @add_undo(edge) }
  stride
}

fn Attempt.add_undo(edit self, take earlier: Game) {
  @history.record((earlier, @depth))
  @depth += 1
}

pub fn Attempt.undo(edit self) {
  claim @start == old @start

  // A redo brings back the history too, so any run of undos can be taken back.
  claim if old @can_undo() {
    @can_redo() and after_redo(self) == old self
  } else {
    self == old self
  }

  var shown = (@game, @depth)
  @history.undo(edit shown)
  (@game, @depth) = shown
}

pub fn Attempt.redo(edit self) {
  claim @start == old @start

  // Undo's claim says what a redo brings back.
  claim if old @can_redo() { @can_undo() } else { self == old self }

  var shown = (@game, @depth)
  @history.redo(edit shown)
  (@game, @depth) = shown
}

// A restart can be undone too, so a slip of the finger loses nothing.
pub fn Attempt.restart(edit self) {
  claim @game == old @start and @start == old @start
  claim if old @game == @start { self == old self } else { adds_one_undo(old self, self) }

  if @is_at_start() { return }
  @add_undo(copy @game)
  @game = @start
}

pub fn Attempt.allows(self, action: Action) -> Bool {
  // An undo, a redo or a restart is allowed exactly when it would change something.
  claim if action == :undo { result == (after_undo(self) != self) }
  claim if action == :redo { result == (after_redo(self) != self) }
  claim if action == :restart { result == (@game != @start) }
  claim if action is :make(move) { result == @game.allows(move) }
  claim if action is :wind_on(way) {
    result == (@game.allows(way.move) and @can_undo() and not @can_redo())
  }

  match action {
    :make(move) => @game.allows(move)
    :wind_on(way) => @game.allows(way.move) and @can_undo() and not @can_redo()
    :undo => @can_undo()
    :redo => @can_redo()
    :restart => not @is_at_start()
  }
}

pub fn Attempt.act(edit self, action: Action) -> Stride? {
  require @allows(action)
  claim match action {
    :make(move) => (old @game).after(move) == @game and (old @game).stride_for(move) == result
    :wind_on(way) =>
      (old @game).after(way.move) == @game and (old @game).stride_for(way.move) == result
    :undo => self == after_undo(old self)
    :redo => self == after_redo(old self)
    :restart => @game == old @start
  }

  claim @start == old @start
  claim if action is :make(_) | :restart { adds_one_undo(old self, self) }
  claim if action is :wind_on(_) { is_wound_on(old self, self) }

  match action {
    :make(move) => return @perform(move)
    :wind_on(way) => return @wind_on(way)
    :undo => @undo()
    :redo => @redo()
    :restart => @restart()
  }

  none
}

// The rest of this file is the terms in which the claims above are written. holds.stet uses them
// too.

// One undo leads from `later` back to `earlier`, and there's nothing to redo.
pub spec fn adds_one_undo(earlier: Attempt, later: Attempt) -> Bool {
  later.can_undo()
    and after_undo(later).game == earlier.game
    and keeps_earlier_undo(earlier, later)
    and not later.can_redo()
    and later.depth == earlier.depth + 1
    and after_undo(later).depth == earlier.depth
}

// A fall is undone by itself. Any other cell leaves the history just as it was.
pub spec fn is_wound_on(earlier: Attempt, later: Attempt) -> Bool {
  if later.game.room.status() == :fallen { return adds_one_undo(earlier, later) }
  later.history == earlier.history and later.depth == earlier.depth
}

// A second undo goes where the first one used to.
spec fn keeps_earlier_undo(earlier: Attempt, later: Attempt) -> Bool {
  after_undo(after_undo(later)).game == after_undo(earlier).game
}

pub spec fn after_undo(attempt: Attempt) -> Attempt {
  var undone = attempt
  undone.undo()
  undone
}

pub spec fn after_undos(attempt: Attempt, times: Int) -> Attempt {
  if times <= 0 { attempt } else { after_undo(after_undos(attempt, times - 1)) }
}

pub spec fn after_redo(attempt: Attempt) -> Attempt {
  var redone = attempt
  redone.redo()
  redone
}

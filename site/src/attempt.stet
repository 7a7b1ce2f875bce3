// One visit to a room, with the player's own undo. That's kept apart from the tape: it saves the
// whole game before each move, and puts all of it back.
import extra/undo
import ./game { Game, Move, Stride }

// This is days of winding, so nobody runs out of undo.
const most_undos = 1_000_000

pub type Action = make(Move) | undo | redo | restart

pub type Attempt { pub readonly game: Game, start: Game, history: undo.History<Game> }
  claim @history.max_steps > 0

pub fn Attempt.new(take start: Game) -> Attempt {
  claim result.game == start and result.start == start
  claim not result.can_undo() and not result.can_redo()

  Attempt { game: start, start, history: undo.History<Game>.new(max_steps: most_undos) }
}

pub fn Attempt.can_undo(self) -> Bool { @history.can_undo() }
pub fn Attempt.can_redo(self) -> Bool { @history.can_redo() }
pub fn Attempt.is_at_start(self) -> Bool { @game == @start }

pub fn Attempt.perform(edit self, move: Move) -> Stride? {
  require @game.allows(move)

  // Keeping a history makes no difference to what a move does.
  claim (old @game).after(move) == @game and (old @game).stride_for(move) == result
  claim @start == old @start

  // An undo restores the room, the recording, the head and the battery.
  claim @can_undo() and after_undo(self).game == old @game

  // A redo can't jump to a line of play that the player has left.
  claim not @can_redo()

  @history.record(@game)
  @game.perform(move)
}

pub fn Attempt.undo(edit self) {
  claim @start == old @start
  claim if old @can_undo() {
    @can_redo() and after_redo(self).game == old @game
  } else {
    @game == old @game
  }

  @history.undo(edit @game)
}

pub fn Attempt.redo(edit self) {
  claim @start == old @start
  claim old @can_redo() or @game == old @game

  @history.redo(edit @game)
}

// A restart can be undone too, so a slip of the finger loses nothing.
pub fn Attempt.restart(edit self) {
  claim @game == old @start and @start == old @start
  claim old @game == @start or (@can_undo() and after_undo(self).game == old @game)

  if @is_at_start() { return }
  @history.record(@game)
  @game = @start
}

pub fn Attempt.allows(self, action: Action) -> Bool {
  match action {
    :make(move) => @game.allows(move)
    :undo => @can_undo()
    :redo => @can_redo()
    :restart => not @is_at_start()
  }
}

pub fn Attempt.act(edit self, action: Action) -> Stride? {
  require @allows(action)

  match action {
    :make(move) => return @perform(move)
    :undo => @undo()
    :redo => @redo()
    :restart => @restart()
  }

  none
}

spec fn after_undo(attempt: Attempt) -> Attempt {
  var undone = attempt
  undone.undo()
  undone
}

spec fn after_redo(attempt: Attempt) -> Attempt {
  var redone = attempt
  redone.redo()
  redone
}

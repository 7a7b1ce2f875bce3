// Where one lap of the tape would take the robot. It's found by playing a copy of the game.
import ./game { Game, Move }
import ./grid { Spot }
import ./room { Status }

// The path begins where the robot stands, and leaves out the steps that go nowhere.
pub data Forecast { path: List<Spot>, ending: Status }

pub fn one_lap(take game: Game, move: Move) -> Forecast {
  var path: List<Spot> = [game.room.robot]
  for _ in 0..game.tape.cells.size {
    if not game.allows(move) { break }
    _ = game.perform(move)
    if path.last() != game.room.robot { path.push(game.room.robot) }
  }

  Forecast { path, ending: game.room.status() }
}

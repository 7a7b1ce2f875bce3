// Everything that the keyboard can do.
import widgets/shortcuts { Command }
import ./game { Move }
import ./player

pub type Order = make(Move)

pub const main_keys: List<Command<Order>> = [
  Command { id: :make(:fresh(:up)), label: "Step up", keys: "up" },
  Command { id: :make(:fresh(:down)), label: "Step down", keys: "down" },
  Command { id: :make(:fresh(:left)), label: "Step left", keys: "left" },
  Command { id: :make(:fresh(:right)), label: "Step right", keys: "right" },
  Command { id: :make(:rewind), label: "Rewind", keys: "q" },
  Command { id: :make(:play), label: "Play", keys: "e" },
]

var listener = shortcuts.Listener()

pub fn press(event: KeyEvent) {
  order = @listener.press(event, main_keys) else return
  match order {
    :make(move) => player.perform(move)
  }
}

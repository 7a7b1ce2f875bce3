// Everything that the keyboard can do.
import widgets/shortcuts { Command }
import ./game { Winding }
import ./grid { Direction }
import ./hints
import ./player { Hold }
import ./studio
import ./symbols { Mark }

// A held key repeats faster than the robot can be followed, so it's slowed to this.
const repeat_ms = 150.0

pub type Order = step(Direction) | wind(Winding) | undo | redo | restart | hint

pub const main_keys: List<Command<Order>> = [
  Command { id: :step(:up), label: "Step up", keys: "up" },
  Command { id: :step(:down), label: "Step down", keys: "down" },
  Command { id: :step(:left), label: "Step left", keys: "left" },
  Command { id: :step(:right), label: "Step right", keys: "right" },
  Command { id: :wind(:rewind), label: "Rewind", keys: "q" },
  Command { id: :wind(:play), label: "Play", keys: "e" },
  Command { id: :undo, label: "Undo", keys: "z" },
  Command { id: :redo, label: "Redo", keys: "y" },
  Command { id: :restart, label: "Restart", keys: "r" },
  Command { id: :hint, label: "Hint", keys: "h" },
]

const other_keys: List<Command<Order>> = [
  Command { id: :step(:up), label: "Step up", keys: "w" },
  Command { id: :step(:down), label: "Step down", keys: "s" },
  Command { id: :step(:left), label: "Step left", keys: "a" },
  Command { id: :step(:right), label: "Step right", keys: "d" },
  Command { id: :undo, label: "Undo", keys: "mod+z" },
  Command { id: :redo, label: "Redo", keys: "mod+shift+z" },
]

type StudioOrder = undo | redo | pick(Mark)

const studio_keys: List<Command<StudioOrder>> = [
  Command { id: :undo, label: "Undo", keys: "z" },
  Command { id: :redo, label: "Redo", keys: "y" },
  Command { id: :undo, label: "Undo", keys: "mod+z" },
  Command { id: :redo, label: "Redo", keys: "mod+shift+z" },
]
  + Mark.all.map(mark => Command {
    id: StudioOrder.pick(mark),
    label: mark.label,
    keys: "{Int(mark) + 1}",
  })

var listener = shortcuts.Listener()
var last_press_ms = 0.0

// The winding keys that are down, by their places on the keyboard.
var holds = Map<Text, Hold>()

pub fn press(event: KeyEvent) {
  as_latin = KeyEvent { ..event, key: key_meant(event.key, event.code) }
  if studio.is_open { return press_in_studio(as_latin) }
  order = @listener.press(as_latin, main_keys + other_keys) else return
  is_too_soon = event.time_stamp - @last_press_ms < repeat_ms
  if event.repeat and (is_too_soon or not may_repeat(order)) { return }
  @last_press_ms = event.time_stamp

  match order {
    :step(direction) => player.perform(:fresh(direction))
    :wind(way) => wind_by_key(event, way)
    :undo => player.undo()
    :redo => player.redo()
    :restart => player.restart()
    :hint => hints.ask()
  }
}

// A press begins a hold even if the last release wasn't heard, as when it was in another window.
fn wind_by_key(event: KeyEvent, way: Winding) {
  if not event.repeat { release(event) }
  hold = player.wind(@holds.get(event.code) else Hold {}, way)
  @holds[event.code] = hold
}

pub fn release(event: KeyEvent) { _ = @holds.swap_remove(event.code) }

fn press_in_studio(event: KeyEvent) {
  order = @listener.press(event, studio_keys) else return
  match order {
    :undo => studio.undo()
    :redo => studio.redo()
    :pick(mark) => studio.pick_brush(mark)
  }
}

// A key that types a letter from A to Z is that letter. Any other in a letter's place is the letter
// that a US keyboard has there, which is what the browser's code for the place ends in.
fn key_meant(typed: Str, code: Str) -> Text {
  if typed.bytes is ['a'..='z' | 'A'..='Z'] { return typed }
  letter = code.strip_prefix("Key") else return typed
  letter.lower_ascii()
}

// A fresh step doesn't repeat, or a heavy finger would drain the battery.
fn may_repeat(order: Order) -> Bool { order is :wind(_) | :undo | :redo }

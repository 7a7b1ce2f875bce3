// Turns a pointer that circles the hub into whole cells of tape.
import math { tau }

pub const cells_per_turn = 4.0

// The tape moves a little past halfway to the next cell, so a shaky hand doesn't wind to and fro.
const tipping_point = 0.65

// This near the hub, the smallest movement would count as half a turn.
const dead_zone = 22.0

// `twist` is how far the pencil has been turned past the tape, in cells.
pub data Crank { angle: F64? = none, twist: F64 = 0.0 }

// Takes the pointer's offset from the hub, and returns the cells to wind. Clockwise is forward.
pub fn Crank.turn_to(edit self, x: F64, y: F64) -> Int {
  if x.hypot(y) < dead_zone {
    @angle = none
    return 0
  }

  angle = y.atan2(x)
  previous = replace(edit @angle, angle) else return 0
  turns = (angle - previous) / tau
  @twist += (turns - turns.round()) * cells_per_turn
  if @twist.abs() < tipping_point { return 0 }

  cells = @twist.round()
  @twist -= cells
  cells.to_int() else panic("the pointer has no position")
}

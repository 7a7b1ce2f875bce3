import ./grid { Direction }

const shortest_swipe = 28.0

// The step that a drag of this many pixels asks for. A tap, or nearly one, asks for none.
pub fn swipe_direction(dx: F64, dy: F64) -> Direction? {
  if dx.hypot(dy) < shortest_swipe { return none }
  if dx.abs() > dy.abs() {
    return if dx > 0.0 { :right } else { :left }
  }

  if dy > 0.0 { :down } else { :up }
}

expect swipe_direction(-40.0, 30.0) == :left and swipe_direction(-30.0, 40.0) == :down

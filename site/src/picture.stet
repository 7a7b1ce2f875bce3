// Draws a sketch as the game would, even one that couldn't be played. Nothing has moved yet, and
// every gate is drawn shut.
import ./pieces { CratePiece, Robot }
import ./room { Crate }
import ./sketch { read_plan, spots_of }
import ./tiles { Ground, bounds_of }

pub view Picture(sketch: Str) {
  live plan = read_plan(sketch.lines())

  <svg viewBox={bounds_of(@plan).view_box()} aria-hidden="true">
    <Ground plan={@plan} collapsed={[]} held_plates={[]} open_gates={[]}/>
    for spot in spots_of(sketch.lines(), :crate) key spot { <CratePiece crate={Crate { spot }}/> }
    if spots_of(sketch.lines(), :robot) is [spot] {
      <Robot spot={spot} status={:playing} stride={none} beat={0} counter={0}/>
    }
  </svg>
}

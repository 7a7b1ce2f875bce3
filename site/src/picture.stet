// Draws a sketch as the game would, even one that couldn't be played.
import ./grid { Spot }
import ./pieces { CratePiece, Robot }
import ./room { Crate }
import ./sketch { read_plan, spots_of }
import ./tiles { Ground, tile_size }

const corner = -tile_size / 2

pub view Picture(sketch: Str) {
  live plan = read_plan(sketch.lines())
  live width = @plan.width() * tile_size
  live height = @plan.height() * tile_size

  <svg viewBox="{corner} {corner} {@width} {@height}" aria-hidden="true">
    for y, row in @plan.rows key y {
      for x in 0..row.size { <Ground plan={@plan} spot={Spot { x, y }}/> }
    }
    for spot in spots_of(sketch.lines(), :crate) key spot { <CratePiece crate={Crate { spot }}/> }
    if spots_of(sketch.lines(), :robot) is [spot] {
      <Robot spot={spot} status={:playing} stride={none} beat={0} counter={0}/>
    }
  </svg>
}

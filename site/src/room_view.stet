import ./grid { Spot }
import ./pieces { CratePiece, Robot }
import ./player
import ./spoken { describe_square }
import ./swipe { swipe_direction }
import ./tiles { Square, tile_size }
import ./trail { Trail }

// Squares are placed by their centers, so the drawing begins half a square before zero.
const corner = -tile_size / 2

type Press { pointer: Int, x: F64, y: F64 }

pub view RoomView() {
  var press: Press? = none
  live room = player.current.room
  live width = @room.plan.width() * tile_size
  live height = @room.plan.height() * tile_size

  fn finish_swipe(event: PointerEvent) {
    start = @press else return
    if start.pointer != event.id { return }
    @press = none
    step = swipe_direction(event.x - start.x, event.y - start.y) else return
    player.perform(:fresh(step))
  }

  <svg
    class="room"
    viewBox="{corner} {corner} {@width} {@height}"
    role="img"
    aria-label="The room. The robot is in column {@room.robot.x + 1}, row {@room.robot.y + 1}."
    on.pointerdown={if event.touch { @press = Press { pointer: event.id, x: event.x, y: event.y } }}
    on.pointerup={finish_swipe(event)}
    on.pointercancel={@press = none}
  >
    <rect class="slab" x={corner} y={corner} width={@width} height={@height} rx="12"/>
    for y, row in @room.plan.rows key y {
      for x in 0..row.size { <Square room={@room} spot={Spot { x, y }}/> }
    }
    <Crates/>
    <Trail game={player.current} move={:rewind}/>
    <Trail game={player.current} move={:play}/>
    <Robot
      spot={@room.robot}
      status={player.status}
      stride={player.report?.stride}
      beat={player.beat}
      counter={player.current.counter}
    />
  </svg>
}

// A screen reader reads this when it's asked to. It has no headers, so that the rows and columns
// that a screen reader counts are the room's own.
pub view RoomInWords() {
  live room = player.current.room

  <div class="sr-only">
    <table>
      <caption>"The room, row by row"</caption>
      <tbody>
        for y, row in @room.plan.rows key y {
          <tr>
            for x in 0..row.size { <td>{describe_square(@room, Spot { x, y })}</td> }
          </tr>
        }
      </tbody>
    </table>
  </div>
}

// Sunk crates are drawn first, so that another crate can slide over them.
view Crates() {
  live crates = player.current.room.crates
  live order = List.filled_by(@crates.size, i => i).sorted_by(i => not @crates[i].is_sunk)

  for i in @order { <CratePiece crate={@crates[i]}/> }
}

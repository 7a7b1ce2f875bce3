import ./grid { Spot }
import ./pieces { CratePiece, Robot }
import ./player
import ./room { Room }
import ./spoken { describe_square }
import ./swipe { swipe_direction }
import ./tiles { Ground, bounds_of }
import ./trail { Trail }

type Press { pointer: Int, x: F64, y: F64 }

pub view RoomView() {
  var press: Press? = none
  live room = player.current.room
  live bounds = bounds_of(@room.plan.value)

  fn finish_swipe(event: PointerEvent) {
    start = @press else return
    if start.pointer != event.id { return }
    @press = none
    step = swipe_direction(event.x - start.x, event.y - start.y) else return
    player.perform(:fresh(step))
  }

  <svg
    class="room"
    viewBox={@bounds.view_box()}
    role="img"
    aria-label="The room. The robot is in column {@room.robot.x + 1}, row {@room.robot.y + 1}."
    on.pointerdown={if event.touch { @press = Press { pointer: event.id, x: event.x, y: event.y } }}
    on.pointerup={finish_swipe(event)}
    on.pointercancel={@press = none}
  >
    <rect
      class="slab"
      x={@bounds.corner}
      y={@bounds.corner}
      width={@bounds.width}
      height={@bounds.height}
      rx="12"
    />
    <Ground
      plan={@room.plan.value}
      collapsed={@room.collapsed}
      held_plates={@room.plan.plates.filter(plate => @room.has_crate(plate))}
      open_gates={open_gates(@room)}
    />
    <Crates/>
    <Trail game={player.current} move={:rewind}/>
    <Trail game={player.current} move={:play}/>
    <Robot
      spot={@room.robot}
      status={player.status}
      stride={player.report?.stride}
      beat={player.beat}
      counter={player.current.counter}
    />
  </svg>
}

fn open_gates(room: Room) -> List<Spot> {
  var open = List<Spot>()
  for y, row in room.plan.rows {
    for x, tile in row {
      if tile == :gate and not room.is_solid(Spot { x, y }) { open.push(Spot { x, y }) }
    }
  }

  open
}

// A screen reader reads this when it's asked to. It has no headers, so that the rows and columns
// that a screen reader counts are the room's own.
pub view RoomInWords() {
  live room = player.current.room

  <div class="sr-only">
    <table>
      <caption>"The room, row by row"</caption>
      <tbody>
        for y, row in @room.plan.rows key y {
          <tr>
            for x in 0..row.size { <td>{describe_square(@room, Spot { x, y })}</td> }
          </tr>
        }
      </tbody>
    </table>
  </div>
}

// Sunk crates are drawn first, so that another crate can slide over them.
view Crates() {
  live crates = player.current.room.crates
  live order = List.filled_by(@crates.size, i => i).sorted_by(i => not @crates[i].is_sunk)

  for i in @order { <CratePiece crate={@crates[i]}/> }
}

import ./grid { Spot }
import ./pieces { CratePiece, Robot }
import ./player
import ./tiles { Square, tile_size }
import ./trail { Trail }

// Squares are placed by their centers, so the drawing begins half a square before zero.
const corner = -tile_size / 2

pub view RoomView() {
  live room = player.current.room
  live width = @room.plan.width() * tile_size
  live height = @room.plan.height() * tile_size

  <svg
    class="room"
    viewBox="{corner} {corner} {@width} {@height}"
    role="img"
    aria-label="The room. The robot is in column {@room.robot.x + 1}, row {@room.robot.y + 1}."
  >
    <rect class="slab" x={corner} y={corner} width={@width} height={@height} rx="12"/>
    for y, row in @room.plan.rows key y {
      for x in 0..row.size { <Square room={@room} spot={Spot { x, y }}/> }
    }
    <Crates/>
    <Trail game={player.current} move={:rewind}/>
    <Trail game={player.current} move={:play}/>
    <Robot
      spot={@room.robot}
      status={player.status}
      stride={player.report?.stride}
      beat={player.beat}
    />
  </svg>
}

// Sunk crates are drawn first, so that another crate can slide over them.
view Crates() {
  live crates = player.current.room.crates
  live order = List.filled_by(@crates.size, i => i).sorted_by(i => not @crates[i].is_sunk)

  for i in @order { <CratePiece crate={@crates[i]}/> }
}

import ./album
import ./crank { Crank, cells_per_turn }
import ./pencil { Pencil }
import ./player { Hold }
import ./ribbon { Ribbon }
import ./shell { Shell, drawing_width, hub_x, hub_y }
import ./tape { Tape }

const resting_degrees = 140.0

// The reels close about two thirds of the distance to the tape's true place in this long.
const glide_ms = 55.0

// The pointer that holds the pencil. Any other finger is ignored until it lets go.
type Grip { pointer: Int, crank: Crank = Crank {}, hold: Hold = Hold {} }

pub view Cassette() {
  var wound = F64(player.current.counter)
  var grip: Grip? = none
  live tape = player.current.tape
  live goal = F64(player.current.counter) + (@grip?.crank.twist else 0.0)
  live degrees = @wound * 360.0 / cells_per_turn

  // A move takes effect at once. Only the drawing lags, so no key press ever has to wait.
  task glide {
    run while @wound != @goal

    var last_frame = await Window.next_frame()
    loop {
      now = await Window.next_frame()
      gap = (@goal - @wound) * ((last_frame - now) / glide_ms).exp()
      last_frame = now
      @wound = if gap.abs() < 0.005 { @goal } else { @goal - gap }
    }
  }

  fn grab(event: PointerEvent) {
    if @grip is not none or event.button != 0 { return }
    @grip = Grip { pointer: event.id }
    turn(event)
  }

  fn turn(event: PointerEvent) {
    var held = @grip else return
    if held.pointer != event.id { return }
    scale = drawing_width / event.width
    cells = held.crank.turn_to(event.x * scale - hub_x, event.y * scale - hub_y)
    for _ in 0..cells.abs() {
      held.hold = player.wind(held.hold, if cells > 0 { :play } else { :rewind })
    }

    @grip = if player.status == :playing { held } else { none }
  }

  fn release(event: PointerEvent) {
    if @grip?.pointer == event.id { @grip = none }
  }

  <svg
    class="cassette"
    class.held={@grip is not none}
    viewBox="0 0 {drawing_width} 396"
    role="img"
    aria-label={describe(@tape)}
    on.pointerdown={grab(event)}
    on.pointermove={turn(event)}
    on.pointerup={release(event)}
    on.pointercancel={release(event)}
  >
    <g transform="translate({drawing_width / 2.0} 340)"><Ribbon tape={@tape} wound={@wound}/></g>
    <Shell
      title={player.track.title}
      code={album.code(player.track_index)}
      is_homemade={player.track.is_on_side_c()}
      degrees={@degrees}
    />
    <g transform="translate({hub_x} {hub_y})"><Pencil degrees={resting_degrees + @degrees}/></g>
  </svg>
}

fn describe(tape: Tape) -> Text {
  steps = tape.cells.map(cell => cell?.name else "blank").join(", ")
  "The tape reads {steps}. The head is on cell {tape.head + 1}."
}

import ./album
import ./player
import ./ribbon { Ribbon }
import ./shell { Shell }
import ./tape { Tape }

const degrees_per_cell = 90.0

// The reels close about two thirds of the distance to the tape's true place in this long.
const glide_ms = 55.0

pub view Cassette() {
  var wound = 0.0
  live tape = player.current.tape
  live goal = F64(player.current.counter)

  // A move takes effect at once. Only the drawing lags, so no key press ever has to wait.
  task glide {
    run while @wound != @goal

    var last_frame = await Window.next_frame()
    loop {
      now = await Window.next_frame()
      gap = (@goal - @wound) * ((last_frame - now) / glide_ms).exp()
      last_frame = now
      @wound = if gap.abs() < 0.005 { @goal } else { @goal - gap }
    }
  }

  <svg class="cassette" viewBox="0 0 480 396" role="img" aria-label={describe(@tape)}>
    <g transform="translate(240 340)"><Ribbon tape={@tape} wound={@wound}/></g>
    <Shell
      title={player.track.title}
      code={album.code(player.track_index)}
      cell_count={@tape.cells.size}
      degrees={@wound * degrees_per_cell}
    />
  </svg>
}

fn describe(tape: Tape) -> Text {
  steps = tape.cells.map(cell => cell?.name else "blank").join(", ")
  "The tape reads {steps}. The head is on cell {tape.head + 1}."
}

// The loop of tape, pulled out of the cassette so that all of its cells can be read.
import ./arrow { Arrow }
import ./tape { Tape }

const cell_width = 64.0

// `wound` is the game's counter as it's drawn, which is between two cells while the tape slides.
pub view Ribbon(tape: Tape, wound: F64) {
  live size = tape.cells.size
  live width = F64(@size) * cell_width
  live cells_behind = @size / 2
  live head_x = (F64(@cells_behind) + 0.5) * cell_width
  live first = whole(wound.floor()) - @cells_behind
  live last = whole(wound.ceil()) - @cells_behind + @size - 1

  for side in [-1, 1] {
    <path
      class="slack"
      transform="scale({side} 1) translate({@width / 2.0 - 1.0} 0)"
      d="M0-30C26-30 20-56-44-76h16C58-58 56 30 0 30z"
    />
  }

  <g transform="translate({-@width / 2.0} 0)">
    <clipPath id="ribbon"><rect y="-30" width={@width} height="60"/></clipPath>
    <rect class="oxide" y="-30" width={@width} height="60"/>
    <g class="cells">
      for place in @first..=@last {
        index = place.floor_mod(@size)
        <g
          class="cell"
          class.blank={tape.cells[index] is none}
          transform="translate({@head_x + (F64(place) - wound) * cell_width} 0)"
        >
          <rect x="-27" y="-24" width="54" height="48" rx="7"/>
          <text x="-23" y="-12">"{index + 1}"</text>
          <Arrow step={tape.cells[index]}/>
        </g>
      }
    </g>
    <g class="head" transform="translate({@head_x} 0)">
      <rect class="frame" x="-32" y="-31" width="64" height="62" rx="10"/>
      <path d="M-26 31h52v12q0 8-8 8h-36q-8 0-8-8z"/>
      <text y="45">"HEAD"</text>
    </g>
  </g>
}

fn whole(number: F64) -> Int { number.to_int() else panic("the counter is out of range") }

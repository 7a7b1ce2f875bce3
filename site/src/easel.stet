// The draft's room, to paint on. A clear button lies over each square, for the keyboard and for
// screen readers.
import ./click { is_from_keyboard }
import ./grid { Direction, Spot }
import ./picture { Picture }
import ./puzzle { Puzzle }
import ./studio

// The pointer that's painting. Any other finger is ignored until it lets go.
type Stroke { pointer: Int, last: Spot }

pub view Easel(puzzle: Puzzle) {
  var stroke: Stroke? = none
  var last_focused = Spot { x: 0, y: 0 }
  live cursor = Spot {
    x: min(@last_focused.x, puzzle.width - 1),
    y: min(@last_focused.y, puzzle.height - 1),
  }

  fn begin_stroke(event: PointerEvent) {
    if @stroke is not none or event.button != 0 { return }
    spot = square_under(event, puzzle)
    @stroke = Stroke { pointer: event.id, last: spot }
    studio.paint(spot)
  }

  // A quick drag is heard only every few squares.
  fn carry_on(event: PointerEvent) {
    Stroke { pointer, last } = @stroke else return
    if pointer != event.id { return }
    spot = square_under(event, puzzle)
    for passed in last.line_to(spot) { studio.paint(passed) }
    @stroke = Stroke { pointer, last: spot }
  }

  fn end_stroke(event: PointerEvent) {
    if @stroke?.pointer != event.id { return }
    @stroke = none
    studio.end_run()
  }

  fn move_cursor(direction: Direction) {
    next = @cursor.toward(direction)
    if puzzle.has_square(next) { Window.focus("square-{next.x}-{next.y}") }
  }

  <div class="easel">
    <div
      class="board"
      role="group"
      aria-label="The room. The arrow keys move, and Space paints."
      style.--columns="{puzzle.width}"
      style.--rows="{puzzle.height}"
      on.pointerdown={begin_stroke(event)}
      on.pointermove={carry_on(event)}
      on.pointerup={end_stroke(event)}
      on.pointercancel={end_stroke(event)}
      on.keydown.up.prevent={move_cursor(:up)}
      on.keydown.down.prevent={move_cursor(:down)}
      on.keydown.left.prevent={move_cursor(:left)}
      on.keydown.right.prevent={move_cursor(:right)}
    >
      <Picture sketch={puzzle.sketch()}/>
      <div class="squares">
        for y in 0..puzzle.height {
          for x in 0..puzzle.width {
            spot = Spot { x, y }
            <button
              class="plain"
              id="square-{x}-{y}"
              aria-label="Row {y + 1}, column {x + 1}: {puzzle.mark(spot).label.lower_ascii()}"
              tabindex={if spot == @cursor { 0 } else { -1 }}
              on.focus={@last_focused = spot}
              on.click={
                // A pointer has already painted, as it went down.
                if is_from_keyboard(event.click_count) {
                  studio.paint(spot)
                  studio.end_run()
                }
              }
            ></button>
          }
        }
      </div>
    </div>
  </div>
}

fn square_under(event: PointerEvent, puzzle: Puzzle) -> Spot {
  Spot {
    x: part_at(event.x / event.width, puzzle.width),
    y: part_at(event.y / event.height, puzzle.height),
  }
}

fn part_at(fraction: F64, parts: Int) -> Int {
  (fraction * F64(parts)).floor().to_int() else panic("the room has no size")
}

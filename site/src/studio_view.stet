import icons { Icon }
import ./easel { Easel }
import ./picture { Picture }
import ./puzzle { Height, Mark, Puzzle, Width, least_side, most_height, most_width }
import ./studio { Draft }

pub view Studio(draft: Draft) {
  <main>
    <div class="heading">
      <h2>"Studio"</h2>
      <button class="ghost" aria-label="Leave the studio" on.click={studio.close()}>
        <Icon name={icons.x}/><span class="wide-only">"Leave"</span>
      </button>
    </div>
    <Easel puzzle={draft.puzzle}/>
    <p class="answer" role="status">{studio.message}</p>
    <div class="desk">
      <Palette/>
      <Sizes puzzle={draft.puzzle}/>
      <Tools/>
    </div>
  </main>
}

view Palette() {
  <div class="palette" role="group" aria-label="Paint">
    <p>"Paint: " <b>{studio.brush.label}</b></p>
    for mark in Mark.all {
      <button
        class="plain swatch"
        aria-label={mark.label}
        aria-pressed={if mark == studio.brush { "true" } else { "false" }}
        on.click={studio.pick_brush(mark)}
      >
        <i><Picture sketch="{Char(mark.symbol)}"/></i>
        <span>{mark.label}</span>
      </button>
    }
  </div>
}

view Sizes(puzzle: Puzzle) {
  <div class="sizes">
    <Number label="Width" least={least_side} most={most_width} number={puzzle.width} on.pick={studio.resize(value, puzzle.height)}/>
    <Number label="Height" least={least_side} most={most_height} number={puzzle.height} on.pick={studio.resize(puzzle.width, value)}/>
  </div>
}

view Number(label: Str, least: Int, most: Int, number: Int, on.pick: Int) {
  <label>
    {label}
    <select value={number} on.change={on.pick(value)}>
      for choice in least..=most { <option value="{choice}">"{choice}"</option> }
    </select>
  </label>
}

view Tools() {
  <div class="tools">
    <button class="ghost" disabled={not studio.can_undo} on.click={studio.undo()}>
      <Icon name={icons.undo_2}/>"Undo"
    </button>
    <button class="ghost" disabled={not studio.can_redo} on.click={studio.redo()}>
      <Icon name={icons.redo_2}/>"Redo"
    </button>
  </div>
}

import icons { Icon }
import ./arrow { Arrow }
import ./easel { Easel }
import ./grid { Direction }
import ./picture { Picture }
import ./puzzle { Puzzle, least_side, most_bars, most_cells, most_height, most_width }
import ./status_line { StatusLine }
import ./studio { Draft }
import ./symbols { Mark }

pub view Studio(draft: Draft) {
  <main>
    <div class="heading">
      <h2>"Studio"</h2>
      <input
        aria-label="Title"
        aria-invalid={if studio.has_bad_title { "true" } else { "false" }}
        placeholder="Title"
        dir="auto"
        autocomplete="off"
        value={draft.title}
        on.input={studio.set_title(value)}
        on.blur={studio.end_typing()}
      />
      <button class="ghost" aria-label="Leave the studio" on.click={studio.close()}>
        <Icon name={icons.x}/><span class="wide-only">"Leave"</span>
      </button>
    </div>
    <Easel puzzle={draft.puzzle}/>
    <StatusLine class="answer" is_urgent={true}>{studio.message}</StatusLine>
    <div class="desk">
      <Palette/>
      <Sizes puzzle={draft.puzzle}/>
      <Cells cells={draft.puzzle.cells}/>
      <Tools/>
    </div>
  </main>
}

view Palette() {
  <div class="palette" role="group" aria-label="Paint">
    <p>"Paint: " <b>{studio.brush.label}</b></p>
    for mark in Mark.all {
      <button
        class="plain swatch"
        aria-label={mark.label}
        aria-pressed={if mark == studio.brush { "true" } else { "false" }}
        on.click={studio.pick_brush(mark)}
      >
        <i><Picture sketch="{Char(mark.symbol)}"/></i>
        <span>{mark.label}</span>
      </button>
    }
  </div>
}

view Sizes(puzzle: Puzzle) {
  <div class="sizes">
    <Number
      label="Width"
      least={least_side}
      most={most_width}
      number={puzzle.width}
      on.pick={studio.resize(value, puzzle.height)}
    />
    <Number
      label="Height"
      least={least_side}
      most={most_height}
      number={puzzle.height}
      on.pick={studio.resize(puzzle.width, value)}
    />
    <Number
      label="Cells"
      least={1}
      most={most_cells}
      number={puzzle.cells.size}
      on.pick={studio.set_length(value)}
    />
    <Number
      label="Battery"
      least={1}
      most={most_bars}
      number={puzzle.battery}
      on.pick={studio.set_battery(value)}
    />
  </div>
}

view Number(label: Str, least: Int, most: Int, number: Int, on.pick: Int) {
  <label>
    {label}
    <select value={number} on.change={on.pick(value)}>
      for choice in least..=most { <option value="{choice}">"{choice}"</option> }
    </select>
  </label>
}

view Cells(cells: [Direction?]) {
  <div class="tape" role="group" aria-label="The tape. Press a cell to change its step.">
    <p>"Tape"</p>
    <div class="oxide">
      for index, cell in cells key index {
        <button
          class="plain cell"
          class.blank={cell is none}
          aria-label="Cell {index + 1}: {cell?.name else "blank"}"
          on.click={studio.turn_cell(index)}
        >
          <svg viewBox="-20 -20 40 40" aria-hidden="true"><Arrow step={cell}/></svg>
        </button>
      }
    </div>
  </div>
}

view Tools() {
  <div class="tools">
    <button class="ghost" disabled={not studio.can_undo} on.click={studio.undo()}>
      <Icon name={icons.undo_2}/>"Undo"
    </button>
    <button class="ghost" disabled={not studio.can_redo} on.click={studio.redo()}>
      <Icon name={icons.redo_2}/>"Redo"
    </button>
    <button class="key check" on.click={studio.check()}>"Check"</button>
    <button class="key save" on.click={studio.check(saves: true)}>"Save"</button>
  </div>
}

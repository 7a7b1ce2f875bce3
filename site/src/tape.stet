// The loop of tape. It knows nothing of the room, so it can't tell whether a step was blocked.
import ./grid { Direction }

// A cell holds one step, or none if nothing has been recorded on it yet.
pub type Tape { pub readonly cells: List<Direction?>, pub readonly head: Int }
  claim 0 <= @head < @cells.size

pub fn Tape.new(take cells: List<Direction?>) -> Tape {
  require not cells.is_empty()
  claim result.cells == cells and result.head == 0

  Tape { cells, head: 0 }
}

fn Tape.cell_ahead(self) -> Int {
  claim result == (@head + 1) % @cells.size

  if @head + 1 == @cells.size { 0 } else { @head + 1 }
}

fn Tape.cell_behind(self) -> Int {
  claim 0 <= result < @cells.size and (result + 1) % @cells.size == @head

  if @head == 0 { @cells.size - 1 } else { @head - 1 }
}

// The step that playing would perform.
pub fn Tape.next_step(self) -> Direction? { @cells[@head] }

// The step that rewinding would perform.
pub fn Tape.step_back(self) -> Direction? {
  step = try @cells[@cell_behind()]
  step.opposite()
}

pub fn Tape.record(edit self, step: Direction) {
  claim @cells.size == old @cells.size and @cells[old @head] == step
  claim every i in 0..@cells.size { i == old @head or @cells[i] == (old @cells)[i] }
  claim @head == old @cell_ahead()

  @cells[@head] = step
  @head = @cell_ahead()
}

pub fn Tape.play(edit self) -> Direction? {
  claim @cells == old @cells and @head == old @cell_ahead()
  claim result == @cells[old @head]

  step = @next_step()
  @head = @cell_ahead()
  step
}

pub fn Tape.rewind(edit self) -> Direction? {
  claim @cells == old @cells and @head == old @cell_behind()
  claim result == @cells[@head].map(step => step.opposite())

  step = @step_back()
  @head = @cell_behind()
  step
}

spec fn after_recording(tape: Tape, steps: [Direction]) -> Tape {
  claim result.cells.size == tape.cells.size

  last = steps.last() else return tape
  var wound = after_recording(tape, steps[..steps.size - 1])
  wound.record(last)
  wound
}

spec fn after_rewinding(tape: Tape, times: Int) -> Tape {
  claim result.cells == tape.cells
  claim if 0 <= times <= tape.cells.size { result.head == cells_back(tape, times) }

  if times <= 0 { return tape }
  var wound = after_rewinding(tape, times - 1)
  _ = wound.rewind()
  wound
}

spec fn cells_back(tape: Tape, count: Int) -> Int {
  if count <= tape.head { tape.head - count } else { tape.head - count + tape.cells.size }
}

// Whatever was recorded, rewinding gives the opposite steps in reverse order, for as many of them
// as the loop can hold.
pub proof fn rewinding_reverses(tape: Tape, steps: [Direction], rewinds: Int) {
  require 0 <= rewinds < min(steps.size, tape.cells.size)
  claim after_rewinding(after_recording(tape, steps), rewinds).step_back()
    == steps[steps.size - 1 - rewinds].opposite()

  // Each rewind reaches one cell further back, and that cell still holds the step of that age.
  recent_steps_are_kept(tape, steps, rewinds + 1)
}

proof fn recent_steps_are_kept(tape: Tape, steps: [Direction], age: Int) {
  require 1 <= age <= min(steps.size, tape.cells.size)

  spec wound = after_recording(tape, steps)
  claim wound.cells[cells_back(wound, age)] == steps[steps.size - age]

  if age > 1 {
    recent_steps_are_kept(tape, steps[..steps.size - 1], age - 1)
  }
}

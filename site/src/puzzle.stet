// A room, a tape and a battery as they're drawn in the studio, where the room may be unfinished.
import ./game { Game }
import ./grid { Direction, Spot }
import ./sketch { read_game }
import ./symbols { Mark, cell_for, letter_for, mark_for }

pub const least_side = 3
pub const most_width = 10
pub const most_height = 7
pub const most_crates = 4
pub const most_cells = 6
pub const most_bars = 5

pub type Width = Int where least_side <= it <= most_width
pub type Height = Int where least_side <= it <= most_height
pub type Length = Int where 1 <= it <= most_cells
pub type Bars = Int where 1 <= it <= most_bars

// The squares are listed row by row. A puzzle can be written in only one way, so two are equal just
// when their rooms, tapes and batteries are.
pub type Puzzle {
  pub readonly width: Width,
  pub readonly height: Height,
  pub readonly squares: List<Mark>,
  pub readonly cells: List<Direction?>,
  pub readonly battery: Bars,
}
  claim @squares.size == @width * @height and has_few_enough(@squares)
  claim 1 <= @cells.size <= most_cells

fn has_few_enough(squares: [Mark]) -> Bool {
  squares.count(mark => mark == :robot) <= 1
    and squares.count(mark => mark == :crate) <= most_crates
}

pub fn bare_floor() -> Puzzle {
  squares = List.filled(7 * 5, Mark.floor)
  Puzzle { width: 7, height: 5, squares, cells: [none, none, none], battery: 3 }
}

pub fn Puzzle.has_square(self, spot: Spot) -> Bool {
  0 <= spot.x < @width and 0 <= spot.y < @height
}

fn Puzzle.index_of(self, spot: Spot) -> Int { spot.y * @width + spot.x }

pub fn Puzzle.mark(self, spot: Spot) -> Mark {
  if @has_square(spot) { @squares[@index_of(spot)] } else { :wall }
}

// Returns false for one crate too many.
pub fn Puzzle.paint(edit self, spot: Spot, brush: Mark) -> Bool {
  require @has_square(spot)
  spec is_full = old @squares.count(mark => mark == :crate) == most_crates
  claim result == not (brush == :crate and is_full and old @mark(spot) != :crate)
  claim if result { @mark(spot) == brush } else { self == old self }
  claim @width == old @width and @height == old @height
  claim @cells == old @cells and @battery == old @battery

  // No other square changes, except that the robot leaves floor behind when it's moved.
  claim every i, mark in old @squares {
    i == @index_of(spot)
      or @squares[i] == if mark == :robot and brush == :robot { :floor } else { mark }
  }

  if @mark(spot) == brush { return true }
  if brush == :crate and @squares.count(mark => mark == :crate) == most_crates { return false }
  if brush == :robot and @squares.find(:robot) is some(left) { @squares[left] = :floor }
  @squares[@index_of(spot)] = brush
  true
}

pub fn Puzzle.resize(edit self, width: Width, height: Height) {
  claim @width == width and @height == height
  claim @cells == old @cells and @battery == old @battery

  var squares = List<Mark>()
  for y in 0..height {
    invariant squares.size == y * width
    invariant has_no_more(squares, @squares[..min(y, @height) * @width])

    if y < @height {
      squares.extend(@squares[y * @width..y * @width + min(width, @width)])
    }

    squares.grow_by((y + 1) * width - squares.size, :floor)
  }

  @squares = squares
  @width = width
  @height = height
}

spec fn has_no_more(squares: [Mark], source: [Mark]) -> Bool {
  squares.count(mark => mark == :robot) <= source.count(mark => mark == :robot)
    and squares.count(mark => mark == :crate) <= source.count(mark => mark == :crate)
}

pub fn Puzzle.set_length(edit self, length: Length) {
  claim @cells.size == length
  claim every i, cell in @cells {
    cell == if i < old @cells.size { (old @cells)[i] } else { none }
  }

  @cells.truncate(length)
  @cells.grow_by(length - @cells.size, none)
}

// A cell goes from blank round the four steps, clockwise from up, and back to blank.
pub fn Puzzle.turn_cell(edit self, index: Int) {
  @cells[index] = match @cells[index] {
    none => :up
    some(step) => Direction.all.get(Int(step) + 1)
  }
}

pub fn Puzzle.set_battery(edit self, bars: Bars) { @battery = bars }

// This is none if anything is outside the limits.
pub fn puzzle_of(width: Int, height: Int, room: [u8], tape: [u8], battery: Int) -> Puzzle? {
  squares = room.filter_map(mark_for)
  cells = tape.filter_map(cell_for)
  if squares.size != room.size or cells.size != tape.size { return none }
  (across, down) = (try Width.of(width), try Height.of(height))
  if squares.size != across * down or not has_few_enough(squares) { return none }
  if not (1 <= cells.size <= most_cells) { return none }
  Puzzle { width: across, height: down, squares, cells, battery: try Bars.of(battery) }
}

// The room and the tape, in the symbols of symbols.stet.
pub fn Puzzle.room_symbols(self) -> List<u8> { @squares.map(mark => u8(mark.symbol)) }
pub fn Puzzle.tape_letters(self) -> List<u8> { @cells.map(letter_for) }

pub fn Puzzle.sketch(self) -> Text {
  @room_symbols().chunks(@width).map(row => row.utf8_lossy()).join("\n")
}

pub fn Puzzle.tape_sketch(self) -> Text { @tape_letters().utf8_lossy() }

// The game as it begins. The room has to have its robot by now.
pub fn Puzzle.start(self) -> Game {
  claim result == Game(result.room, result.tape, @battery)

  read_game(@sketch(), @tape_sketch(), @battery)
}

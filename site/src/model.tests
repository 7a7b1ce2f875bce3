// A slow, plain model of the whole game, written from the rules in README.md. It reads a track's
// text for itself and calls none of the game's code, so that no slip can be in both.
import random { Rng }
import ./game { Move }
import ./grid { Spot }
import ./room { Status }
import ./track { Track }

pub const every_move: List<Move> = [
  :fresh(:up), :fresh(:down), :fresh(:left), :fresh(:right), :play, :rewind,
]

// The rows are laid end to end inside a border of wall, so a square is an index and a step is an
// offset. The ground is simply redrawn when it gives way or is filled in.
pub data Model {
  width: Int,
  ground: List<u8>,
  crates: List<Int>,
  robot: Int,
  cells: List<Int> = [],
  head: Int = 0,
  charge: Int,
}

pub fn Model.new(track: Track) -> Model {
  rows = track.room.lines()
  width = rows[0].size + 2
  border = "#".repeat(width + 1)
  ground = concat([border, rows.join("##"), border])
  crates = List.filled_by(ground.size, at => at).filter(at => ground[at] == '$')
  robot = ground.find('@') else panic("the room has no robot")
  var model = Model { width, ground, crates, robot, charge: track.battery }
  for letter in track.tape.bytes { model.cells.push(model.offset(letter)) }
  model
}

fn Model.offset(self, letter: u8) -> Int {
  match letter {
    'U' => -@width
    'D' => @width
    'L' => -1
    'R' => 1
    else => 0
  }
}

pub fn Model.spot(self, at: Int) -> Spot { Spot { x: at % @width - 1, y: at / @width - 1 } }

pub fn Model.status(self) -> Status {
  match @ground[@robot] {
    'E' => :escaped
    'O' => :fallen
    else => :playing
  }
}

pub fn Model.is_shut(self, at: Int) -> Bool {
  if @ground[at] != '=' { return @ground[at] == '#' }
  if at == @robot or @crates.has(at) { return false }
  @crates.count(crate => @ground[crate] == '_') < @ground.count(symbol => symbol == '_')
}

// What's on each square of a track's room, row by row, in the words that README.md gives.
pub fn Model.read_out(self, track: Track) -> List<Text> {
  var squares = List<Text>()
  for y, row in track.room.lines() {
    for x, drawn in row.bytes {
      at = (y + 1) * @width + x + 1
      ground = match @ground[at] {
        '#' => "wall"
        'E' => "exit"
        'O' => "hole"
        '%' => "cracked floor"
        '_' => "plate"
        '=' => if @is_shut(at) { "shut gate" } else { "open gate" }
        else => if drawn is 'O' | '%' { "filled hole" } else { "floor" }
      }

      on = if @ground[at] is 'O' | '=' { "in" } else { "on" }
      thing = if at == @robot { "robot" } else if @crates.has(at) { "crate" } else { "" }
      squares.push(if thing == "" { ground } else { "{thing} {on} {ground}" })
    }
  }

  squares
}

fn Model.walk(edit self, offset: Int) {
  ahead = @robot + offset
  if offset == 0 or @is_shut(ahead) { return }
  if @crates.find(ahead) is some(pushed) {
    beyond = ahead + offset
    if @is_shut(beyond) or @crates.has(beyond) { return }
    @crates[pushed] = beyond
    if @ground[beyond] == 'O' {
      @ground[beyond] = '.'
      @crates.remove(pushed)
    }
  }

  if @ground[@robot] == '%' { @ground[@robot] = 'O' }
  @robot = ahead
}

// This is none if the move isn't allowed.
pub fn Model.after(self, move: Move) -> Model? {
  if @status() != :playing { return none }
  var next = self
  if move is :fresh(step) {
    if @charge == 0 { return none }
    next.charge -= 1
    next.cells[@head] = @offset(step.name.upper_ascii()[0])
  }

  next.head = (@head + (if move == :rewind { -1 } else { 1 })).floor_mod(@cells.size)
  next.walk(if move == :rewind { -next.cells[next.head] } else { next.cells[@head] })
  next
}

pub data Cost { fresh_steps: Int, moves: Int }

// Tries every run of moves that has no fresh step, then every run that has one, and so on.
pub fn Model.cheapest_escape(self) -> Cost? {
  for charge in 0..=@charge {
    if fewest_moves(Model { ..self, charge }) is some(moves) {
      return Cost { fresh_steps: charge, moves }
    }
  }

  none
}

// Whether some way out would bring the fresh steps, counting those already spent, to par or less.
pub fn Model.can_earn_gold(self, track: Track) -> Bool {
  charge = track.par - (track.battery - @charge)
  charge >= 0 and fewest_moves(Model { ..self, charge }) is not none
}

// Unlike the solver, this skips a model only if it has seen one that's the same in every way.
fn fewest_moves(start: Model) -> Int? {
  var seen = Set<Model>(), queue = Deque<(Model, Int)>()
  queue.push_back((start, 0))
  while queue.pop_front() is some((model, moves)) {
    if model.status() == :escaped { return moves }
    for move in every_move {
      next = model.after(move) else continue
      if seen.add(next) { queue.push_back((next, moves + 1)) }
    }
  }

  none
}

// A room that's small and crowded, so that its features often meet. A hole or a gate tends to bar
// the exit, so that the crates matter. It may have no way out, and its par means nothing.
pub fn random_track(edit rng: Rng, battery: Size) -> Track {
  var squares = random_symbols(edit rng, "........$$%%%%O_=#", 10) + "@$".bytes
  rng.shuffle(edit squares)
  rows = squares.chunks(4).map(row => row.utf8_lossy())
  doorstep = random_symbols(edit rng, ".O=", 1).utf8_lossy()
  room = "{rows[0]}##\n{rows[1]}{doorstep}E\n{rows[2]}##"
  tape = random_symbols(edit rng, "URDL.", 1 + rng.below(4)).utf8_lossy()
  Track { title: "Random", note: "", tape, par: 0, battery, room }
}

fn random_symbols(edit rng: Rng, choices: Str, count: Int) -> List<u8> {
  List.filled_by(count, _ => choices[rng.below(choices.size)])
}

pub fn random_move(edit rng: Rng) -> Move { every_move[rng.below(every_move.size)] }

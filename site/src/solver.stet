// Finds the way out that takes the fewest fresh steps, and then the fewest moves. The search goes a
// slice at a time, so that a page can keep drawing while it runs.
import ./attempt { Attempt }
import ./game { Game, Move }
import ./grid { Direction, Spot }
import ./room { Crate }

const all_moves: List<Move> = [
  :play, :rewind, :fresh(:up), :fresh(:right), :fresh(:down), :fresh(:left),
]

// To get out, undo this many times, and then make these moves.
pub data Route { undos: Int, moves: List<Move> }

pub type Finding = found(Route) | no_way_out | still_looking

// All that decides where a game can go next. The cells are listed from the head onward, since it
// makes no difference which of them is called the first.
type Position { robot: Spot, crates: List<Crate>, collapsed: List<Spot>, cells: List<Direction?> }

fn position_of(game: Game) -> Position {
  room = game.room
  tape = game.tape
  Position {
    robot: room.robot,
    crates: room.crates,
    collapsed: room.collapsed.sorted_by(spot => (spot.x, spot.y)),
    cells: tape.cells[tape.head..] + tape.cells[..tape.head],
  }
}

// A move, and the index of the one before it. Leads share the beginnings of their trails.
type Link { move: Move, previous: Int? }

type Lead { game: Game, length: Int = 0, last_link: Int? = none }

fn is_cheaper(a: Lead, b: Lead) -> Bool { (a.game.spent, a.length) < (b.game.spent, b.length) }

pub type Search {
  attempt: Attempt,
  undos: Int = 0,
  leads: Heap<Lead> = Heap(),
  links: List<Link> = [],
  least_spent: Map<Position, Int> = Map(),
}

pub fn Search.new(take attempt: Attempt) -> Search {
  var search = Search { attempt }
  search.start_here()
  search
}

fn Search.start_here(edit self) { @leads.push(Lead { game: @attempt.game }, is_cheaper) }

// Follows up to this many leads.
pub fn Search.advance(edit self, effort: Int) -> Finding {
  for _ in 0..effort {
    if @leads.pop(is_cheaper) is some(lead) {
      if lead.game.room.status() == :escaped { return :found(@route_to(lead)) }
      @follow(lead)
    } else {
      if not @attempt.can_undo() { return :no_way_out }

      // All that has been seen is a dead end, so the search from one move earlier skips it.
      @attempt.undo()
      @undos += 1
      @start_here()
    }
  }

  :still_looking
}

fn Search.follow(edit self, lead: Lead) {
  edit least = @least_spent.get_or_insert(position_of(lead.game), Int.max_value())
  if least <= lead.game.spent { return }
  least = lead.game.spent

  for move in all_moves {
    if not lead.game.allows(move) { continue }
    var game = lead.game
    _ = game.perform(move)
    if game.room.status() == :fallen { continue }
    @leads.push(Lead { game, length: lead.length + 1, last_link: @links.size }, is_cheaper)
    @links.push(Link { move, previous: lead.last_link })
  }
}

fn Search.route_to(self, lead: Lead) -> Route {
  var moves = List<Move>(), link = lead.last_link
  while link is some(index) {
    moves.push(@links[index].move)
    link = @links[index].previous
  }

  Route { undos: @undos, moves: moves.reversed() }
}

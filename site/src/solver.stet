// Finds the way out that takes the fewest fresh steps, and then the fewest moves. The search goes a
// slice at a time, so that a page can keep drawing while it runs.
import ./attempt { Attempt, after_undos }
import ./coverage {
  better_games_move_better, following_misses_nothing, follows_one_lead, is_as_good, is_led_to,
  is_move_led_to, is_seen, misses_nothing, needs_at_least, way_out_costs_a_lead,
}
import ./game { Game, Move, after_all, is_same_track }
import ./position { Position, one_position_fits_alike_games, position_of }

const all_moves: List<Move> = [
  :play, :rewind, :fresh(:up), :fresh(:right), :fresh(:down), :fresh(:left),
]

// This takes a few milliseconds.
pub const leads_per_slice = 1500

// The limit for a check, or a hint on side C. It counts positions and not time, so every device
// gives the same answer.
pub const most_positions = 100_000

// To get out, undo this many times, and then make these moves.
pub data Route { undos: Int, moves: List<Move> }

pub type Finding = found(Route) | no_way_out | at_limit | still_looking

// A move, and the index of the one before it. Leads share the beginnings of their trails.
type Link { move: Move, previous: Int? }

pub type Lead { pub readonly game: Game, length: Int = 0, last_link: Int? = none }

fn is_cheaper(a: Lead, b: Lead) -> Bool { (a.game.spent, a.length) < (b.game.spent, b.length) }

fn escapes_as_cheaply(other: Lead, lead: Lead) -> Bool {
  other.game.room.status() == :escaped and not is_cheaper(lead, other)
}

pub type Search {
  pub readonly attempt: Attempt,
  pub readonly budget: Int,
  pub readonly limit: Int?,
  pub readonly undos: Int = 0,
  leads: Heap<Lead> = Heap(),
  links: List<Link> = [],
  least_spent: Map<Position, Int> = Map(),
}
  // A trail only leads backward, so it has a beginning.
  claim every index, link in @links { is_below(link.previous, index) }
  // Each lead is the game that its trail really leads to.
  claim every lead in @leads.items() { is_reached(@attempt.game, @links, lead) }
  claim is_heap(@leads.items(), is_cheaper)

spec fn is_below(link: Int?, limit: Int) -> Bool {
  if link is some(index) { 0 <= index < limit } else { true }
}

spec fn is_reached(start: Game, links: [Link], lead: Lead) -> Bool {
  is_below(lead.last_link, links.size)
    and after_all(start, trail(links, lead.last_link)) == lead.game
}

spec fn trail(links: [Link], last_link: Int?) -> [Move] {
  index = last_link else return []
  if not (0 <= index < links.size) { return [] }
  trail(links[..index], links[index].previous) + [links[index].move]
}

// This is how a check searches: with nothing to undo, and for any way out that the battery allows.
pub spec fn Search.is_thorough(self) -> Bool {
  not @attempt.can_undo()
    and @budget >= @attempt.game.battery
    and misses_nothing(@attempt.game, @leads.items(), @least_spent)
}

// A way out counts only if its fresh steps, with those already spent, are within the budget. The
// limit is on how many positions the search may look at.
pub fn Search.new(
  take attempt: Attempt,
  budget: Int = Int.max_value(),
  limit: Int? = none,
) -> Search {
  claim result.attempt == attempt and result.budget == budget and result.undos == 0
  claim result.limit == limit
  claim if not attempt.can_undo() and budget >= attempt.game.battery { result.is_thorough() }

  var search = Search { attempt, budget, limit }
  search.start_here()
  search
}

fn Search.start_here(edit self) { @leads.push(Lead { game: @attempt.game }, is_cheaper) }

// Follows up to this many leads.
pub fn Search.advance(edit self, effort: Int) -> Finding {
  // Every move of a route is allowed, and the last one gets the robot out, within the budget.
  claim if result is :found(route) {
    after_all(@attempt.game, route.moves) is some(end)
      and end.room.status() == :escaped
      and end.spent <= @budget
  }

  claim @budget == old @budget and @limit == old @limit

  // The route starts where the player gets to by undoing as often as it says.
  claim @undos >= old @undos and @attempt == after_undos(old @attempt, @undos - old @undos)
  claim if result is :found(route) { route.undos == @undos }

  // It doesn't give up while there's a move to undo, unless it was given a limit.
  claim result != :no_way_out or not @attempt.can_undo()
  claim result != :at_limit or @limit is not none

  // A thorough search finds the cheapest way out, and says that there's none only if that's so.
  spec start = old @attempt.game
  claim if old @is_thorough() {
    @attempt == old @attempt and match result {
      :found(route) =>
        needs_at_least(start, start.spent + route.moves.count(move => move is :fresh(_)))
      :no_way_out => needs_at_least(start, start.battery + 1)
      :at_limit => true
      :still_looking => @is_thorough()
    }
  }

  for _ in 0..effort {
    invariant if old @is_thorough() { @is_thorough() and @attempt == old @attempt }
    invariant @undos >= old @undos and @attempt == after_undos(old @attempt, @undos - old @undos)

    spec earlier = self
    if @leads.pop(is_cheaper) is some(lead) {
      proof cheapest_lead_is_a_bound(earlier, lead)

      // Dropping a lead any sooner would change the heap, and so which of two equal routes wins.
      if lead.game.spent > @budget { continue }
      if lead.game.room.status() == :escaped { return :found(@route_to(lead)) }
      @follow(lead)
      proof if old @is_thorough() {
        following_misses_nothing(
          start,
          lead.game,
          earlier.leads.items(),
          earlier.least_spent,
          @leads.items(),
          @least_spent,
        )
      }

      if @limit is some(most) and @least_spent.size > most {
        // A way out that ties with this lead still counts, or the heap's order would decide. So a
        // search from further along a route never reaches a limit that the first one didn't.
        tie = @leads.unordered().first_where(other => escapes_as_cheaply(other, lead))
          else return :at_limit
        return :found(@route_to(tie))
      }
    } else {
      proof if old @is_thorough() {
        way_out_costs_a_lead(start, earlier.leads.items(), earlier.least_spent, start.battery + 1)
      }

      if not @attempt.can_undo() { return :no_way_out }

      // All that has been seen is a dead end, so the search from one move earlier skips it.
      @attempt.undo()
      @undos += 1
      @start_here()
    }
  }

  :still_looking
}

proof fn cheapest_lead_is_a_bound(search: Search, lead: Lead) {
  require every other in search.leads.items() { not is_cheaper(other, lead) }
  claim if search.is_thorough() { needs_at_least(search.attempt.game, lead.game.spent) }

  if search.is_thorough() {
    way_out_costs_a_lead(
      search.attempt.game,
      search.leads.items(),
      search.least_spent,
      lead.game.spent,
    )
  }
}

fn Search.follow(edit self, lead: Lead) {
  proved require is_reached(@attempt.game, @links, lead)
  claim every other in old @leads.items() { @leads.items().has(other) }
  claim every game: Game {
    if is_same_track(lead.game, game) {
      is_seen(@least_spent, game)
        == (is_seen(old @least_spent, game) or is_as_good(lead.game, game))
    }
  }

  claim is_seen(old @least_spent, lead.game)
    or every move: Move { is_move_led_to(@leads.items(), lead.game, move) }

  prove every game: Game {
    if is_same_track(lead.game, game) {
      is_as_good(lead.game, game)
        == (position_of(lead.game).fits(game) and lead.game.spent <= game.spent)
    }
  } by {
    one_position_fits_alike_games(position_of(lead.game), lead.game, game)
  }

  edit least = @least_spent.get_or_insert(position_of(lead.game), Int.max_value())
  if least <= lead.game.spent { return }
  least = lead.game.spent

  for done, move in all_moves {
    invariant every other in old @leads.items() { @leads.items().has(other) }
    invariant every tried in all_moves[..done] { is_move_led_to(@leads.items(), lead.game, tried) }

    outcome = lead.game.after(move)
    proof better_games_move_better(lead.game, move, outcome)
    game = outcome else continue
    if game.room.status() == :fallen { continue }
    spec earlier_links = @links
    spec earlier_leads = @leads.items()
    @leads.push(Lead { game, length: lead.length + 1, last_link: @links.size }, is_cheaper)
    @links.push(Link { move, previous: lead.last_link })

    prove every other: Game {
      if is_led_to(earlier_leads, other) or is_as_good(game, other) {
        is_led_to(@leads.items(), other)
      }
    }

    // The new link lengthens this trail, and leaves the others as they were.
    prove every link: Int? {
      if is_below(link, earlier_links.size) { trail(@links, link) == trail(earlier_links, link) }
    }

    prove trail(@links, earlier_links.size) == trail(earlier_links, lead.last_link) + [move]
  }
}

fn Search.route_to(self, lead: Lead) -> Route {
  proved require is_below(lead.last_link, @links.size)
  claim result.moves == trail(@links, lead.last_link)

  var moves = List<Move>(), link = lead.last_link
  while link is some(index) {
    invariant trail(@links, lead.last_link) == trail(@links, link) + moves.reversed()

    moves.push(@links[index].move)
    link = @links[index].previous
  }

  Route { undos: @undos, moves: moves.reversed() }
}

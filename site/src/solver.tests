import random { Rng }
import ./model { Cost, Model, random_move, random_track }
import ./sketch { read_room, read_tape }
import ./track { Track }

fn solve(room: Str, tape: Str, battery: Size, moves: [Move] = [], budget: Int = 99) -> Finding {
  var attempt = Attempt(Game(read_room(room), read_tape(tape), battery))
  for move in moves { _ = attempt.perform(move) }
  var search = Search(attempt, budget: budget)
  search.advance(10_000)
}

test "a longer route wins if it takes fewer fresh steps" {
  expect solve(".@.E", "L..", 2) == :found(Route { undos: 0, moves: List.filled(6, Move.rewind) })
}

test "of two free routes, the shorter wins" {
  expect solve("@E", "..RL", 1) == :found(Route { undos: 0, moves: [:rewind] })
}

test "two ways to one square aren't confused if one of them has broken the floor" {
  // Two plays and two rewinds both end where they began, but the plays take away the way out.
  finding = solve("%.E.\n@%.%", "RLRU", 0)
  expect finding == :found(Route { undos: 0, moves: [:rewind, :rewind, :play, :play, :play] })
}

test "from a dead end, it undoes no more than it has to" {
  finding = solve("@E", "..", 1, moves: [:play, :fresh(:up), :play, :play])
  expect finding == :found(Route { undos: 3, moves: [:fresh(:right)] })
}

test "a fall has to be undone" {
  finding = solve("O@E", "..", 2, moves: [:fresh(:left)])
  expect finding == :found(Route { undos: 1, moves: [:fresh(:right)] })
}

expect solve("@#E", "..", 2) == :no_way_out
expect solve("@E", "..", 2, budget: 0) == :no_way_out

test "a budget counts the steps already spent, so a wasted one has to be undone" {
  (budget, undos) = each((2, 0), (1, 2))
  finding = solve("@E", "..", 2, moves: [:play, :fresh(:up), :play], budget: budget)
  expect finding == :found(Route { undos, moves: [:fresh(:right)] })
}

test "a search carries on where its last slice stopped" {
  var search = Search(Attempt(Game(read_room("@..E"), read_tape("R"), 0)))
  var finding = search.advance(1)
  expect finding == :still_looking
  while finding == :still_looking { finding = search.advance(1) }
  expect finding == :found(Route { undos: 0, moves: [:play, :play, :play] })
}

test "after any play in a random room, it finds as good a way out as a plain search" (seed: u64) {
  set_time_limit(120s)
  var rng = random.new(seed)
  for _ in 0..5 { compare_with_plain_search(edit rng) }
}

fn compare_with_plain_search(edit rng: Rng) {
  track = Track { ..random_track(edit rng, 2), par: rng.below(3) }
  var attempt = Attempt(track.start())

  // These are the games that undo can reach, beginning with the current one.
  var past: List<Model> = [Model(track)]
  for _ in 0..rng.below(8) {
    if not attempt.is_at_start() and rng.chance(0.1) {
      attempt.restart()
      past.insert(0, Model(track))
    }

    move = random_move(edit rng)
    next = past[0].after(move) else continue
    past.insert(0, next)
    _ = attempt.perform(move)
  }

  var search = Search(attempt), thrifty = Search(attempt, budget: track.par)
  finding = search.advance(1_000_000)
  expect_route(finding, past, past.find_where(plain => plain.cheapest_escape() is not none))

  gold = thrifty.advance(1_000_000)
  expect_route(gold, past, past.find_where(plain => plain.can_earn_gold(track)))

  // A budget that can be met from here makes no difference to which route is chosen.
  if past[0].can_earn_gold(track) { expect gold == finding }
}

fn expect_route(finding: Finding, past: [Model], undos: Int?) {
  expect (finding == :no_way_out) == (undos is none)
  var plain = past[undos else return]
  cheapest = plain.cheapest_escape()

  :found(route) = finding else panic("the search didn't finish")
  expect route.undos == undos
  expect cheapest
    == Cost { fresh_steps: route.moves.count(move => move is :fresh(_)), moves: route.moves.size }
  for move in route.moves {
    plain = plain.after(move) else panic("the route breaks a rule")
  }

  expect plain.status() == :escaped
}

fn search_within(game: Game, limit: Int) -> Finding {
  var search = Search(Attempt(game), limit: limit)
  search.advance(1_000_000)
}

// With no battery, the robot can be on any of three squares before it's out.
test "a search stops at its limit, and not before" {
  (room, with_three) = each(
    ("@..E", Finding.found(Route { undos: 0, moves: [:play, :play, :play] })),
    ("@..#E", Finding.no_way_out),
  )
  game = Game(read_room(room), read_tape("R"), 0)
  expect search_within(game, 2) == :at_limit and search_within(game, 3) == with_three
}

test "the least limit that finds a route is enough from every point along it" (seed: u64) {
  set_time_limit(120s)
  var rng = random.new(seed)
  var game = random_track(edit rng, 2).start()
  var unlimited = Search(Attempt(game))
  :found(best) = unlimited.advance(1_000_000) else return
  limits = List.filled_by(unlimited.least_spent.size, limit => limit)
  least = limits.partition_point(limit => search_within(game, limit) == :at_limit)
  for done, move in best.moves {
    :found(route) = search_within(game, least) else panic("the search gave up on the way")
    expect route.moves.size == best.moves.size - done
    _ = game.perform(move)
  }
}

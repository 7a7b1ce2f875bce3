// Why the solver misses no way out when it searches as Check does. None of this runs.
//
// A game is accounted for if the search has seen one that's as good, or has one among its leads.
// The start is accounted for, and so is each move from a game that's been seen. So any way out has
// to leave the seen games through a lead, and costs at least as much as the cheapest lead has.
import ./game { Game, Move, after_all, is_same_track }
import ./position { Position, alike_games_move_alike, are_alike }
import ./solver { Lead }

pub spec fn needs_at_least(start: Game, fresh_steps: Int) -> Bool {
  opaque

  every moves: List<Move> {
    if after_all(start, moves) is some(end) and end.room.status() == :escaped {
      end.spent >= fresh_steps
    }
  }
}

pub spec fn is_as_good(game: Game, other: Game) -> Bool {
  opaque

  are_alike(game, other) and game.battery == other.battery and game.spent <= other.spent
}

pub spec fn is_seen(seen: Map<Position, Int>, game: Game) -> Bool {
  opaque

  any position, spent in seen { position.fits(game) and spent <= game.spent }
}

pub spec fn is_led_to(leads: [Lead], game: Game) -> Bool {
  opaque

  any lead in leads { is_as_good(lead.game, game) }
}

spec fn is_accounted_for(leads: [Lead], seen: Map<Position, Int>, game: Game) -> Bool {
  game.room.status() == :fallen or is_seen(seen, game) or is_led_to(leads, game)
}

spec fn is_followed(leads: [Lead], seen: Map<Position, Int>, game: Game) -> Bool {
  opaque

  game.room.status() != :escaped and every move: Move {
    if game.after(move) is some(next) { is_accounted_for(leads, seen, next) }
  }
}

pub spec fn misses_nothing(start: Game, leads: [Lead], seen: Map<Position, Int>) -> Bool {
  opaque

  is_accounted_for(leads, seen, start) and every game: Game {
    if is_same_track(start, game) and is_seen(seen, game) { is_followed(leads, seen, game) }
  }
}

pub proof fn way_out_costs_a_lead(
  start: Game,
  leads: [Lead],
  seen: Map<Position, Int>,
  least: Int,
) {
  require misses_nothing(start, leads, seen)
  require every lead in leads { lead.game.spent >= least }
  claim needs_at_least(start, least)

  prove every moves: List<Move> {
    if after_all(start, moves) is some(end) and end.room.status() == :escaped { end.spent >= least }
  } by {
    cheap_games_are_seen(start, leads, seen, least, moves)
  }
}

proof fn cheap_games_are_seen(
  start: Game,
  leads: [Lead],
  seen: Map<Position, Int>,
  least: Int,
  moves: [Move],
) {
  require misses_nothing(start, leads, seen)
  require every lead in leads { lead.game.spent >= least }
  claim if after_all(start, moves) is some(end)
      and end.spent < least
      and end.room.status() != :fallen {
    is_seen(seen, end)
  }

  if moves.last() is some(last) {
    earlier = moves[..moves.size - 1]
    cheap_games_are_seen(start, leads, seen, least, earlier)
    if after_all(start, earlier) is some(before)
        and before.after(last) is some(end)
        and end.spent < least {
      prove is_followed(leads, seen, before)
      prove is_accounted_for(leads, seen, end)
    }
  }
}

// One lead has been taken from `leads`. It's now seen, and its moves are leads unless it was
// already.
pub spec fn follows_one_lead(
  lead: Game,
  leads: [Lead],
  seen: Map<Position, Int>,
  later_leads: [Lead],
  later_seen: Map<Position, Int>,
) -> Bool {
  (every other in leads { other.game == lead or later_leads.has(other) })
    and (every game: Game {
      if is_same_track(lead, game) {
        is_seen(later_seen, game) == (is_seen(seen, game) or is_as_good(lead, game))
      }
    })
    and (is_seen(seen, lead) or every move: Move { is_move_led_to(later_leads, lead, move) })
}

// The leads cover this move, from this lead and from any game that it's as good as.
pub spec fn is_move_led_to(leads: [Lead], lead: Game, move: Move) -> Bool {
  every game: Game {
    if is_as_good(lead, game) and game.after(move) is some(next) {
      next.room.status() == :fallen or is_led_to(leads, next)
    }
  }
}

pub proof fn following_misses_nothing(
  start: Game,
  lead: Game,
  leads: [Lead],
  seen: Map<Position, Int>,
  later_leads: [Lead],
  later_seen: Map<Position, Int>,
) {
  require misses_nothing(start, leads, seen) and is_same_track(start, lead)
  require lead.room.status() != :escaped
    and follows_one_lead(lead, leads, seen, later_leads, later_seen)
  claim misses_nothing(start, later_leads, later_seen)

  // What was accounted for still is, so the games that were seen before have still been followed.
  prove every game: Game {
    if is_same_track(start, game) and is_accounted_for(leads, seen, game) {
      is_accounted_for(later_leads, later_seen, game)
    }
  }

  prove every game: Game {
    if is_same_track(start, game) and is_seen(seen, game) {
      is_followed(later_leads, later_seen, game)
    }
  }

  // If the lead was skipped, no game is newly seen. If it wasn't, those that are have been
  // followed.
  prove every game: Game {
    if is_as_good(lead, game) and is_seen(seen, lead) { is_seen(seen, game) }
  } by {
    seen_stands_for_worse(seen, lead, game)
  }

  prove every game: Game {
    if is_as_good(lead, game) and not is_seen(seen, lead) {
      is_followed(later_leads, later_seen, game)
    }
  }
}

proof fn seen_stands_for_worse(seen: Map<Position, Int>, lead: Game, game: Game) {
  claim if is_as_good(lead, game) and is_seen(seen, lead) { is_seen(seen, game) }
}

pub proof fn better_games_move_better(better: Game, move: Move, outcome: Game?) {
  require outcome == better.after(move)
  claim every worse: Game {
    if is_as_good(better, worse) and worse.after(move) is some(next) {
      outcome is some(kept) and is_as_good(kept, next) and kept.room.status() == next.room.status()
    }
  }

  prove every worse: Game {
    if is_as_good(better, worse) and worse.after(move) is some(next) {
      outcome is some(kept) and is_as_good(kept, next) and kept.room.status() == next.room.status()
    }
  } by {
    if is_as_good(better, worse) { alike_games_move_alike(better, worse, move) }
  }
}

// The two ways out that a hint speaks of, and the searches that find them.
import ./attempt { Attempt, after_undos }
import ./game { after_all }
import ./solver { Route, Search }

// `nearest` takes the fewest undos of any way out, and `gold` the fewest of those that earn gold.
pub data Ways { nearest: Route, gold: Route }

// Gold is looked for first, since there's no need for a second search while it's within reach.
pub type Survey { attempt: Attempt, par: Int, search: Search, gold: Route? = none }
  claim @search.undos >= 0 and @search.attempt == after_undos(@attempt, @search.undos)
  claim if @gold is some(route) {
    route.undos > 0 and earns_gold(@attempt, route, @par)
  } else {
    @search.budget == @par
  }

spec fn earns_gold(attempt: Attempt, route: Route, par: Int) -> Bool {
  after_all(after_undos(attempt, route.undos).game, route.moves) is some(end)
    and end.room.status() == :escaped
    and end.spent <= par
}

pub fn Survey.new(take attempt: Attempt, par: Int) -> Survey {
  claim result.attempt == attempt and result.par == par

  Survey { search: Search(attempt, budget: par), attempt, par }
}

// This is none while there's more to search.
pub fn Survey.advance(edit self, effort: Int) -> Ways? {
  claim @attempt == old @attempt and @par == old @par

  // After undoing as far as it says for gold, gold is within reach.
  claim if result is some(ways) { earns_gold(@attempt, ways.gold, @par) }

  // If it asks for no undos for gold, the way that the player is shown earns gold.
  claim if result is some(ways) and ways.gold.undos == 0 {
    ways.nearest.undos == 0 and earns_gold(@attempt, ways.nearest, @par)
  }

  route = match @search.advance(effort) {
    :found(found) => found
    :no_way_out | :at_limit => panic("every track can be escaped at par from its start")
    :still_looking => return none
  }

  if @gold is some(gold) { return Ways { nearest: route, gold } }
  if route.undos == 0 { return Ways { nearest: route, gold: route } }
  @gold = route
  @search = Search(@attempt)
  none
}

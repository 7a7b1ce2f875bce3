// The two ways out that a hint speaks of, and the searches that find them.
import ./attempt { Attempt, after_undos }
import ./game { after_all }
import ./solver { Route, Search }

// `nearest` takes the fewest undos of any way out, and `gold` the fewest of those that earn gold.
pub data Ways { nearest: Route, gold: Route }

pub type Outcome = found(Ways) | at_limit | still_looking

// Gold is looked for first, since there's no need for a second search while it's within reach.
pub type Survey { attempt: Attempt, par: Int, search: Search, gold: Route? = none }
  claim @search.undos >= 0 and @search.attempt == after_undos(@attempt, @search.undos)
  claim if @gold is some(route) {
    route.undos > 0 and earns_gold(@attempt, route, @par)
  } else {
    @search.budget == @par
  }

spec fn earns_gold(attempt: Attempt, route: Route, par: Int) -> Bool {
  after_all(after_undos(attempt, route.undos).game, route.moves) is some(end)
    and end.room.status() == :escaped
    and end.spent <= par
}

// Each of the two searches has the whole limit to itself.
pub fn Survey.new(take attempt: Attempt, par: Int, limit: Int? = none) -> Survey {
  claim result.attempt == attempt and result.par == par and result.search.limit == limit

  Survey { search: Search(attempt, budget: par, limit: limit), attempt, par }
}

pub fn Survey.advance(edit self, effort: Int) -> Outcome {
  claim @attempt == old @attempt and @par == old @par and @search.limit == old @search.limit

  // With no limit, as on sides A and B, it never gives up.
  claim result != :at_limit or @search.limit is not none

  // After undoing as far as it says for gold, gold is within reach.
  claim if result is :found(ways) { earns_gold(@attempt, ways.gold, @par) }

  // If it asks for no undos for gold, the way that the player is shown earns gold.
  claim if result is :found(ways) and ways.gold.undos == 0 {
    ways.nearest.undos == 0 and earns_gold(@attempt, ways.nearest, @par)
  }

  route = match @search.advance(effort) {
    :found(found) => found
    :no_way_out => panic("every track can be escaped at par from its start")
    :at_limit => return :at_limit
    :still_looking => return :still_looking
  }

  if @gold is some(gold) { return :found(Ways { nearest: route, gold }) }
  if route.undos == 0 { return :found(Ways { nearest: route, gold: route }) }
  @gold = route
  @search = Search(@attempt, limit: @search.limit)
  :still_looking
}

import ./album
import ./game { Move }
import ./track { Track }

pub fn find_ways(attempt: Attempt, track: Track) -> Ways {
  var survey = Survey(attempt, track.par)
  loop {
    if survey.advance(100) is :found(ways) { return ways }
  }
}

// The undos that it takes to have a way out, and to have gold within reach.
fn undos_after(title: Str, moves: [Move]) -> (Int, Int) {
  track = album.tracks.first_where(listed => listed.title == title) else panic("no such track")
  var attempt = Attempt(track.start())
  for move in moves { _ = attempt.perform(move) }
  ways = find_ways(attempt, track)
  (ways.nearest.undos, ways.gold.undos)
}

expect undos_after("Found Sound", []) == (0, 0)
expect undos_after("Found Sound", [:fresh(:down), :play, :play]) == (0, 3)
expect undos_after("Found Sound", [:fresh(:up)]) == (1, 1)
expect undos_after("Punch In", [:play, :play, :play, :fresh(:down)]) == (0, 0)
expect undos_after("Be Kind, Rewind", List.filled(3, Move.fresh(:down))) == (1, 2)

test "winding alone can put gold out of reach" {
  expect undos_after("Found Sound", [:rewind, :rewind, :play, :play, :play]) == (0, 1)
}

test "either search can reach the limit" {
  track =
    album.tracks.first_where(listed => listed.title == "Found Sound") else panic("no such track")
  var attempt = Attempt(track.start())
  var for_gold = Survey(attempt, track.par, limit: 10)
  expect for_gold.advance(10_000) == :at_limit

  // From here, gold takes 130 positions to find, and silver takes more.
  for move in [Move.rewind, :rewind, :play, :play, :play] { _ = attempt.perform(move) }
  var for_silver = Survey(attempt, track.par, limit: 200)
  expect for_silver.advance(10_000) == :still_looking and for_silver.gold is not none
  expect for_silver.advance(10_000) == :at_limit
}

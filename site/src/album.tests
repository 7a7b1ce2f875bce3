import ./attempt { Attempt }
import ./model { Model }
import ./solver { Search }

expect [0, 8, 9, 17, 18, 29].map(code) == ["A1", "A9", "B1", "B9", "C1", "C12"]

test "no two tracks share a title" {
  expect Set.of(tracks.map(track => track.title)).size == tracks.size
}

test "every track can be escaped at par, and no cheaper" {
  set_time_limit(120s)
  track = tracks[each(0..tracks.size)]
  var game = track.start()
  var search = Search(Attempt(game))
  :found(route) = search.advance(1_000_000) else panic("{track.title} has no way out")
  for move in route.moves { _ = game.perform(move) }
  expect game.room.status() == :escaped and game.spent == track.par
}

test "the plain model agrees with every par" {
  set_time_limit(120s)
  track = tracks[each(0..tracks.size)]
  expect Model(track).cheapest_escape()?.fresh_steps == track.par
}

test "no gate can be walked around" {
  set_time_limit(120s)
  for track in tracks.filter(gated => gated.room.has('=')) {
    walled_up = Track { ..track, room: track.room.replace("=", "#") }
    var search = Search(Attempt(walled_up.start()))
    expect search.advance(10_000_000) == :no_way_out
  }
}

import random
import ./model { Model, random_track }

test "a forecast goes where one lap takes the plain model" (seed: u64, is_backward: Bool) {
  var rng = random.new(seed)
  track = random_track(edit rng, 0)
  move = if is_backward { Move.rewind } else { Move.play }
  var plain = Model(track)
  var path: List<Spot> = [plain.spot(plain.robot)]
  for _ in 0..track.tape.size {
    next = plain.after(move) else break
    if next.robot != plain.robot { path.push(next.spot(next.robot)) }
    plain = next
  }

  expect one_lap(track.start(), move) == Forecast { path, ending: plain.status() }
}

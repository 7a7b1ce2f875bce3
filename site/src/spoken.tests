import random
import ./model { Model, random_move, random_track }

test "in a random room, each square reads as the plain model has it" (seed: u64) {
  var rng = random.new(seed)
  track = random_track(edit rng, 20)
  var game = track.start(), plain = Model(track)
  for _ in 0..30 {
    move = random_move(edit rng)
    plain = plain.after(move) else continue
    _ = game.perform(move)
    width = game.room.plan.width()
    spots =
      List.filled_by(width * game.room.plan.height(), i => Spot { x: i % width, y: i / width })
    expect spots.map(spot => describe_square(game.room, spot)) == plain.read_out(track)
  }
}

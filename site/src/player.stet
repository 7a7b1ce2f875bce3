// The track that's being played, and all that the player can do to it.
import ./album
import ./attempt { Attempt }
import ./game { Move, Stride }

pub var track_index = 0
pub var attempt = Attempt(album.tracks[0].start())

// What the robot just did, and a count of changes by which a view can start an animation over.
pub var stride: Stride? = none
pub var beat = 0

pub live track = album.tracks[@track_index]
pub live current = @attempt.game
pub live status = @current.room.status()

pub fn perform(move: Move) {
  if not @current.allows(move) { return }
  @stride = @attempt.perform(move)
  @beat += 1
}

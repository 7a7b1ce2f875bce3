// The track that's being played, and all that the player can do to it.
import ./album
import ./attempt { Attempt }
import ./game { Move, Stride }
import ./saved
import ./speaker
import ./tunes

pub data Report { move: Move, stride: Stride? }

pub var track_index = saved.last_track()
pub var attempt = Attempt(album.tracks[@track_index].start())

// What the robot just did, and a count of changes by which a view can start an animation over.
pub var report: Report? = none
pub var beat = 0

pub live track = album.tracks[@track_index]
pub live current = @attempt.game
pub live status = @current.room.status()

// Picking the track that's already under way carries on with it.
pub fn open_track(index: Int) {
  if index == @track_index and @status != :escaped { return }
  @track_index = index
  @attempt = Attempt(@track.start())
  saved.set_last_track(index)
  note_change(none)
}

pub fn perform(move: Move) {
  if not @current.allows(move) { return }
  stride = @attempt.perform(move)
  note_change(Report { move, stride })
  speaker.sound(tunes.notes_for(move, stride, @status))
  if @status == :escaped { saved.add_score(@track.title, @current.spent) }
}

pub fn undo() {
  if not @attempt.can_undo() { return }
  @attempt.undo()
  note_change(none)
}

pub fn redo() {
  if not @attempt.can_redo() { return }
  @attempt.redo()
  note_change(none)
}

pub fn restart() {
  if @attempt.is_at_start() { return }
  @attempt.restart()
  note_change(none)
}

fn note_change(latest: Report?) {
  @report = latest
  @beat += 1
}

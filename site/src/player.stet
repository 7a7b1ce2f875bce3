// The track that's being played, and all that the player can do to it.
import ./album
import ./attempt { Action }
import ./game { Move, Stride }
import ./saved
import ./speaker
import ./tunes
import ./visit { Visit, resume }

pub data Report { move: Move, stride: Stride? }

pub var track_index = saved.last_track()
pub var visit = saved_visit(@track_index)

// What the robot just did, and a count of changes by which a view can start an animation over.
pub var report: Report? = none
pub var beat = 0

pub live track = album.tracks[@track_index]
pub live current = @visit.attempt.game
pub live status = @current.room.status()

// Picking the track that's already under way carries on with it.
pub fn open_track(index: Int) {
  if index == @track_index and @status != :escaped { return }
  @track_index = index
  @visit = saved_visit(index)
  saved.set_last_track(index)
  note_change(none)
}

fn saved_visit(index: Int) -> Visit {
  opened = album.tracks[index]
  resume(opened.start(), saved.journal(opened.title))
}

pub fn perform(move: Move) { act(:make(move)) }
pub fn undo() { act(:undo) }
pub fn redo() { act(:redo) }
pub fn restart() { act(:restart) }

fn act(action: Action) {
  if not @visit.attempt.allows(action) { return }
  stride = @visit.act(action)
  if action is :make(move) {
    note_change(Report { move, stride })
    speaker.sound(tunes.notes_for(move, stride, @status))
  } else {
    note_change(none)
  }

  if @status == :escaped { saved.add_score(@track.title, @current.spent) }
  saved.set_journal(@track.title, @visit.journal())
}

fn note_change(latest: Report?) {
  @report = latest
  @beat += 1
}

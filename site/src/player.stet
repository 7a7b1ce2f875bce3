// The track that's being played, and all that the player can do to it.
import storage
import ./album
import ./attempt { Action }
import ./game { Move, Stride, Winding }
import ./saved
import ./saved_journals
import ./side_c
import ./speaker
import ./tunes
import ./visit { Visit, resume }

pub data Report { move: Move, stride: Stride? }

// One hold of a key, a button or the pencil, with the beat on which it last wound a cell.
pub data Hold { beat: Int? = none }

pub live playlist = album.tracks + side_c.tracks

// The track that a reload comes back to. A notice that it can't be saved would cover the game.
live bookmark = storage.slot<Text>("track", "", shows_notice: false)

// Side C's numbers change when a track is deleted, so the open track is known by its id.
pub var track_id = @playlist[index_of(@bookmark.value) else 0].id()
pub live track_index = index_of(@track_id) else 0
pub live track = @playlist[@track_index]
pub var visit = saved_visit()

// What the robot just did, and a count of changes by which a view can start an animation over.
pub var report: Report? = none
pub var beat = 0

// This takes the place of the news, until the next change or hint.
pub var notice: Text? = none

pub live current = @visit.attempt.game
pub live status = @current.room.status()

fn index_of(id: Str) -> Int? { @playlist.find_where(listed => listed.id() == id) }

// Picking the track that's already under way carries on with it.
pub fn open_track(id: Str) {
  if id == @track_id and @status != :escaped { return }
  @track_id = id
  @visit = saved_visit()
  @bookmark.set(id)
  note_change(none)
}

// It may have been deleted in this tab or another.
task leave_deleted_track {
  run while index_of(@track_id) is none

  open_track(album.tracks[0].id())
}

fn saved_visit() -> Visit {
  resume(@track.start(), saved_journals.letters_for(@track_id))
}

pub fn perform(move: Move) { act(:make(move)) }
pub fn undo() { act(:undo) }
pub fn redo() { act(:redo) }
pub fn restart() { act(:restart) }

// A cell joins its hold's wind if it goes the same way, and nothing has happened since the last.
// Returns the hold to pass with the next cell.
pub fn wind(hold: Hold, way: Winding) -> Hold {
  carries_on = hold.beat == @beat and @report?.move == way.move
  act(if carries_on { :wind_on(way) } else { :make(way.move) })
  Hold { beat: @beat }
}

fn act(action: Action) {
  if not @visit.attempt.allows(action) { return }
  stride = @visit.act(action)
  if action.move() is some(move) {
    note_change(Report { move, stride })
    speaker.sound(tunes.notes_for(move, stride, @status))
  } else {
    note_change(none)
  }

  escaped_in = if @status == :escaped { some(@current.spent) } else { none }
  saved.add_move(@track_id, @visit.journal(), escaped_in)

  // A reload has to come back to this track, even if it was opened while storage was full.
  if @bookmark.has_failed { @bookmark.set(@track_id) }
}

pub fn announce(text: Text?) { @notice = text }

fn note_change(latest: Report?) {
  @notice = none
  @report = latest
  @beat += 1
}

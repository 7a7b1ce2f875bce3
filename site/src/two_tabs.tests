// Two tabs play, delete and add two tracks while storage fills and empties. A plain list of what
// the player has done says what each tab has to show.
import random
import test_tabs { BrowserTab, open_tab, wait }
import ./helpers {
  corridor, delete_track, dismiss_notice, follow, game_shown, key_in, link_to, moves_warning, pick,
  read_tracks,
}

with test_tabs

// Some moves on a track, with the fresh steps that they took if they got the robot out, and the
// room that they left if they didn't.
data Turn { player: Int, track: Int, spent: Int?, room: List<Text>?, is_saved: Bool = false }

// A track is known by its battery, which is also its title.
type Session { tabs: List<BrowserTab>, side_c: List<Int> = [], turns: List<Turn> = [] }

const routes: List<(Text, Int?)> = [
  (">>", 0), ("R>", 1), ("RR", 2), ("LRR", 3), ("D", none), ("DR", none), ("RD", none),
  ("DD", none), ("<<", none),
]

fn Session.code(self, track: Int) -> Text? { "C{(try @side_c.find(track)) + 1}" }

fn Session.add(edit self, player: Int, track: Int) {
  expect follow(@tabs[player], link_to(corridor(track), "{track}")) == ""
  @side_c.push(track)
}

fn Session.play(edit self, player: Int, track: Int, route: (Text, Int?), is_full: Bool) {
  tab = @tabs[player]
  @check_room(player, track)
  tab.press("r")
  key_in(tab, route.0)
  room = if route.1 is none { some(game_below_heading(tab)) } else { none }
  @turns.push(Turn { player, track, spent: route.1, room })
  for edit turn in @turns {
    if turn.player == player and not is_full { turn.is_saved = true }
  }
}

// A tab knows of its own turns, and of those that have been saved.
fn Session.known_to(self, player: Int, track: Int) -> List<Turn> {
  @turns.filter(turn => turn.track == track and (turn.is_saved or turn.player == player))
}

// A track's number changes when another is deleted, so this leaves out the heading.
fn game_below_heading(tab: BrowserTab) -> List<Text> { game_shown(tab)[1..] }

// Opens the track afresh, to find it as the last to move there left it.
fn Session.check_room(self, player: Int, track: Int) {
  tab = @tabs[player]
  pick(tab, "A1")
  pick(tab, @code(track) else panic("the track has been deleted"))
  if @known_to(player, track).last()?.room is some(room) {
    expect game_below_heading(tab) == room
  } else {
    expect tab.is_disabled("Undo")
  }
}

fn Session.check(self, player: Int) {
  tab = @tabs[player]
  dismiss_notice(tab)
  has_unsaved = @turns.any(turn => turn.player == player and not turn.is_saved)
  expect tab.is_visible(moves_warning) == has_unsaved

  records = @side_c.map(track => @known_to(player, track).filter_map(turn => turn.spent).min())
  expect read_tracks(tab, ".side-c .entry small")
    == records.map(best => if best is some(spent) { "best {spent} · par 0" } else { "par 0" })
}

test "each tab has the best record and the last room, and warns just while its play isn't saved" {
  set_time_limit(5m)
  var rng = random.new(u64(each(0..4)))
  var session = Session { tabs: List.filled_by(2, _ => open_tab("/")) }
  session.tabs[0].click("Mute")
  for track in [3, 4] { session.add(0, track) }
  for _ in 0..16 {
    wait(1s)
    (player, track, is_full) = (rng.below(2), 3 + rng.below(2), rng.chance(0.5))
    for tab in session.tabs { tab.set_storage_full(is_full) }
    if session.code(track) is some(code) {
      match rng.below(10) {
        0 => {
          delete_track(session.tabs[player], code)
          session.side_c.retain(other => other != track)
          session.turns.retain(turn => turn.track != track)
        }
        1 => {
          session.tabs[player].reload()
          session.turns.retain(turn => turn.is_saved or turn.player != player)
        }
        else => session.play(player, track, routes[rng.below(routes.size)], is_full)
      }
    } else {
      for tab in session.tabs { tab.set_storage_full(false) }
      session.add(player, track)
    }

    for other in 0..2 { session.check(other) }
  }

  for player in 0..2 {
    for track in session.side_c { session.check_room(player, track) }
  }
}

// Two tabs play, delete and add two tracks while storage fills and empties. A plain list of what
// the player has done says what each tab has to show.
import random
import test_tabs { BrowserTab, css, open_tab, wait }
import ./helpers { key_in, pick }
import ./inbox { follow, link_to }
import ./side_c { corridor, delete_track }

with test_tabs

// Some moves on a track, with the fresh steps that they took if they got the robot out.
data Turn { player: Int, track: Int, spent: Int?, is_saved: Bool = false }

// A track is known by its battery, which is also its title.
type Session { tabs: List<BrowserTab>, side_c: List<Int> = [], turns: List<Turn> = [] }

const routes: List<(Text, Int?)> = [
  (">>", 0), ("R>", 1), ("RR", 2), ("LRR", 3), ("D", none), ("DR", none), ("<<", none),
]

fn Session.code(self, track: Int) -> Text? { "C{(try @side_c.find(track)) + 1}" }

fn Session.add(edit self, player: Int, track: Int) {
  expect follow(@tabs[player], link_to(corridor(track), "{track}")) == ""
  @side_c.push(track)
}

fn Session.play(edit self, player: Int, track: Int, route: (Text, Int?), is_full: Bool) {
  tab = @tabs[player]
  pick(tab, "A1")
  pick(tab, @code(track) else panic("the track has been deleted"))
  tab.press("r")
  key_in(tab, route.0)
  @turns.push(Turn { player, track, spent: route.1 })
  for edit turn in @turns {
    if turn.player == player and not is_full { turn.is_saved = true }
  }
}

// A tab knows of its own turns, and of those that have been saved.
fn Session.known_to(self, player: Int, track: Int) -> List<Turn> {
  @turns.filter(turn => turn.track == track and (turn.is_saved or turn.player == player))
}

fn Session.check(self, player: Int) {
  tab = @tabs[player]
  if tab.count("Dismiss") == 1 { tab.click("Dismiss") }
  has_unsaved = @turns.any(turn => turn.player == player and not turn.is_saved)
  expect tab.is_visible("Your moves aren't being saved.") == has_unsaved

  tab.click("Tracks")
  records = @side_c.map(track => @known_to(player, track).filter_map(turn => turn.spent).min())
  expect tab.texts(css(".side-c .entry small"))
    == records.map(best => if best is some(spent) { "best {spent} · par 0" } else { "par 0" })
  tab.click("Close")
}

test "each tab has the best of its own and the saved play, and warns just while its own isn't saved" {
  set_time_limit(5m)
  var rng = random.new(u64(each(0..4)))
  var session = Session { tabs: List.filled_by(2, _ => open_tab("/")) }
  session.tabs[0].click("Mute")
  for track in [3, 4] { session.add(0, track) }
  for _ in 0..16 {
    wait(1s)
    (player, track, is_full) = (rng.below(2), 3 + rng.below(2), rng.chance(0.5))
    for tab in session.tabs { tab.set_storage_full(is_full) }
    if session.code(track) is some(code) {
      match rng.below(10) {
        0 => {
          delete_track(session.tabs[player], code)
          session.side_c.retain(other => other != track)
          session.turns.retain(turn => turn.track != track)
        }
        1 => {
          session.tabs[player].reload()
          session.turns.retain(turn => turn.is_saved or turn.player != player)
        }
        else => session.play(player, track, routes[rng.below(routes.size)], is_full)
      }
    } else {
      for tab in session.tabs { tab.set_storage_full(false) }
      session.add(player, track)
    }

    for other in 0..2 { session.check(other) }
  }
}

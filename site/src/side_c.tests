import test_tabs { BrowserTab, TabStorageArea, css, open_tab, wait }
import ./helpers {
  corridor, delete_track, follow, game_shown, key_in, link_to, open_with_two_tracks, pick,
  side_c_shown, store_track, undos_left,
}
import ./puzzle { Puzzle, drawn }
import ./routes { gold_route }
import ./track { id_for }

with test_tabs

test "side C starts empty" {
  tab = open_tab("/")
  tab.click("Tracks")
  expect tab.texts(css(".tally")) == ["Nothing's been recorded here yet."]
  expect tab.count(css(".side-c .entry")) == 0
}

test "side C's tracks are played oldest first, and counted apart from the eighteen" {
  tab = open_with_two_tracks()
  pick(tab, "C1")
  expect tab.texts(css("h2, .charge")) == ["C1 Press Play", "3 steps left"]
  key_in(tab, ">>")
  wait(1s)
  tab.click("Next track")
  key_in(tab, "RR")
  expect tab.texts(css(".award p")) == [
    "Out in 2 fresh steps. It can be done in 0.",
    "That's the end of side C: 2 of 2 escaped, 1 gold.",
  ]

  tab.reload()
  expect side_c_shown(tab)
    == ["C1 | Press Play | best 0 · par 0", "C2 | Press Play | best 2 · par 0"]
  tab.click("Tracks")
  expect tab.texts(css(".summary, .tally")) == ["0 of 18 escaped, 0 gold", "2 of 2 escaped, 1 gold"]
}

test "side B still ends the tape" {
  set_time_limit(120s)
  tab = open_with_two_tracks()
  pick(tab, "B9")
  key_in(tab, gold_route("Hidden Track"))
  expect tab.is_visible("That's the end of the tape: 1 of 18 escaped, 1 gold.")
}

test "tracks that share a title each keep their own half-played room" {
  tab = open_with_two_tracks()
  var left = List<List<Text>>()
  for (code, moves) in [("A1", "R"), ("C1", "DD"), ("C2", ">")] {
    pick(tab, code)
    expect tab.is_disabled("Undo")
    key_in(tab, moves)
    left.push(game_shown(tab))
  }

  tab.reload()
  expect game_shown(tab) == left[2]
  for index, code in ["A1", "C1"] {
    pick(tab, code)
    expect game_shown(tab) == left[index]
  }
}

test "a track that's been damaged in storage is passed over" {
  tab = open_with_two_tracks()
  tab.store(:unsent, id_for(corridor(1)), each("[", `{"title":"A","par":2,"serial":0}`))
  tab.store(:unsent, "side-c/AAAA", `{"title":"A","par":0,"serial":0}`)
  store_track(tab, drawn("..E ... ..."), "No Robot", 0)
  store_track(tab, corridor(4), "Sound", 3)
  expect side_c_shown(tab).map(row => row.first_bytes(10))
    == ["C1 | Press", "C2 | Press", "C3 | Sound"]
}

// Each has a record, and a room with one move to undo.
fn play_a_little(tab: BrowserTab) {
  for (code, route) in [("A1", gold_route("Press Play")), ("C1", ">>"), ("C2", "RR")] {
    pick(tab, code)
    key_in(tab, route)
    pick(tab, code)
    key_in(tab, "<")
  }
}

test "Delete asks first, and takes one track's record and room, and no other's" {
  tab = open_with_two_tracks()
  play_a_little(tab)
  delete_track(tab, "C1", reply: "Cancel")
  expect side_c_shown(tab).size == 2

  delete_track(tab, "C1")
  expect tab.texts(css("h2, .charge")) == ["C1 Press Play", "2 steps left"]
  for (area, key) in [
    (TabStorageArea.local, "scores"),
    (:unsent, "safe_scores"),
    (:local, "journals"),
  ] {
    stored = tab.stored(area, key) else ""
    expect stored.contains(id_for(corridor(2))) and not stored.contains(id_for(corridor(3)))
  }

  tab.reload()
  expect side_c_shown(tab) == ["C1 | Press Play | best 2 · par 0"] and undos_left(tab) == 1
  pick(tab, "A1")
  expect undos_left(tab) == 1
  tab.click("Tracks")
  expect tab.texts(css(".summary")) == ["1 of 18 escaped, 1 gold"]
}

test "every tab leaves a deleted track, which is new if it's added again" {
  tab = open_with_two_tracks()
  play_a_little(tab)
  other = open_tab("/")
  expect other.texts(css("h2")) == ["C2 Press Play"]
  before_deleting = ["scores", "journals"].map(key => (key, tab.stored(:local, key)))
  delete_track(tab, "C2")
  for open in [tab, other] {
    expect open.texts(css("h2")) == ["A1 Press Play"] and undos_left(open) == 1
  }

  // This is what a crash would leave.
  if each(false, true) {
    for (key, text) in before_deleting { tab.store(:local, key, text) }
  }

  expect follow(other, link_to(corridor(2), "Again")) == "" and other.is_disabled("Undo")
  expect side_c_shown(tab) == ["C1 | Press Play | best 0 · par 0", "C2 | Again | par 0"]
}

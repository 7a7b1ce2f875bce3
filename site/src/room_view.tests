import test_tabs { css, open_tab, role }
import ./album
import ./game { Move }
import ./helpers { is_drawn_at, key_in, news, open_track, square_shows }
import ./model { Model }
import ./routes { gold_route }
import ./sketch { read_step }

with test_tabs

test "the first room is drawn as it's sketched" {
  tab = open_tab("/")
  expect tab.texts(css("h2")) == ["A1 Press Play"]
  expect is_drawn_at(tab, ".robot", 1, 4)
  expect square_shows(tab, 9, 1, ".exit") and square_shows(tab, 4, 4, ".hole")
  expect tab.count(css(".hole")) == 11 and tab.count(css(".floor")) == 12
}

test "a crate on the plate opens the gate, which rewinding leaves open and undo shuts" {
  tab = open_track("Be Kind, Rewind")
  key_in(tab, "RU>>>")
  expect news(tab) == "Played right, and pushed a crate."
  key_in(tab, "<")
  expect is_drawn_at(tab, ".crate", 7, 1) and is_drawn_at(tab, ".robot", 5, 1)
  expect square_shows(tab, 7, 1, ".plate.held") and square_shows(tab, 1, 5, ".gate.open")
  tab.click("Undo")
  tab.click("Undo")
  expect is_drawn_at(tab, ".crate", 6, 1) and square_shows(tab, 1, 5, ".gate:not(.open)")
}

test "cracked floor is drawn as a hole once the robot has left it" {
  tab = open_track("Breakbeat")
  key_in(tab, "L")
  expect square_shows(tab, 5, 5, ".cracks") and not square_shows(tab, 5, 5, ".hole")
  key_in(tab, "L")
  expect square_shows(tab, 5, 5, ".hole")
}

test "a crate that has filled a hole is drawn sunk" {
  tab = open_track("Filler")
  expect tab.count(css(".sunk")) == 0
  key_in(tab, gold_route("Filler"))
  expect tab.count(css(".sunk")) == 1
}

// Between them, these have every kind of square, and a fall.
test "after every move, each square reads as the plain model has it" {
  set_time_limit(120s)
  (index, route) = each((0, "RRR"), (6, gold_route("Breakbeat")), (17, gold_route("Hidden Track")))
  track = album.tracks[index]
  tab = open_track(track.title)
  var plain = Model(track)
  for letter in route.bytes {
    move: Move = match letter {
      '>' => :play
      '<' => :rewind
      else => :fresh(read_step(letter))
    }

    plain = plain.after(move) else panic("the route breaks a rule")
    key_in(tab, "{Char(letter)}")
    expect tab.texts(role(:cell)) == plain.read_out(track)
  }
}

import test_tabs { css, open_tab, role }
import ./album
import ./game { Move }
import ./helpers { is_drawn_at, key_in, news, open_track, robot, square_shows }
import ./model { Model }
import ./routes { gold_route }
import ./sketch { read_steps }

with test_tabs

test "the first room is drawn as it's sketched" {
  tab = open_tab("/")
  expect tab.texts(css("h2")) == ["A1 Press Play"]
  expect is_drawn_at(tab, ".robot", 1, 4)
  expect square_shows(tab, 9, 1, ".exit") and square_shows(tab, 4, 4, ".hole")
  expect tab.count(css(".hole")) == 11 and tab.count(css(".floor")) == 12
}

test "a crate on the plate opens the gate, which rewinding leaves open and undo shuts" {
  tab = open_track("Be Kind, Rewind")
  key_in(tab, "RU>>>")
  expect news(tab) == "Played right, and pushed a crate."
  key_in(tab, "<")
  expect is_drawn_at(tab, ".crate", 7, 1) and is_drawn_at(tab, ".robot", 5, 1)
  expect square_shows(tab, 7, 1, ".plate.held") and square_shows(tab, 1, 5, ".gate.open")
  tab.click("Undo")
  tab.click("Undo")
  expect is_drawn_at(tab, ".crate", 6, 1) and square_shows(tab, 1, 5, ".gate:not(.open)")
}

test "cracked floor is drawn as a hole once the robot has left it" {
  tab = open_track("Breakbeat")
  key_in(tab, "L")
  expect square_shows(tab, 5, 5, ".cracks") and not square_shows(tab, 5, 5, ".hole")
  key_in(tab, "L")
  expect square_shows(tab, 5, 5, ".hole")
}

test "a crate that has filled a hole is drawn sunk" {
  tab = open_track("Filler")
  expect tab.count(css(".sunk")) == 0
  key_in(tab, gold_route("Filler"))
  expect tab.count(css(".sunk")) == 1
}

// Between them, these have every kind of square, and a fall.
test "after every move, each square reads as the plain model has it" {
  set_time_limit(120s)
  (index, route) = each((0, "RRR"), (6, gold_route("Breakbeat")), (17, gold_route("Hidden Track")))
  track = album.tracks[index]
  tab = open_track(track.title)
  var plain = Model(track)
  for letter in route.bytes {
    move: Move = match letter {
      '>' => :play
      '<' => :rewind
      else => :fresh(read_steps("{Char(letter)}")[0])
    }

    plain = plain.after(move) else panic("the route breaks a rule")
    key_in(tab, "{Char(letter)}")
    expect tab.texts(role(:cell)) == plain.read_out(track)
  }
}

test "a swipe on the room is one fresh step, and a tap or an interrupted swipe is none" {
  tab = open_tab("/")
  room = css(".room")
  tab.tap(room)
  tab.finger_down(room, 100.0, 100.0)
  tab.finger_move(room, 100.0, 10.0)
  tab.cancel_touch()
  tab.finger_down(room, 100.0, 200.0)
  tab.finger_move(room, 400.0, 230.0)
  tab.finger_up()
  expect is_drawn_at(tab, ".robot", 2, 4) and tab.texts(css(".charge")) == ["2 steps left"]
}

// The room's own coordinates are scaled, so these two measure in pixels on the stage around it.
test "a swipe of 24 pixels is too short to be a step, and one of 32 isn't" {
  set_time_limit(120s)
  (pixels, ends_on, charge) = each((24.0, (5, 2), "3 steps left"), (32.0, (5, 3), "2 steps left"))
  tab = open_track("Press Play")
  tab.resize(390, 844)
  tab.finger_down(css(".stage"), 150.0, 150.0)
  tab.finger_move(css(".stage"), 150.0 + pixels, 150.0)
  tab.finger_up()
  expect robot(tab) == ends_on and tab.texts(css(".charge")) == [charge]
}

test "a mouse can't swipe" {
  set_time_limit(120s)
  tab = open_track("Found Sound")
  tab.resize(1280, 800)
  tab.point_at(css(".stage"), 300.0, 250.0)
  tab.pointer_down()
  tab.point_at(css(".stage"), 400.0, 250.0)
  tab.pointer_up()
  expect robot(tab) == (6, 2) and tab.is_disabled("Undo")
}

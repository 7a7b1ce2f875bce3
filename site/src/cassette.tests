import test_tabs { BrowserTab, css, open_tab, wait }
import ./helpers { is_drawn_at, key_in }

with test_tabs

// Reads the three cells of the first track's ribbon, from left to right.
fn ribbon(tab: BrowserTab) -> List<Text> {
  wait(1s)
  numbers = tab.texts(css(".cell text"))
  List.filled_by(numbers.size, i => {
    step = tab.attribute(css(".cell:nth-child({i + 1}) [data-step]"), "data-step") else "missing"
    "{numbers[i]} {step}"
  })
}

test "the ribbon shows the recording, with the head's cell in the middle" {
  tab = open_tab("/")
  expect ribbon(tab) == ["3 blank", "1 blank", "2 blank"]
  key_in(tab, "DR")
  expect ribbon(tab) == ["2 right", "3 blank", "1 down"]
  expect tab.attribute(css(".cell:first-child"), "transform") == "translate(32 0)"
  expect tab.attribute(css(".cell [data-step=right] path"), "transform") == "rotate(90)"
  expect tab.attribute(css(".cell:nth-child(2)"), "transform")
    == tab.attribute(css(".head"), "transform")
  expect tab.name_of(css(".cassette"))
    == "The tape reads down, right, blank. The head is on cell 3."
}

test "recording overwrites only the cell under the head" {
  tab = open_tab("/")
  key_in(tab, "RR<<L")
  expect ribbon(tab) == ["1 left", "2 right", "3 blank"]
}

test "turning the pencil clockwise plays, and turning it back rewinds" {
  tab = open_tab("/")
  cassette = css(".cassette")
  key_in(tab, "RRU")
  tab.point_at(cassette, 260.0, 140.0)
  tab.pointer_down()
  tab.point_at(cassette, 160.0, 240.0)
  tab.point_at(cassette, 60.0, 140.0)
  expect is_drawn_at(tab, ".robot", 5, 3)
  tab.point_at(cassette, 160.0, 240.0)
  expect is_drawn_at(tab, ".robot", 4, 3)

  tab.pointer_up()
  tab.point_at(cassette, 260.0, 140.0)
  expect is_drawn_at(tab, ".robot", 4, 3)
}

test "a second finger doesn't wind, and an interrupted turn springs back" {
  tab = open_tab("/")
  cassette = css(".cassette")
  tab.finger_down(cassette, 260.0, 140.0)
  tab.finger_move(cassette, 250.0, 190.0)
  tab.finger_down(cassette, 60.0, 140.0, finger: 2)
  tab.finger_move(cassette, 160.0, 40.0, finger: 2)
  wait(1s)
  expect tab.attribute(css(".pencil"), "transform") != "rotate(140)"
  tab.cancel_touch()
  expect ribbon(tab) == ["3 blank", "1 blank", "2 blank"]
  expect tab.attribute(css(".pencil"), "transform") == "rotate(140)"
}

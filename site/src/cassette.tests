import test_tabs { BrowserTab, css, open_tab, wait }
import ./helpers { key_in }

with test_tabs

// Reads the three cells of the first track's ribbon, from left to right.
fn ribbon(tab: BrowserTab) -> List<Text> {
  wait(1s)
  numbers = tab.texts(css(".cell text"))
  List.filled_by(numbers.size, i => {
    step = tab.attribute(css(".cell:nth-child({i + 1}) [data-step]"), "data-step") else "missing"
    "{numbers[i]} {step}"
  })
}

test "the ribbon shows the recording, with the head's cell in the middle" {
  tab = open_tab("/")
  expect ribbon(tab) == ["3 blank", "1 blank", "2 blank"]
  key_in(tab, "DR")
  expect ribbon(tab) == ["2 right", "3 blank", "1 down"]
  expect tab.attribute(css(".cell [data-step=right] path"), "transform") == "rotate(90)"
  expect tab.attribute(css(".cell:nth-child(2)"), "transform")
    == tab.attribute(css(".head"), "transform")
  expect tab.name_of(css(".cassette"))
    == "The tape reads down, right, blank. The head is on cell 3."
}

test "recording overwrites only the cell under the head" {
  tab = open_tab("/")
  key_in(tab, "RR<<L")
  expect ribbon(tab) == ["1 left", "2 right", "3 blank"]
}

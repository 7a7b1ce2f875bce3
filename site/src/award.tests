import test_tabs { css, wait }
import ./helpers { key_in, open_track }

with test_tabs

test "one press too many on Play doesn't skip the award and leave the track" {
  tab = open_track("Press Play")
  key_in(tab, "RRU")
  tab.focus("Play")
  for _ in 0..9 {
    tab.press("space")
    wait(200ms)
  }

  expect tab.texts(css("h2")) == ["A1 Press Play"]
  expect tab.texts(css(".award h3")) == ["Gold record!"]
}

import test_tabs { css, open_tab }
import ./helpers { key_in, open_track }

with test_tabs

test "the trails show one lap each way, and warn of a fall" {
  tab = open_tab("/")
  expect tab.count(css(".trail")) == 0
  key_in(tab, "RR")
  expect tab.attribute(css(".forward .fatal"), "transform") == "translate(256,256)"
  key_in(tab, "U")
  expect tab.attribute(css(".forward polyline"), "points") == "192,192 256,192 320,192 320,128"
  expect tab.attribute(css(".backward polyline"), "points") == "192,192 192,256 128,256 64,256"
  expect tab.count(css(".fatal")) == 0
}

test "a trail allows for walls and crates, and moves nothing" {
  tab = open_track("Found Sound")
  expect tab.attribute(css(".forward polyline"), "points") == "64,320 64,256 128,256 192,256"
  expect tab.attribute(css(".backward polyline"), "points") == "64,320 64,256"
  expect tab.is_disabled("Restart")
}

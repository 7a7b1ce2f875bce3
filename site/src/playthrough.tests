import test_tabs { css, open_tab, wait }
import ./album
import ./helpers { key_in, news, robot }
import ./routes { gold_route }

with test_tabs

test "the first room is escaped just as README.md tells a newcomer" {
  tab = open_tab("/")
  expect tab.texts(css("h2")) == ["A1 Press Play"]
  for key in ["d", "d", "w"] { tab.press(key) }
  expect news(tab) == "Recorded up. The battery is flat, but you can still wind."
  tab.press("q")
  expect news(tab) == "Rewound up, which makes down." and robot(tab) == (5, 4)
  for _ in 0..8 { tab.press("e") }
  expect tab.count(css(".award")) == 0
  tab.press("e")
  expect tab.texts(css(".award h3")) == ["Gold record!"]
}

test "the whole cassette can be played for gold" {
  set_time_limit(10m)
  tab = open_tab("/")
  tab.click("Mute")
  for index, track in album.tracks {
    key_in(tab, gold_route(track.title))
    expect tab.texts(css(".award h3")) == ["Gold record!"]
    wait(1s)
    tab.click(match index {
      8 => "Flip to side B"
      17 => "See your records"
      else => "Next track"
    })
  }

  expect tab.texts(css(".summary")) == ["18 of 18 escaped, 18 gold"]
}

test "clicking and typing at random never breaks the page" {
  set_time_limit(120s)
  tab = open_tab("/")
  tab.run_random_steps(60)
  expect tab.count(css(".robot")) == 1
}

import test_tabs { css, open_tab, wait }
import ./album
import ./helpers { key_in }
import ./routes { gold_route }

with test_tabs

test "the whole cassette can be played for gold" {
  set_time_limit(10m)
  tab = open_tab("/")
  tab.click("Mute")
  for index, track in album.tracks {
    key_in(tab, gold_route(track.title))
    expect tab.texts(css(".award h3")) == ["Gold record!"]
    wait(1s)
    tab.click(match index {
      8 => "Flip to side B"
      17 => "See your records"
      else => "Next track"
    })
  }

  expect tab.texts(css(".summary")) == ["18 of 18 escaped, 18 gold"]
}

test "clicking and typing at random never breaks the page" {
  set_time_limit(120s)
  tab = open_tab("/")
  tab.run_random_steps(60)
  expect tab.count(css(".robot")) == 1
}

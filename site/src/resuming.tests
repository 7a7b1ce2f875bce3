import test_tabs { BrowserTab, css }
import ./helpers { game_shown, key_in, open_track }

with test_tabs

fn pick(tab: BrowserTab, title: Str) {
  tab.click("Tracks")
  tab.click(css(".name", text: title))
}

test "a look at another track doesn't wipe the recording" {
  tab = open_track("Hidden Track")
  key_in(tab, "R<<<<<<<<")
  before = game_shown(tab)
  pick(tab, "Duet")
  pick(tab, "Hidden Track")
  expect game_shown(tab) == before
}

test "a reload doesn't wipe the recording" {
  tab = open_track("Hidden Track")
  key_in(tab, "R<<<<<<<<")
  before = game_shown(tab)
  tab.reload()
  expect game_shown(tab) == before
}

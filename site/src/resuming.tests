import test_tabs { BrowserTab, css, open_tab }
import ./helpers { game_shown, key_in, open_track, random_presses }

with test_tabs

fn pick(tab: BrowserTab, title: Str) {
  tab.click("Tracks")
  tab.click(css(".name", text: title))
}

test "a look at another track doesn't wipe the recording" {
  tab = open_track("Hidden Track")
  key_in(tab, "R<<<<<<<<")
  before = game_shown(tab)
  pick(tab, "Duet")
  pick(tab, "Hidden Track")
  expect game_shown(tab) == before
}

test "a reload doesn't wipe the recording" {
  tab = open_track("Hidden Track")
  key_in(tab, "R<<<<<<<<")
  before = game_shown(tab)
  tab.reload()
  expect game_shown(tab) == before
}

// Later presses of Undo and Redo show whether the history has been kept too.
test "any play goes just as it would have, however often the player leaves and comes back" {
  set_time_limit(120s)
  (seed, title) = each((0, "Breakbeat"), (1, "Hidden Track"))
  steady = open_tab("/", browser: "another")
  steady.click("Mute")
  pick(steady, title)
  restless = open_track(title)
  for round, burst in random_presses(seed, 60).chunks(5) {
    for control in burst {
      for tab in [steady, restless] { tab.press(control.key) }
      expect game_shown(restless) == game_shown(steady)
    }

    if round % 2 == 0 {
      restless.reload()
    } else {
      pick(restless, "Duet")
      key_in(restless, "<")
      pick(restless, title)
    }

    expect game_shown(restless) == game_shown(steady)
  }
}

import random
import test_tabs { css }
import ./helpers { game_shown, key_in, open_track, pick_by_title, random_presses }
import ./routes { gold_route }

with test_tabs

test "a look at another track doesn't wipe the recording" {
  tab = open_track("Hidden Track")
  key_in(tab, "R<<<<<<<<")
  before = game_shown(tab)
  pick_by_title(tab, "Duet")
  pick_by_title(tab, "Hidden Track")
  expect game_shown(tab) == before
}

test "a reload doesn't wipe the recording" {
  tab = open_track("Hidden Track")
  key_in(tab, "R<<<<<<<<")
  before = game_shown(tab)
  tab.reload()
  expect game_shown(tab) == before
}

// Later presses of Undo and Redo show whether the history has been kept too.
test "any play goes just as it would have, however often the player leaves and comes back" {
  set_time_limit(120s)
  (seed, title) = each((0, "Breakbeat"), (1, "Hidden Track"))
  steady = open_track(title, browser: "another")
  restless = open_track(title)
  for round, burst in random_presses(seed, 60).chunks(5) {
    for control in burst {
      for tab in [steady, restless] { tab.press(control.key) }
      expect game_shown(restless) == game_shown(steady)
    }

    if round % 2 == 0 {
      restless.reload()
    } else {
      pick_by_title(restless, "Duet")
      key_in(restless, "<")
      pick_by_title(restless, title)
    }

    expect game_shown(restless) == game_shown(steady)
  }
}

test "two tabs keep each other's rooms, and on one track the last to move is kept" {
  set_time_limit(120s)
  first = open_track("Filler")
  second = open_track("Duet")
  for moves in ["R", ">", "<"] {
    for tab in [first, second] { key_in(tab, moves) }
  }

  (filler, duet) = (game_shown(first), game_shown(second))
  pick_by_title(first, "Duet")
  expect game_shown(first) == duet
  key_in(first, "<<")
  expect game_shown(second) == duet
  pick_by_title(second, "Filler")
  expect game_shown(second) == filler
  pick_by_title(second, "Duet")
  expect game_shown(second) == game_shown(first)
}

test "a room that was escaped begins again, and one with the escape undone doesn't" {
  tab = open_track("Press Play")
  start = game_shown(tab)
  key_in(tab, gold_route("Press Play"))
  tab.press("z")
  tab.reload()
  tab.click("Redo")
  expect tab.texts(css(".award h3")) == ["Gold record!"]
  tab.reload()
  expect game_shown(tab) == start
}

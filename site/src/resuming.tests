import random
import test_tabs { css }
import ./helpers {
  game_shown, key_in, moves_warning, news, open_track, pick_by_title, random_presses,
  stored_letters,
}
import ./routes { gold_route }

with test_tabs

test "a look at another track doesn't wipe the recording" {
  tab = open_track("Hidden Track")
  key_in(tab, "R<<<<<<<<")
  before = game_shown(tab)
  pick_by_title(tab, "Duet")
  pick_by_title(tab, "Hidden Track")
  expect game_shown(tab) == before
}

test "a reload doesn't wipe the recording" {
  tab = open_track("Hidden Track")
  key_in(tab, "R<<<<<<<<")
  before = game_shown(tab)
  tab.reload()
  expect game_shown(tab) == before
}

// Later presses of Undo and Redo show whether the history has been kept too.
test "any play goes just as it would have, however often the player leaves and comes back" {
  set_time_limit(120s)
  (seed, title) = each((0, "Breakbeat"), (1, "Hidden Track"))
  steady = open_track(title, browser: "another")
  restless = open_track(title)
  for round, burst in random_presses(seed, 60).chunks(5) {
    for control in burst {
      for tab in [steady, restless] { tab.press(control.key) }
      expect game_shown(restless) == game_shown(steady)
    }

    if round % 2 == 0 {
      restless.reload()
    } else {
      pick_by_title(restless, "Duet")
      key_in(restless, "<")
      pick_by_title(restless, title)
    }

    expect game_shown(restless) == game_shown(steady)
  }
}

test "two tabs keep each other's rooms, and on one track the last to move is kept" {
  set_time_limit(120s)
  first = open_track("Filler")
  second = open_track("Duet")
  for moves in ["R", ">", "<"] {
    for tab in [first, second] { key_in(tab, moves) }
  }

  (filler, duet) = (game_shown(first), game_shown(second))
  pick_by_title(first, "Duet")
  expect game_shown(first) == duet
  key_in(first, "<<")
  expect game_shown(second) == duet
  pick_by_title(second, "Filler")
  expect game_shown(second) == filler
  pick_by_title(second, "Duet")
  expect game_shown(second) == game_shown(first)
}

test "a room that was escaped begins again, and one with the escape undone doesn't" {
  tab = open_track("Press Play")
  start = game_shown(tab)
  key_in(tab, gold_route("Press Play"))
  tab.press("z")
  tab.reload()
  tab.click("Redo")
  expect tab.texts(css(".award h3")) == ["Gold record!"]
  tab.reload()
  expect game_shown(tab) == start
}

test "with no room to save, play goes on and other tracks can still be looked at" {
  tab = open_track("Filler")
  tab.set_storage_full(true)
  key_in(tab, "RD")
  before = game_shown(tab)
  expect tab.texts(css(".charge")) == ["2 steps left"]
  pick_by_title(tab, "Duet")
  pick_by_title(tab, "Filler")
  expect game_shown(tab) == before
}

test "the page says so while moves can't be saved, and then saves them all" {
  tab = open_track("Punch In")
  tab.set_storage_full(true)
  expect not tab.is_visible(moves_warning)
  key_in(tab, "<")
  expect tab.name_of(css(".room")).ends_with("column 7, row 2.") and tab.is_visible(moves_warning)

  tab.set_storage_full(false)
  key_in(tab, "<")
  expect not tab.is_visible(moves_warning)
  tab.reload()
  expect tab.name_of(css(".cassette")).ends_with("The head is on cell 4.")
  for _ in 0..2 { tab.click("Undo") }
  expect tab.is_disabled("Undo")
}

test "as storage fills and empties, the warning shows just while a reload would lose something" {
  set_time_limit(120s)
  seed = each(0..3)
  var rng = random.new(u64(seed))
  roomy = open_track("Duet", browser: "another")
  cramped = open_track("Duet")
  for burst in random_presses(seed, 36).chunks(3) {
    cramped.set_storage_full(rng.chance(0.5))
    if rng.chance(0.4) {
      title = ["Duet", "Punch In", "Radio Edit"][rng.below(3)]
      for tab in [roomy, cramped] { pick_by_title(tab, title) }
    }

    for control in burst {
      if roomy.is_disabled(control.button) { continue }
      for tab in [roomy, cramped] { tab.press(control.key) }
      is_kept = stored_letters(cramped) == stored_letters(roomy)
        and cramped.stored(:local, "track") == roomy.stored(:local, "track")
      expect cramped.is_visible(moves_warning) == not is_kept

      // Play goes on just the same, and there's nothing to dismiss.
      expect game_shown(cramped) == game_shown(roomy) and news(cramped) == news(roomy)
      expect cramped.count("Dismiss") == 0
    }
  }
}

test "once there's room, moves are saved again, whatever has happened to storage meanwhile" {
  set_time_limit(120s)
  tab = open_track("Punch In")
  key_in(tab, "<")
  tab.set_storage_full(true)
  key_in(tab, "<")
  pick_by_title(tab, "Filler")
  tab.set_storage_full(false)

  // The player makes room by clearing the site's data, and may then play in another tab.
  tab.store(:local, "journals", none)
  others = each("", `"Duet":"<",`)
  if others != "" { key_in(open_track("Duet"), "<") }

  key_in(tab, "R")
  expect not tab.is_visible(moves_warning)
  expect stored_letters(tab) == `{` + others + `"Punch In":"<<","Filler":"R"}`
}

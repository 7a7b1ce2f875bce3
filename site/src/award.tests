import test_tabs { css, open_tab, wait }
import ./helpers { game_shown, key_in, open_track }
import ./routes { gold_route, silver_route }

with test_tabs

test "an escape at par is gold, and leads on to a clean track" {
  tab = open_tab("/")
  key_in(tab, gold_route("Press Play"))
  expect tab.texts(css(".award p")) == ["Out in 3 fresh steps. Nobody could use fewer."]
  wait(1s)
  tab.press("enter")
  expect tab.texts(css("h2")) == ["A2 Wall of Sound"]
  expect tab.count(css(".award")) == 0 and tab.is_disabled("Undo")
}

test "one press too many on Play doesn't skip the award and leave the track" {
  tab = open_track("Press Play")
  key_in(tab, "RRU")
  tab.focus("Play")
  for _ in 0..9 {
    tab.press("space")
    wait(200ms)
  }

  expect tab.texts(css("h2")) == ["A1 Press Play"]
  expect tab.texts(css(".award h3")) == ["Gold record!"]
}

// The card has faded in after 750 ms. Until then, any press was meant for the game.
test "no kind of award takes a press before it's in sight, and each does afterward" {
  set_time_limit(120s)
  (title, route, way_on) = each(
    ("Press Play", gold_route("Press Play"), "Next track"),
    ("Be Kind, Rewind", silver_route("Be Kind, Rewind"), "Next track"),
    ("Hidden Track", gold_route("Hidden Track"), "See your records"),
  )
  tab = open_track(title)
  key_in(tab, route)
  tab.press("z")

  // The robot escapes again, by a button that has the focus.
  tab.click("Redo")
  escaped = game_shown(tab)
  for _ in 0..8 {
    for key in ["space", "enter"] { tab.press(key) }
    expect game_shown(tab) == escaped and tab.count(css("dialog")) == 0
    expect tab.count(css(".award button:not([disabled])")) == 0
    wait(100ms)
  }

  expect tab.is_focused(way_on) and tab.count(css(".award button[disabled]")) == 0
}

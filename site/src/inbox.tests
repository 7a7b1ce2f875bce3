import test_tabs { css, open_tab, wait }
import ./album
import ./helpers {
  corridor, final_news, follow, game_shown, key_in, link_to, news, open_track, side_c_shown,
  undos_left,
}
import ./puzzle { Puzzle, drawn }

with test_tabs

test "a link opens in a new browser, with the par that a fresh check finds" {
  tab = open_tab(link_to(drawn("@.. ... ..E", "D", 2), "Corner"))
  expect final_news(tab) == "" and tab.address() == "/"
  expect tab.texts(css("h2, .par, .charge")) == ["C1 Corner", "Gold: 1 fresh step", "2 steps left"]
  expect side_c_shown(tab) == ["C1 | Corner | par 1"]
}

test "a link opens in a tab that's playing, and one that's already there keeps its title and room" {
  tab = open_track("Found Sound")
  key_in(tab, ">>")
  tab.click("How to play")
  expect follow(tab, link_to(corridor(1), "First")) == "" and tab.count(css("dialog")) == 0
  key_in(tab, "D")
  half_played = game_shown(tab)
  expect follow(tab, link_to(corridor(2), "Second")) == ""
  expect follow(tab, link_to(corridor(1), "Renamed")) == "" and game_shown(tab) == half_played
  expect side_c_shown(tab) == ["C1 | First | par 0", "C2 | Second | par 0"]
  expect undos_left(open_track("Found Sound")) == 2
}

test "a link that's cut short, or has no par, adds nothing and the game goes on" {
  set_time_limit(120s)
  whole = link_to(corridor(1), "Перемотка <b>&#?%")
  tab = open_track("Found Sound")
  key_in(tab, ">>")
  before = game_shown(tab)
  cut_short = [1, 10, whole.size - 3].map(lost => "{whole.first_bytes(whole.size - lost)}")
  no_par = ["..E ... ...", "@.. ... ...", "@#E ### ...", "@.. ... ..E"].map(
    room => link_to(drawn(room), "A")
  )
  for address in cut_short + no_par + ["/#%E0%A4%A"] {
    expect follow(tab, address) == unplayable and game_shown(tab) == before

    // The message goes at the next hint, or the next move.
    tab.press("h")
    expect final_news(tab) == "Play 11 cells."
  }

  expect follow(tab, no_par[0]) == unplayable
  key_in(tab, ">")
  expect news(tab) == "Play 10 cells."
  expect side_c_shown(tab).is_empty() and undos_left(tab) == 3
}

test "a second link takes over from one that's still being checked" {
  set_time_limit(120s)
  tab = open_track("Duet")
  tab.visit(link_to(album.tracks[17].puzzle(), "Slow"))
  expect news(tab) == "Checking the link…"
  expect follow(tab, link_to(corridor(1), "Quick")) == ""
  wait(1s)
  expect side_c_shown(tab) == ["C1 | Quick | par 0"]
}

test "tabs that open links at the same time keep each other's tracks, and add none twice" {
  set_time_limit(120s)
  tabs = List.filled_by(3, _ => open_tab("/"))
  (slow, quick) = (album.tracks[16].puzzle(), corridor(1))
  for index, tab in tabs {
    tab.visit(if index == 1 { link_to(quick, "Quick") } else { link_to(slow, "Slow") })
  }

  wait(1s)
  for tab in tabs {
    expect side_c_shown(tab) == ["C1 | Quick | par 0", "C2 | Slow | par 1"]
  }
}

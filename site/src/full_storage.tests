// What's kept of the records and rooms that were played while storage was full.
import test_tabs { BrowserTab, css, open_tab, wait }
import ./helpers {
  corridor, dismiss_notice, follow, key_in, link_to, moves_warning, open_track, pick, pick_by_title,
  remix, robot, save, side_c_shown, summary, undos_left,
}
import ./routes { gold_route, silver_route }
import ./track { id_for }

with test_tabs

// Fills storage for these moves, and then makes room.
fn key_in_unsaved(tab: BrowserTab, moves: Str) {
  tab.set_storage_full(true)
  key_in(tab, moves)
  dismiss_notice(tab)
  tab.set_storage_full(false)
}

test "records are saved again once there's room, though another tab has saved one" {
  set_time_limit(120s)
  first = open_track("Press Play")
  key_in_unsaved(first, gold_route("Press Play"))
  key_in(open_track("Dead Air"), gold_route("Dead Air"))
  for title in ["Wall of Sound", "Be Kind, Rewind"] {
    pick_by_title(first, title)
    key_in(first, gold_route(title))
  }

  expect not first.is_visible(moves_warning) and summary(first) == "4 of 18 escaped, 4 gold"
  first.reload()
  expect summary(first) == "4 of 18 escaped, 4 gold"
}

test "the move that ends the warning saves the record too" {
  tab = open_track("Press Play")
  tab.set_storage_full(true)
  key_in(tab, gold_route("Press Play"))
  dismiss_notice(tab)
  wait(1s)
  tab.click("Next track")
  key_in(tab, "R")
  expect tab.is_visible(moves_warning) and tab.count("Dismiss") == 0

  tab.set_storage_full(false)
  key_in(tab, ">")
  expect not tab.is_visible(moves_warning)
  tab.reload()
  expect summary(tab) == "1 of 18 escaped, 1 gold" and robot(tab) == (6, 3) and undos_left(tab) == 2
}

test "of an unsaved record and another tab's, the better is kept" {
  set_time_limit(120s)
  (gold, silver) = (gold_route("Found Sound"), silver_route("Found Sound"))
  (unsaved, saved) = each((gold, silver), (silver, gold))
  first = open_track("Found Sound")
  key_in_unsaved(first, unsaved)
  key_in(open_track("Found Sound"), saved)
  pick(first, "A1")
  key_in(first, "R")
  first.reload()
  expect summary(first) == "1 of 18 escaped, 1 gold"
}

test "a move on one track doesn't put back an older room on another" {
  set_time_limit(120s)
  (has_second_tab, where_left, undos) = each((true, (5, 6), 8), (false, (5, 2), 2))
  first = open_track("Found Sound")
  key_in_unsaved(first, ">>")
  if has_second_tab { key_in(open_track("Found Sound"), ">>>>>>>>") }
  pick(first, "A1")
  key_in(first, "R")

  later = open_track("Found Sound")
  expect robot(later) == where_left and undos_left(later) == undos
  pick(later, "A1")
  expect robot(later) == (5, 3)
}

test "of two tabs' unsaved rooms on one track the later is kept, whichever is saved first" {
  set_time_limit(120s)
  tabs = List.filled_by(2, _ => open_track("Found Sound"))
  key_in_unsaved(tabs[0], ">>>")
  wait(1s)
  key_in_unsaved(tabs[1], ">>")
  for index in each([0, 1], [1, 0]) {
    wait(1s)
    pick(tabs[index], "A1")
    key_in(tabs[index], "R")
    expect not tabs[index].is_visible(moves_warning)
  }

  expect undos_left(open_track("Found Sound")) == 2
}

// A tab that's frozen hears of a delete and an add together, so the track never leaves its list.
test "a track that's deleted and added again unseen doesn't get back its unsaved record or room" {
  (link, id) = (link_to(corridor(2), "Again"), id_for(corridor(2)))
  tab = open_track("Press Play")
  expect follow(tab, link) == ""
  key_in_unsaved(tab, ">>")
  pick(tab, "C1")
  key_in_unsaved(tab, "D")
  pick(tab, "A1")

  wait(1s)
  elsewhere = open_tab("/", browser: "another")
  expect follow(elsewhere, link) == ""
  tab.store(:unsent, id, elsewhere.stored(:unsent, id))
  key_in(tab, "R")
  pick(tab, "C1")
  expect side_c_shown(tab) == ["C1 | Again | par 0"] and tab.is_disabled("Undo")
}

test "a track that another tab renames keeps its unsaved record" {
  tab = open_track("Press Play")
  expect follow(tab, link_to(corridor(2), "Before")) == ""
  key_in_unsaved(tab, ">>")

  wait(1s)
  other = open_tab("/")
  remix(other, "C1")
  other.type("Title", "After")
  expect save(other) == ""
  pick(tab, "A1")
  key_in(tab, "R")
  expect side_c_shown(other) == ["C1 | After | best 0 · par 0"]
}

test "the warning about an unsaved record stays in the studio, beside the one about the draft" {
  tab = open_track("Press Play")
  tab.set_storage_full(true)
  key_in(tab, gold_route("Press Play"))
  dismiss_notice(tab)
  remix(tab, "A1")
  expect summary(tab) == "1 of 18 escaped, 1 gold"
  expect tab.texts(css(".unsaved strong")) == ["Your draft isn't being saved.", moves_warning]

  tab.set_storage_full(false)
  tab.type("Title", "Kept")
  expect tab.texts(css(".unsaved strong")) == [moves_warning]
}

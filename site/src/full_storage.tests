// What the page says while storage is full, and what it keeps: moves, records, tracks and the
// draft. two_tabs.tests fills and empties storage at random too.
import random
import test_tabs { BrowserTab, css, open_tab, wait }
import ./helpers {
  corridor, delete_track, dismiss_notice, draft_shown, follow, game_shown, key_in, link_to,
  moves_warning, news, open_studio, open_track, open_with_two_tracks, paint_at, pick, pick_by_title,
  random_presses, remix, remixing_the_first_of_two, robot, room_shown, save, side_c_shown,
  stored_letters, summary, undos_left,
}
import ./routes { gold_route, silver_route }
import ./side_c
import ./track { id_for }

with test_tabs

// Fills storage for these moves, and then makes room.
fn key_in_unsaved(tab: BrowserTab, moves: Str) {
  tab.set_storage_full(true)
  key_in(tab, moves)
  dismiss_notice(tab)
  tab.set_storage_full(false)
}

test "with no room to save, play goes on and other tracks can still be looked at" {
  tab = open_track("Filler")
  tab.set_storage_full(true)
  key_in(tab, "RD")
  before = game_shown(tab)
  expect tab.texts(css(".charge")) == ["2 steps left"]
  pick_by_title(tab, "Duet")
  pick_by_title(tab, "Filler")
  expect game_shown(tab) == before
}

test "the page says so while moves can't be saved, and then saves them all" {
  tab = open_track("Punch In")
  tab.set_storage_full(true)
  expect not tab.is_visible(moves_warning)
  key_in(tab, "<")
  expect tab.name_of(css(".room")).ends_with("column 7, row 2.") and tab.is_visible(moves_warning)

  tab.set_storage_full(false)
  key_in(tab, "<")
  expect not tab.is_visible(moves_warning)
  tab.reload()
  expect tab.name_of(css(".cassette")).ends_with("The head is on cell 4.")
  for _ in 0..2 { tab.click("Undo") }
  expect tab.is_disabled("Undo")
}

test "as storage fills and empties, the warning shows just while a reload would lose something" {
  set_time_limit(120s)
  seed = each(0..3)
  var rng = random.new(u64(seed))
  roomy = open_track("Duet", browser: "another")
  cramped = open_track("Duet")
  for burst in random_presses(seed, 36).chunks(3) {
    cramped.set_storage_full(rng.chance(0.5))
    if rng.chance(0.4) {
      title = ["Duet", "Punch In", "Radio Edit"][rng.below(3)]
      for tab in [roomy, cramped] { pick_by_title(tab, title) }
    }

    for control in burst {
      if roomy.is_disabled(control.button) { continue }
      for tab in [roomy, cramped] { tab.press(control.key) }
      is_kept = stored_letters(cramped) == stored_letters(roomy)
        and cramped.stored(:local, "track") == roomy.stored(:local, "track")
      expect cramped.is_visible(moves_warning) == not is_kept

      // Play goes on just the same, and there's nothing to dismiss.
      expect game_shown(cramped) == game_shown(roomy) and news(cramped) == news(roomy)
      expect cramped.count("Dismiss") == 0
    }
  }
}

test "once there's room, moves are saved again, whatever has happened to storage meanwhile" {
  set_time_limit(120s)
  tab = open_track("Punch In")
  key_in(tab, "<")
  tab.set_storage_full(true)
  key_in(tab, "<")
  pick_by_title(tab, "Filler")
  tab.set_storage_full(false)

  // The player makes room by clearing the site's data, and may then play in another tab.
  tab.store(:local, "journals", none)
  others = each("", `"Duet":"<",`)
  if others != "" { key_in(open_track("Duet"), "<") }

  key_in(tab, "R")
  expect not tab.is_visible(moves_warning)
  expect stored_letters(tab) == `{` + others + `"Punch In":"<<","Filler":"R"}`
}

test "records are saved again once there's room, though another tab has saved one" {
  set_time_limit(120s)
  first = open_track("Press Play")
  key_in_unsaved(first, gold_route("Press Play"))
  key_in(open_track("Dead Air"), gold_route("Dead Air"))
  for title in ["Wall of Sound", "Be Kind, Rewind"] {
    pick_by_title(first, title)
    key_in(first, gold_route(title))
  }

  expect not first.is_visible(moves_warning) and summary(first) == "4 of 18 escaped, 4 gold"
  first.reload()
  expect summary(first) == "4 of 18 escaped, 4 gold"
}

test "the move that ends the warning saves the record too" {
  tab = open_track("Press Play")
  tab.set_storage_full(true)
  key_in(tab, gold_route("Press Play"))
  dismiss_notice(tab)
  wait(1s)
  tab.click("Next track")
  key_in(tab, "R")
  expect tab.is_visible(moves_warning) and tab.count("Dismiss") == 0

  tab.set_storage_full(false)
  key_in(tab, ">")
  expect not tab.is_visible(moves_warning)
  tab.reload()
  expect summary(tab) == "1 of 18 escaped, 1 gold" and robot(tab) == (6, 3) and undos_left(tab) == 2
}

test "of an unsaved record and another tab's, the better is kept" {
  set_time_limit(120s)
  (gold, silver) = (gold_route("Found Sound"), silver_route("Found Sound"))
  (unsaved, saved) = each((gold, silver), (silver, gold))
  first = open_track("Found Sound")
  key_in_unsaved(first, unsaved)
  key_in(open_track("Found Sound"), saved)
  pick(first, "A1")
  key_in(first, "R")
  first.reload()
  expect summary(first) == "1 of 18 escaped, 1 gold"
}

test "a move on one track doesn't put back an older room on another" {
  set_time_limit(120s)
  (has_second_tab, where_left, undos) = each((true, (5, 6), 8), (false, (5, 2), 2))
  first = open_track("Found Sound")
  key_in_unsaved(first, ">>")
  if has_second_tab { key_in(open_track("Found Sound"), ">>>>>>>>") }
  pick(first, "A1")
  key_in(first, "R")

  later = open_track("Found Sound")
  expect robot(later) == where_left and undos_left(later) == undos
  pick(later, "A1")
  expect robot(later) == (5, 3)
}

test "of two tabs' unsaved rooms on one track the later is kept, whichever is saved first" {
  set_time_limit(120s)
  tabs = List.filled_by(2, _ => open_track("Found Sound"))
  key_in_unsaved(tabs[0], ">>>")
  wait(1s)
  key_in_unsaved(tabs[1], ">>")
  for index in each([0, 1], [1, 0]) {
    wait(1s)
    pick(tabs[index], "A1")
    key_in(tabs[index], "R")
    expect not tabs[index].is_visible(moves_warning)
  }

  expect undos_left(open_track("Found Sound")) == 2
}

// A tab that's frozen hears of a delete and an add together, so the track never leaves its list.
test "a track that's deleted and added again unseen doesn't get back its unsaved record or room" {
  (link, id) = (link_to(corridor(2), "Again"), id_for(corridor(2)))
  tab = open_track("Press Play")
  expect follow(tab, link) == ""
  key_in_unsaved(tab, ">>")
  pick(tab, "C1")
  key_in_unsaved(tab, "D")
  pick(tab, "A1")

  wait(1s)
  elsewhere = open_tab("/", browser: "another")
  expect follow(elsewhere, link) == ""
  tab.store(:unsent, id, elsewhere.stored(:unsent, id))
  key_in(tab, "R")
  pick(tab, "C1")
  expect side_c_shown(tab) == ["C1 | Again | par 0"] and tab.is_disabled("Undo")
}

test "a track that another tab renames keeps its unsaved record" {
  tab = open_track("Press Play")
  expect follow(tab, link_to(corridor(2), "Before")) == ""
  key_in_unsaved(tab, ">>")

  wait(1s)
  other = open_tab("/")
  remix(other, "C1")
  other.type("Title", "After")
  expect save(other) == ""
  pick(tab, "A1")
  key_in(tab, "R")
  expect side_c_shown(other) == ["C1 | After | best 0 · par 0"]
}

test "the warning about an unsaved record stays in the studio, beside the one about the draft" {
  tab = open_track("Press Play")
  tab.set_storage_full(true)
  key_in(tab, gold_route("Press Play"))
  dismiss_notice(tab)
  remix(tab, "A1")
  expect summary(tab) == "1 of 18 escaped, 1 gold"
  expect tab.texts(css(".unsaved strong")) == ["Your draft isn't being saved.", moves_warning]

  tab.set_storage_full(false)
  tab.type("Title", "Kept")
  expect tab.texts(css(".unsaved strong")) == [moves_warning]
}

test "a track can be deleted while storage is full, and its unsaved moves go with it" {
  tab = open_with_two_tracks()
  pick(tab, "C1")
  tab.set_storage_full(true)
  key_in(tab, "D")
  delete_track(tab, "C1")
  tab.set_storage_full(false)
  key_in(tab, "R")
  expect side_c_shown(tab).size == 1
  expect stored_letters(tab) == `{"Press Play":"R"}`
}

test "if the browser can't keep a link's track, the page says so, and it can be opened later" {
  tab = open_track("Duet")
  tab.set_storage_full(true)
  expect follow(tab, link_to(corridor(1), "Later")) == side_c.cannot_keep
  expect side_c_shown(tab).is_empty() and tab.texts(css("h2")) == ["B8 Duet"]
  tab.set_storage_full(false)
  expect follow(tab, link_to(corridor(1), "Later")) == "" and tab.texts(css("h2")) == ["C1 Later"]
}

test "the page says so while the draft can't be kept" {
  tab = open_studio(3, 3)
  tab.set_storage_full(true)
  paint_at(tab, "Wall", [(1, 1)])
  expect tab.is_visible("Your draft isn't being saved.")
  tab.set_storage_full(false)
  paint_at(tab, "Wall", [(1, 2)])
  expect not tab.is_visible("Your draft isn't being saved.")
  tab.reload()
  expect room_shown(tab) == "##. ... ..."
}

test "if the browser can't keep a track, the page says so, and the draft stays" {
  tab = remixing_the_first_of_two()
  if each(false, true) { tab.type("Battery", "3") }
  tab.type("Title", "Lost")
  before = draft_shown(tab)
  tab.set_storage_full(true)
  expect save(tab) == "This browser can't keep the track. Its storage may be full."
  expect side_c_shown(tab) == ["C1 | One | par 0", "C2 | Two | par 0"]
    and draft_shown(tab) == before
  tab.set_storage_full(false)
  tab.reload()
  expect draft_shown(tab) == before and save(tab) == ""
}

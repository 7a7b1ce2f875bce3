// How a track gets into the studio by Remix, and from there to side C by Save.
import test_tabs { css, open_tab, wait }
import ./album
import ./helpers {
  answer, checked, delete_track, draft_shown, final_answer, final_news, key_in, open_studio,
  open_track, paint_at, pick, remix, remixing_the_first_of_two, save, set_tape, side_c_shown,
  square, undos_left,
}

with test_tabs

test "Remix opens each of the eighteen in the studio, where Check gives its par" {
  set_time_limit(300s)
  tab = open_tab("/")
  for index, track in album.tracks {
    remix(tab, album.code(index))
    if index > 0 { tab.click("Replace") }
    expect tab.value("Title") == track.title and checked(tab) == "Par {track.par}."
  }
}

test "Save adds nothing until there's a way out" {
  tab = open_studio(5, 3)
  paint_at(tab, "Wall", List.filled_by(10, i => (1 + i / 5 * 2, 1 + i % 5)))
  for (brush, column) in [("Robot", 1), ("Hole", 3), ("Exit", 5)] {
    paint_at(tab, brush, [(2, column)])
  }

  set_tape(tab, ["blank"])
  tab.type("Battery", "1")
  expect checked(tab) == "There's no way out." and save(tab) == "There's no way out."
  expect side_c_shown(tab).is_empty()

  paint_at(tab, "Crate", [(2, 2)])
  expect checked(tab) == "Par 1."
  tab.reload()
  expect draft_shown(tab) == ["Untitled", "##### @$O.E #####", "blank", "1"]
  expect save(tab) == "" and tab.texts(css("h2")) == ["C1 Untitled"]
  key_in(tab, "R>>>")
  expect tab.texts(css(".award h3")) == ["Gold record!"]
}

test "a remix is a track of its own, and the same one again is only renamed" {
  set_time_limit(120s)
  tab = open_track("Be Kind, Rewind")
  key_in(tab, "R")
  remix(tab, "A3")
  expect tab.name_of(square(4, 4)) == "Row 4, column 4: robot"
  expect draft_shown(tab)[2..] == ["blank blank", "3"] and checked(tab) == "Par 2."
  set_tape(tab, ["right", "up"])
  expect save(tab) == ""
    and tab.texts(css("h2, .par")) == ["C1 Be Kind, Rewind", "Gold: 0 fresh steps"]
  tab.click("Hint")
  expect final_news(tab) == "Play 5 cells."
  key_in(tab, ">>>>><<<<<<<<<<<")
  expect tab.texts(css(".award h3")) == ["Gold record!"]
  pick(tab, "A3")
  expect undos_left(tab) == 1
  tab.click("Tracks")
  expect tab.texts(css("[aria-current=true] small, .summary"))
    == ["0 of 18 escaped, 0 gold", "par 2"]
  tab.click("Close")

  title = "Перемотка <b>&#?%"
  remix(tab, "C1")
  tab.type("Title", title)
  expect save(tab) == "" and tab.texts(css("h2, .title")) == ["C1 {title}", title]
  expect side_c_shown(tab) == ["C1 | {title} | best 0 · par 0"]
  remix(tab, "C1")
  tab.type("Battery", "1")
  expect save(tab) == "" and tab.texts(css("h2")) == ["C2 {title}"]
  expect side_c_shown(tab) == ["C1 | {title} | best 0 · par 0", "C2 | {title} | par 0"]
  delete_track(tab, "C1")
  expect side_c_shown(tab) == ["C1 | {title} | par 0"] and tab.texts(css("h2")) == ["C1 {title}"]
}

test "a track that's renamed keeps its number and its half-played room" {
  tab = remixing_the_first_of_two()
  tab.type("Title", "Uno")
  expect save(tab) == "" and tab.texts(css("h2")) == ["C1 Uno"] and undos_left(tab) == 1
  expect side_c_shown(tab) == ["C1 | Uno | par 0", "C2 | Two | par 0"]
  tab.click("Tracks")
  expect tab.is_visible("New track") and tab.count("Continue draft") == 0
}

test "a title is one step to undo, keeps Check's answer, and has to have 1 to 24 characters" {
  tab = remixing_the_first_of_two()
  expect checked(tab) == "Par 0."
  tab.type("Title", "zyz 123")
  expect answer(tab) == "Par 0." and tab.value("Title") == "zyz 123"
  tab.click("Undo")
  expect tab.value("Title") == "One" and tab.is_disabled("Undo")

  for title in ["", "𝄞".repeat(25)] {
    tab.type("Title", title)
    expect save(tab) == "The title needs 1 to 24 characters."
  }

  tab.type("Title", "𝄞".repeat(24))
  expect answer(tab) == "" and save(tab) == "" and tab.texts(css("h2")) == ["C1 " + "𝄞".repeat(24)]
}

test "a save that's under way is stopped by a change to the puzzle, or by leaving" {
  set_time_limit(120s)
  tab = open_tab("/")
  remix(tab, "B9")
  tab.click("Save")
  expect answer(tab) == "Checking…"
  if each(false, true) { tab.type("Battery", "1") } else { tab.click("Leave the studio") }
  wait(5s)
  expect side_c_shown(tab).is_empty()
}

test "a title that's typed during Save's check is the one that's saved" {
  set_time_limit(120s)
  tab = open_tab("/")
  remix(tab, "B9")
  tab.click("Save")
  tab.type("Title", "Encore")
  expect answer(tab) == "Checking…"
  expect final_answer(tab) == "" and tab.texts(css("h2")) == ["C1 Encore"]
  expect side_c_shown(tab) == ["C1 | Encore | par 2"]
}

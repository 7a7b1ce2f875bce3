import test_tabs { BrowserTab, css, open_blank_tab, open_tab }
import ./helpers { checked, key_in, open_track, pick, read_tracks, robot, summary, undos_left }
import ./routes { gold_route, silver_route }

with test_tabs

// This is in people's browsers, so the keys and the JSON are written out here.
test "what a browser already holds still opens, and is written back in the same layout" {
  set_time_limit(120s)
  tab = open_tab("/")
  journals = `{"by_title":{"Found Sound":">>>))))z","Press Play":"RR"},`
    + `"moved_at":{"Found Sound":"2027-01-08T12:00:00.000Z"}}`
  tab.store(:local, "journals", journals)
  tab.store(:local, "scores", `{"best":{"Be Kind, Rewind":3,"Dead Air":2}}`)
  tab.store(:local, "track", `"Found Sound"`)
  tab.store(:local, "muted", "true")
  tab.store(:local, "draft", `{"title":"Hi","code":"AwMBAVJALkUuLi4uLi4"}`)
  tab.reload()
  expect tab.texts(css("h2")) == ["B1 Found Sound"] and tab.is_visible("Unmute")
  expect robot(tab) == (5, 2)

  tab.click("Redo")
  expect robot(tab) == (5, 5)
  (before_time, some(rest)) =
    (tab.stored(:local, "journals") else "").cut_text("2027-") else panic("the move has no time")
  expect before_time
    == `{"by_title":{"Found Sound":">>>))))zy","Press Play":"RR"},"moved_at":{"Found Sound":"`
  expect rest.cut('Z').1 == `"}}`

  expect summary(tab) == "2 of 18 escaped, 1 gold"
  pick(tab, "A1")
  expect robot(tab) == (5, 4) and tab.texts(css(".charge")) == ["1 step left"]
  tab.click("Tracks")
  tab.click("Continue draft")
  expect tab.value("Title") == "Hi" and checked(tab) == "Par 0."
}

test "a move is saved though the last one on its track was made by a clock that ran ahead" {
  ahead = `{"by_title":{"Duet":"<"},"moved_at":{"Duet":"2999-01-01T00:00:00.000Z"}}`
  open_blank_tab().store(:local, "journals", ahead)
  tab = open_track("Duet")
  key_in(tab, "<<")
  tab.reload()
  expect undos_left(tab) == 3
}

// A crash takes the latest writes to :local, and leaves the browser's other storage.
fn crash(tab: BrowserTab, records_on_disk: Text?) {
  tab.store(:local, "scores", records_on_disk)
  tab.reload()
}

// What's on disk at the start was written by a build that kept its records only in :local.
test "after a crash, each track has the best of its old record and its new one" {
  set_time_limit(120s)
  (old_best, route, best, golds) = each(
    ("", silver_route("Be Kind, Rewind"), 3, 1),
    (`,"Be Kind, Rewind":3`, gold_route("Be Kind, Rewind"), 2, 2),
    (`,"Be Kind, Rewind":2`, silver_route("Be Kind, Rewind"), 2, 2),
  )
  on_disk = `{"best":{"Filler":3` + old_best + "}}"
  open_blank_tab().store(:local, "scores", on_disk)
  tab = open_track("Be Kind, Rewind")
  key_in(tab, route)
  records = ".summary, [aria-current=true] small"
  expected: List<Text> = ["2 of 18 escaped, {golds} gold", "best {best} · par 2"]
  expect read_tracks(tab, records) == expected

  // That build can still read the new record, if it's ever put back.
  expect tab.stored(:local, "scores") == `{"best":{"Filler":3,"Be Kind, Rewind":` + "{best}}}"
  crash(tab, on_disk)
  expect read_tracks(tab, records) == expected
}

test "two tabs keep each other's records, and stay on their own tracks" {
  set_time_limit(120s)
  first = open_tab("/")
  key_in(first, "RRU")
  second = open_track("Be Kind, Rewind")
  key_in(second, gold_route("Be Kind, Rewind"))
  key_in(first, ">>>>>>>>")
  second.click("Tracks")
  expect second.texts(css(".summary")) == ["2 of 18 escaped, 2 gold"]
}

test "the page starts afresh if what was saved makes no sense" {
  tab = open_blank_tab()
  tab.store(:local, "track", `"No Such Song"`)
  tab.store(:local, "scores", "[")
  tab.store(:local, "journals", "[")
  tab.visit("/")
  expect tab.texts(css("h2")) == ["A1 Press Play"]
}

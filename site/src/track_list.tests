import test_tabs { BrowserTab, css, open_tab, wait }
import ./helpers { draft_shown, final_news, is_drawn_at, key_in, open_track, remix, side_c_shown }
import ./routes { gold_route, silver_route }

with test_tabs

test "silver can be bettered, and a worse run doesn't take the gold away" {
  set_time_limit(120s)
  tab = open_track("Be Kind, Rewind")
  expect tab.texts(css(".par")) == ["Gold: 2 fresh steps"]
  key_in(tab, silver_route("Be Kind, Rewind"))
  expect tab.texts(css(".award p")) == ["Out in 3 fresh steps. It can be done in 2."]
  tab.click("Tracks")
  expect tab.texts(css("[aria-current=true] small")) == ["best 3 · par 2"]
  expect tab.texts(css(".summary")) == ["1 of 18 escaped, 0 gold"]
  tab.click("Close")

  wait(1s)
  tab.click("Try for gold")
  key_in(tab, gold_route("Be Kind, Rewind"))
  tab.click("Restart")
  key_in(tab, silver_route("Be Kind, Rewind"))
  tab.reload()
  tab.click("Tracks")
  expect tab.texts(css("[aria-current=true] small")) == ["best 2 · par 2"]
  expect tab.name_of(css("[aria-current=true] .disc")) == "gold"
}

test "a fall earns no record, and an escape earns one for its own track alone" {
  tab = open_track("Press Play")
  key_in(tab, "U")
  expect tab.count(css(".fate-fallen")) == 1 and tab.count(css(".award")) == 0
  tab.click("Tracks")
  expect tab.texts(css(".summary")) == ["0 of 18 escaped, 0 gold"]

  tab.click(css(".name", text: "Be Kind, Rewind"))
  key_in(tab, gold_route("Be Kind, Rewind"))
  tab.click("Tracks")
  expect tab.texts(css(".entry small"))[..4] == ["par 3", "par 2", "best 2 · par 2", "par 3"]
  expect tab.texts(css(".summary")) == ["1 of 18 escaped, 1 gold"]
}

test "keys don't reach the room behind the list, and picking the same track loses nothing" {
  tab = open_tab("/")
  key_in(tab, "R")
  tab.click("Tracks")
  key_in(tab, "R")
  tab.click(css(".name", text: "Press Play"))
  expect is_drawn_at(tab, ".robot", 2, 4)
}

fn expect_question(tab: BrowserTab, question: Str, detail: Str) {
  expect tab.texts(css("dialog.confirm :is(h2, p)")) == [question, detail]
}

test "Delete and New track each say what would be lost, and Escape loses nothing" {
  tab = open_tab("/#SGk.AwMBAVJALkUuLi4uLi4")
  expect final_news(tab) == ""
  tab.click("Tracks")
  tab.click("Delete C1")
  expect_question(
    tab,
    "Delete C1?",
    "“Hi” will be removed, with its record and its half-played room.",
  )
  tab.press("escape")
  tab.click("Close")
  expect side_c_shown(tab) == ["C1 | Hi | par 0"]

  remix(tab, "C1")
  tab.click("Tracks")
  tab.click("New track")
  expect_question(
    tab,
    "Replace your draft?",
    "“Hi” hasn't been saved to side C, and there's room for only one draft.",
  )
  tab.press("escape")
  tab.click("Close")
  expect draft_shown(tab) == ["Hi", "@.E ... ...", "right", "1"]
}

import test_tabs { BrowserTab, css, open_tab, role }
import ./album
import ./helpers {
  delete_track, final_news, follow, game_shown, key_in, news, open_track, pick, side_c_shown,
  store_track, undos_left,
}
import ./puzzle { drawn }

with test_tabs

const title = "Перемотка <b>&#?%"

// Gives the link's path and fragment.
fn share(tab: BrowserTab, code: Str) -> Text {
  tab.click("Tracks")
  tab.click("Share {code}")
  link = tab.value("Link")
  expect tab.copied() == link and tab.is_visible("The link has been copied.")
  tab.click("Done")
  tab.click("Close")

  (site, some(fragment)) = link.cut('#') else panic("the link has no fragment")
  expect site.starts_with("http") and site.ends_with("/")
  "/#{fragment}"
}

// This tab is on C1, a remix of A3 whose title is awkward to put in a link.
fn sender() -> BrowserTab {
  tab = open_track("Be Kind, Rewind")
  store_track(tab, drawn(album.tracks[2].room, "RU", 1), title, 1)
  pick(tab, "C1")
  tab
}

test "a shared track opens in a new browser, is kept, and stays deleted" {
  from = sender()
  link = share(from, "C1")
  tab = open_tab(link, browser: "friend")
  expect final_news(tab) == "" and tab.texts(css("h2")) == ["C1 {title}"]
  tab.click("Mute")
  expect game_shown(tab) == game_shown(from) and tab.texts(role(:cell)) == from.texts(role(:cell))
  expect side_c_shown(tab) == ["C1 | {title} | par 0"]

  key_in(tab, ">>")
  tab.reload()
  expect side_c_shown(tab).size == 1 and undos_left(tab) == 2
  expect follow(tab, link) == ""
  expect side_c_shown(tab).size == 1 and undos_left(tab) == 2

  delete_track(tab, "C1")
  tab.reload()
  expect final_news(tab) == "" and side_c_shown(tab).is_empty()
}

test "a link that has lost its end adds nothing" {
  link = share(sender(), "C1")
  tab = open_track("Found Sound", browser: "friend")
  key_in(tab, ">>")
  for lost in [1, 10] {
    expect follow(tab, link.first_bytes(link.size - lost))
      == "This link doesn't hold a playable track."
    expect side_c_shown(tab).is_empty() and tab.texts(css("h2")) == ["B1 Found Sound"]
    expect undos_left(tab) == 2 and news(tab) == ""
  }
}

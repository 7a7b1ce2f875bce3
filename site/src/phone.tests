import test_tabs { BoundingBox, BrowserTab, becomes_true, css, open_blank_tab, open_tab }
import ./helpers { final_answer, key_in, news, open_track, room_shown, square }

with test_tabs

test "the room and every button fit on the screen together" {
  set_time_limit(120s)
  (width, height) = each((360, 640), (390, 800), (844, 390), (768, 1024), (1366, 650))
  tab = open_track("Hidden Track")
  tab.resize(width, height)
  tools = tab.bounding_box(css(".tools"))
  expect not tab.overflows_horizontally(css("html"))
  expect tools.y + tools.height <= F64(height)
  expect tab.bounding_box(css(".room")).height >= 150.0
}

test "nothing is cut off on a screen that's 320 pixels wide" {
  set_time_limit(120s)
  tab = open_tab("/")
  tab.resize(320, 640)
  expect not tab.overflows_horizontally(css("html"))
}

// Two-Step has the longest battery, and the other widths are on each side of a change of layout.
test "at any width from 320 pixels, every button is on the screen and nothing spills out" {
  set_time_limit(120s)
  tab = open_track("Two-Step")
  for width in [320, 330, 340, 352, 353, 360, 576, 577, 896, 897] {
    for height in [560, 1000] {
      tab.resize(width, height)
      expect not tab.overflows_horizontally(css("html"))
      panel = tab.bounding_box(css(".panel"))
      expect tab.bounding_boxes(css("button")).all(box => is_across(box, 0.0, F64(width)))
      expect tab.bounding_boxes(css(".bank")).all(box => is_across(box, panel.x, panel.width))
    }
  }
}

test "on the smallest screens, the room, a long hint, the tape and every button are in sight" {
  set_time_limit(120s)
  (width, height) = each((568, 320), (320, 568))
  tab = open_track("Be Kind, Rewind")
  tab.resize(width, height)
  key_in(tab, "DDD")
  tab.press("h")
  expect becomes_true(10s, () => news(tab).ends_with("Undo 1 move. For gold, undo 2 moves."))
  for box in tab.bounding_boxes(css(".page, .room, .news, .cassette, button")) {
    expect is_across(box, 0.0, F64(width)) and 0.0 <= box.y and box.y + box.height <= F64(height)
  }
}

fn is_across(box: BoundingBox, left: F64, width: F64) -> Bool {
  left <= box.x and box.x + box.width <= left + width
}

test "on the smallest screens, a finger can remix, paint, check, save and share" {
  set_time_limit(120s)
  (width, height) = each((320, 568), (568, 320))
  tab = open_blank_tab()
  tab.add_touch_screen()
  tab.visit("/")
  tab.resize(width, height)
  tab.tap("Tracks")
  expect not tab.overflows_horizontally(css("html, dialog"))
  tab.tap("Remix B9")
  expect is_all_in_sight(tab, ".board, .answer, input, select, button", width, height)

  // The bottom wall becomes holes, which makes no difference to the par.
  tab.tap("Hole")
  tab.tap(square(7, 10))
  tab.finger_down(square(7, 1), 5.0, 5.0)
  tab.finger_move(square(7, 5), 5.0, 5.0)
  tab.finger_up()
  expect room_shown(tab).ends_with(" #####....# OOOOO####O")
  tab.tap("Check")
  expect final_answer(tab) == "Par 2."
  tab.tap("Save")
  expect final_answer(tab) == "" and tab.texts(css("h2")) == ["C1 Hidden Track"]
  expect is_all_in_sight(tab, ".page, .room, .news, .cassette, button", width, height)

  tab.tap("Tracks")
  tab.tap("Share C1")
  expect tab.copied() == tab.value("Link") and not tab.overflows_horizontally(css("html, dialog"))
}

fn is_all_in_sight(tab: BrowserTab, selector: Str, width: Int, height: Int) -> Bool {
  not tab.overflows_horizontally(css("html"))
    and tab.bounding_boxes(css(selector)).all(
      box => is_across(box, 0.0, F64(width)) and 0.0 <= box.y and box.y + box.height <= F64(height)
    )
}

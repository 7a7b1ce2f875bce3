import test_tabs { css, open_tab }
import ./helpers {
  final_answer, press_near_top, remix, remixing_the_first_of_two, square, undos_left,
}
import ./symbols { Mark }

with test_tabs

test "clicking and typing at random never breaks the studio" {
  set_time_limit(120s)
  tab = remixing_the_first_of_two()
  tab.run_random_steps(60)
  expect tab.count(css(".room, .board")) == 1
}

test "Tab reaches every control in the studio, and stops only once in the room" {
  set_time_limit(120s)
  tab = remixing_the_first_of_two()
  tab.click("Floor")
  tab.press_in(square(1, 2), "space")
  tab.focus("Title")
  stops: List<Text> = ["Leave the studio", "Row 1, column 2: floor"]
  for label in stops
      + Mark.all.map(mark => "{mark.label}")
      + ["Width", "Height", "Cells", "Battery", "Cell 1: right", "Check", "Save"] {
    tab.press("tab")
    expect tab.is_focused(label)
  }

  // The keys go back to the game, which is still half played.
  tab.press("enter")
  expect final_answer(tab) == "" and undos_left(tab) == 1
  tab.press("z")
  expect tab.is_disabled("Undo")
}

test "a click just inside the top edge of Save saves" {
  set_time_limit(120s)
  tab = open_tab("/")
  remix(tab, "A1")
  press_near_top(tab, "Save", 2.0, 100ms)
  expect final_answer(tab) == "" and tab.texts(css("h2")) == ["C1 Press Play"]
}

import test_tabs { open_tab }
import ./helpers { game_shown, news, random_presses }

with test_tabs

test "a key does what its button does, and nothing while that's disabled" {
  set_time_limit(120s)
  keyboard = open_tab("/")
  mouse = open_tab("/", browser: "another")
  for tab in [keyboard, mouse] { tab.click("Mute") }
  for control in random_presses(each(0..4), 60) {
    keyboard.press(control.key)
    if mouse.is_enabled(control.button) { mouse.click(control.button) }
    expect game_shown(keyboard) == game_shown(mouse) and news(keyboard) == news(mouse)
  }
}

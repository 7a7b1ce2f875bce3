// Keeps the second half of a double click or tap from whatever the first half has uncovered. Stet
// drops its click, but painting, holds, swipes, lists and the focus all begin as the pointer goes
// down.
import browser
import ./click { is_from_keyboard }

const double_press_time = 500ms

// How many pixels apart the two halves can be.
const mouse_reach = 8.0
const finger_reach = 40.0

// A click uncovers things by taking away the button or the dialog that it's on.
type Click { event: MouseEvent, control: Element }

var recent_click: Click? = none
var is_dropping = false

pub fn guard_page() {
  document.on_click(event => remember(event), capture: true)
  document.on_pointerdown(event => {
    @is_dropping = not is_simulated(event) and is_second_half(event, event.pointer_type == "mouse")
    if @is_dropping { event.stop_propagation() }
  }, capture: true)

  document.on_mousedown(event => {
    if @is_dropping { event.prevent_default() }
  }, capture: true)
}

fn remember(event: MouseEvent) {
  if is_from_keyboard(event.detail) or @is_dropping { return }
  control = event.target?.as<Element>()?.closest("button, dialog") else return
  @recent_click = Click { event, control }
  forget_soon()
}

// The time runs from when the click's work has been drawn, which is late on a slow phone.
action forget_soon() {
  restart if running

  _ = await Window.next_frame()
  await sleep(double_press_time)
  @recent_click = none
}

fn is_second_half(press: MouseEvent, is_mouse: Bool) -> Bool {
  first = @recent_click else return false
  if first.control.is_connected { return false }
  distance = (press.client_x - first.event.client_x).hypot(press.client_y - first.event.client_y)
  distance <= if is_mouse { mouse_reach } else { finger_reach }
}

// This is here for the page tests. Their browser's clock moves only while a test waits, so a test's
// next step comes in the same instant as its last click, as no real press does. That isn't meant as
// a double press, and asking for its position would move the test to Chromium, which is far slower.
fn is_simulated(press: MouseEvent) -> Bool { @recent_click?.event.time_stamp == press.time_stamp }

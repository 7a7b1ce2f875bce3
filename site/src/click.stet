// Enter or Space on a button is a click too, and so is a screen reader's. The browser counts a
// pointer's clicks in a row from 1, and gives these a count of 0.
pub fn is_from_keyboard(click_count: Int) -> Bool { click_count == 0 }

// Which buttons ignore a second press, and why. Any other button counts every press, except that
// Stet drops the rest of a double click whose first half put another control in its place.
//
// A second press undoes the first on Pause or Run, on List them, and on Skip or Put back, so each
// ignores what the browser calls a double click. A browser may report a double tap as two first
// clicks, so Skip goes by the time as well. On all of these, a key counts however soon it comes.
//
// When a bin removes its card, the next card slides in under the pointer, where a second press
// would remove that too. So the bins share one Gate, which goes by the time alone, even for keys.

// A timed press is ignored if it comes this soon after the last timed press that counted.
const quiet_time = 500ms

pub table Button | ignores_double_click: Bool | times_clicks: Bool | times_keys: Bool {
  pause          | true                       | false              | false
  list_them      | true                       | false              | false
  skip           | true                       | true               | false
  bin            | false                      | true               | true
}

// A view keeps one of these in a var, and asks it about each press.
pub type Gate { button: Button, last_timed: MonotonicTime? = none }

pub fn Gate.new(button: Button) -> Gate { Gate { button } }

// Whether the press counts.
pub fn Gate.admits(edit self, event: PointerEvent) -> Bool {
  if event.click_count > 1 and @button.ignores_double_click { return false }
  is_by_key = event.click_count == 0
  is_timed = if is_by_key { @button.times_keys } else { @button.times_clicks }
  if not is_timed { return true }

  now = Clock.monotonic()
  if @last_timed is some(last) and now - last < quiet_time { return false }
  @last_timed = now
  true
}

// Telling a double click from two presses.

// A button whose second press undoes the first has to ignore these.
pub fn is_repeat(event: PointerEvent) -> Bool { event.click_count > 1 }

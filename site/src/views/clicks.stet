// A button can appear under the pointer halfway through a double click, as "Next trip" can after
// "Cash up". The second click wasn't meant for it, and would leave the new screen unread. Stet
// drops such a click by itself, but only for half a second, and a double click can be slower.
pub fn is_first_click(event: PointerEvent) -> Bool { event.click_count < 2 }

// The first click of a double click can bring on a new screen, with a button under the pointer.
import test_tabs { BrowserTab, css, wait }
import ./player { listen, play_stop, rightly, start }

with test_tabs

// Double-clicks a point in `button`, and checks that the second click came down on `next`.
fn double_click_onto(tab: BrowserTab, button: Str, next: Str, x: F64, y: F64) {
  before = tab.bounding_box(button)
  tab.point_at(button, x, y)
  tab.double_click(button)
  after = tab.bounding_box(next)
  expect after.x < before.x + x < after.x + after.width
  expect after.y < before.y + y < after.y + after.height
}

test "a second click that lands on “Back to the change” leaves the driver's question" {
  set_time_limit(2m)
  tab = start()
  _ = listen(tab)
  double_click_onto(tab, "That’s everyone", "Back to the change", 70.0, 20.0)
  expect tab.is_visible("What should the driver hold?")
}

test "a second click that lands on “Next trip” or “Back to the rank” leaves the cash-up" {
  set_time_limit(3m)
  (next, x) = each(("Next trip: Wynberg", 240.0), ("Back to the rank", 440.0))

  // In this window, the top of "Cash up" is where both of those buttons will be.
  tab = start(steps: (0, 0), window: (700, 700))
  tab.set_frame_rate(4)
  for _ in 0..3 {
    _ = play_stop(tab, rightly)
    tab.click("Next stop")
  }

  _ = play_stop(tab, rightly)
  double_click_onto(tab, "Cash up", next, x, 5.0)
  expect tab.is_visible(css(".cash-up"))
  wait(1s)
  tab.click(next)
  expect not tab.is_visible(css(".cash-up"))
}

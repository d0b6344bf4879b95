// At "Wait for me" the player dismisses each call, so a press that comes too soon mustn't count.
import test_tabs { BrowserTab, wait }
import ./player { Heard, call_on_screen, open_with }

with test_tabs

// The stop has two open debts, and then a latecomer.
fn start_at_own_pace() -> BrowserTab {
  tab = open_with(0, 2)
  tab.click("Wait for me")
  tab.click("Start a trip")
  tab
}

// Returns within 10 ms of a call coming on.
fn next_call(tab: BrowserTab) -> Heard {
  for _ in 0..200 {
    if call_on_screen(tab) is some(call) { return call }
    wait(10ms)
  }

  panic("no call")
}

test "a second press just after the next call comes on doesn't dismiss it unread" {
  tab = start_at_own_pace()
  first = next_call(tab)
  wait(2s)
  tab.press("enter")
  wait(each(430ms, 450ms, 500ms))
  second = call_on_screen(tab) else panic("no call")
  tab.press("enter")
  wait(5s)
  expect second != first and call_on_screen(tab) == second
  tab.press("enter")
  expect tab.is_visible("Who gets what?")
}

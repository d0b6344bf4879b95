// At "Wait for me" the player dismisses each call, so a press that comes too soon mustn't count.
import test_tabs { BrowserTab, wait }
import ./player { Heard, call_on_screen, fares_in, next_call, send, start, tell_driver }

with test_tabs

// A newcomer's first stop has two open debts, and then a latecomer (see `player.first_late_row`).
const own_pace: List<Str> = ["Wait for me"]

test "a second press just after the next call comes on doesn't dismiss it unread" {
  tab = start(settings: own_pace)
  first = next_call(tab)
  wait(2s)
  tab.press("enter")
  wait(each(430ms, 450ms, 500ms))
  second = call_on_screen(tab) else panic("no call")
  tab.press("enter")
  wait(5s)
  expect second != first and call_on_screen(tab) == second
  tab.press("enter")
  expect tab.is_visible("Who gets what?")
}

// Presses Enter after each of these waits, and expects the call to stay.
fn press_too_soon(tab: BrowserTab, waits: [Duration]) {
  call = call_on_screen(tab) else panic("no call")
  for time in waits {
    wait(time)
    tab.press("enter")
    expect call_on_screen(tab) == call and tab.is_disabled("Got it") and tab.is_focused("Got it")
  }
}

fn dismiss_after(tab: BrowserTab, time: Duration) {
  wait(time)
  expect call_on_screen(tab) is not none and tab.is_enabled("Got it")
  tab.press("enter")
  expect call_on_screen(tab) is none
}

fn read_call(tab: BrowserTab) -> Heard {
  call = next_call(tab)
  dismiss_after(tab, 2s)
  call
}

test "early presses aren't saved up, don't start the second again, and cost nothing" {
  tab = start(settings: own_pace)
  first = next_call(tab)
  press_too_soon(tab, [300ms, 300ms, 300ms])
  dismiss_after(tab, 200ms)
  second = read_call(tab)
  send(tab, first.row, first.change())
  late = read_call(tab)
  for call in [second, late] { send(tab, call.row, call.change()) }
  tab.click("That’s everyone")
  tell_driver(tab, fares_in([first, second, late]))
  expect tab.is_visible("Right to the cent")
  expect tab.stored(:local, "back-row.logbook")?.contains(`"progress":{"sums":1,"memory":3}`)
    == true
}

test "the button is unavailable before each call, and for just the call's first second" {
  tab = start(settings: own_pace)
  for _ in 0..2 {
    expect tab.is_disabled("Got it")
    _ = next_call(tab)
    press_too_soon(tab, [980ms])
    dismiss_after(tab, 20ms)
  }
}

test "a latecomer's call is held too, and so is each one that's said again" {
  tab = start(settings: own_pace)
  (first, second) = (read_call(tab), read_call(tab))
  send(tab, first.row, first.change())
  late = next_call(tab)
  press_too_soon(tab, [100ms])
  dismiss_after(tab, 1s)
  tab.click("Say again?")
  for call in [first, second, late] {
    expect next_call(tab) == call
    press_too_soon(tab, [100ms])
    dismiss_after(tab, 1s)
  }
}

test "a call that's cut short by a hidden tab gets a fresh second, even if it had one" {
  tab = start(settings: own_pace)
  call = next_call(tab)
  wait(each(700ms, 3s))
  tab.hide()
  wait(10s)
  tab.show()
  tab.click("Carry on")
  expect next_call(tab) == call
  press_too_soon(tab, [500ms])
  dismiss_after(tab, 600ms)
}

test "an early click does nothing, and leaves the focus on the button" {
  tab = start(settings: own_pace)
  call = next_call(tab)
  tab.click("Got it")
  wait(1m)
  expect call_on_screen(tab) == call
  dismiss_after(tab, 0s)
}

import test_tabs { open_tab, wait }
import ../player { call_on_screen, listen, text_of }

with test_tabs

test "each level can be chosen without moving the other" {
  tab = open_tab("/")
  expect tab.is_disabled("Easier sums")
  for _ in 0..3 { tab.click("Harder memory") }
  tab.click("Harder sums")
  expect text_of(tab, ".settings h2") == "Sums level 2 | Memory 5 open debts | Pace"
  expect tab.is_disabled("Harder memory")
  tab.click("Easier memory")
  tab.click("Start a trip")
  expect tab.is_visible("Town to Mowbray") and listen(tab).size == 4
}

test "at rush hour a call lasts two seconds, and the choice is remembered" {
  tab = open_tab("/")
  tab.click("Rush hour")
  tab.reload()
  expect tab.is_visible("2 seconds a call")
  tab.click("Start a trip")
  wait(2900ms)
  expect call_on_screen(tab) is not none
  wait(200ms)
  expect call_on_screen(tab) is none
}

test "with no time limit a call waits, and an early press can't skip the next one unseen" {
  tab = open_tab("/")
  tab.click("Wait for me")
  tab.click("Start a trip")
  tab.click("Got it")
  wait(1m)
  first = call_on_screen(tab) else panic("no call")
  tab.double_click("Got it")
  wait(1m)
  expect call_on_screen(tab) is some(second) and second.row != first.row
  tab.click("Got it")
  expect tab.is_visible("Who gets what?")
}

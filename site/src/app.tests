import test_tabs { css, wait }
import ./player { call_on_screen, cents_in, listen, open, start }

with test_tabs

test "a call shows for a few seconds, and is gone before any change is asked for" {
  tab = start()
  wait(1100ms)
  first = call_on_screen(tab) else panic("no call")
  wait(3800ms)
  expect call_on_screen(tab) == first
  wait(200ms)
  expect call_on_screen(tab) is none
  expect listen(tab).size == 1
  expect tab.is_visible("Who gets what?") and call_on_screen(tab) is none
}

test "the picture shows the people who are paying, and the notes that they hand forward" {
  tab = start()
  wait(1100ms)
  call = call_on_screen(tab) else panic("no call")
  expect tab.count(css(".person.paying")) == call.people
  expect tab.texts(css(".call .note")).sum(note => cents_in(note)) == call.handed
}

test "a pause hides the call, which then gets its full time again" {
  tab = start()
  wait(4s)
  call = call_on_screen(tab) else panic("no call")
  tab.click("Pause")
  wait(1m)
  expect call_on_screen(tab) is none and tab.is_visible("Pulled over")
  tab.click("Carry on")
  wait(4s)
  expect call_on_screen(tab) == call
}

test "no call goes by while the tab is hidden" {
  tab = start()
  tab.hide()
  wait(1m)
  tab.show()
  tab.click("Carry on")
  expect listen(tab).size == 2
}

test "a trip that's ended in the middle of a call leaves nothing behind for the next" {
  tab = start()
  wait(3s)
  tab.click("End trip")
  tab.click("Start a trip")
  expect call_on_screen(tab) is none
  expect listen(tab).size == 2
}

test "the collector on the first screen calls the route that the trip then takes" {
  tab = open(steps: (10, 2))
  expect tab.is_visible("Mitchells Plain!")
  tab.click("Start a trip")
  expect tab.is_visible("Town to Mitchells Plain")
}

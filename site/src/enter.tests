// What Enter does at the two questions, wherever the focus is.
import test_tabs { BrowserTab, css }
import ./player { fares_in, listen, send, start_with, text_of, typed, written }

with test_tabs

fn press(tab: BrowserTab, keys: [Str]) {
  for key in keys { tab.press(key) }
}

fn type_cents(tab: BrowserTab, cents: Int) {
  for key in typed(cents).chars { tab.press("{key}") }
}

fn click_the_road(tab: BrowserTab) {
  tab.click(css(".fare"))
  expect not tab.is_focused(css("#amount"))
}

test "after a click on the road, Enter sends the change and tells the driver" {
  tab = start_with(4, 2)
  [first, second] = listen(tab) else panic("not two calls")
  for _ in 0..=player.index_of(first.row) { tab.press("down") }
  type_cents(tab, first.change())
  click_the_road(tab)
  tab.press("enter")
  expect tab.is_visible("Take back {written(first.change())} from the {first.row}")
  late = listen(tab)
  expect tab.value("Change") == ""
  for call in [second] + late { send(tab, call.row, call.change()) }
  tab.press("d")
  type_cents(tab, fares_in([first, second] + late))
  click_the_road(tab)
  tab.press("enter")
  expect tab.is_visible("Right to the cent")
}

test "after a click on the road Enter gives the hint, and on a button it presses just that" {
  tab = start_with(4, 2)
  calls = listen(tab)
  tab.press("2")
  click_the_road(tab)
  tab.press("enter")
  expect text_of(tab, "#hint") == "Pick the row that this goes to."
  press(tab, ["down", "tab", "tab"])
  expect tab.is_focused("Say again?")
  tab.press("enter")
  expect listen(tab) == calls and tab.count(css(".sent")) == 0
}

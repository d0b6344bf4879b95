// What Enter does at the two questions, wherever the focus is.
import test_tabs { BrowserTab, css, wait }
import ./player { fares_in, first_late_row, listen, send, start, text_of, typed, written }

with test_tabs

fn press(tab: BrowserTab, keys: [Str]) {
  for key in keys { tab.press(key) }
}

fn type_cents(tab: BrowserTab, cents: Int) {
  for key in typed(cents).chars { tab.press("{key}") }
}

fn click_the_road(tab: BrowserTab) {
  tab.click(css(".fare"))
  expect not tab.is_focused(css("#amount"))
}

test "after a click on the road, Enter sends the change and tells the driver" {
  tab = start(steps: (4, 2))
  [first, second] = listen(tab) else panic("not two calls")
  for _ in 0..=player.index_of(first.row) { tab.press("down") }
  type_cents(tab, first.change())
  click_the_road(tab)
  tab.press("enter")
  late = listen(tab)
  expect tab.is_visible("Take back {written(first.change())} from the {first.row}")
  expect tab.value("Change") == ""
  for call in [second] + late { send(tab, call.row, call.change()) }
  tab.press("d")
  type_cents(tab, fares_in([first, second] + late))
  click_the_road(tab)
  tab.press("enter")
  expect tab.is_visible("Right to the cent")
}

test "after a click on the road Enter gives the hint, and on a button it presses just that" {
  tab = start(steps: (4, 2))
  calls = listen(tab)
  tab.press("2")
  click_the_road(tab)
  tab.press("enter")
  expect text_of(tab, "#hint") == "Pick the row that this goes to."
  press(tab, ["down", "tab", "tab"])
  expect tab.is_focused("Say again?")
  tab.press("enter")
  expect listen(tab) == calls and tab.count(css(".sent")) == 0
}

type Answer = no_row | no_change | change | no_total | total

// Gets as far as the Enter that would give this answer. With five debts there's no latecomer.
fn about_to_give(answer: Answer) -> BrowserTab {
  tab = start(steps: (4, 8))
  wait(30s)
  press(tab, match answer {
    :no_row => ["2"]
    :no_change => ["down", "."]
    :change => ["down", "2"]
    :no_total => ["d", "."]
    :total => ["d", "2"]
  })

  tab
}

fn has_given(tab: BrowserTab, answer: Answer) -> Bool {
  hint = text_of(tab, "#hint")
  match answer {
    :no_row => hint == "Pick the row that this goes to." and tab.is_focused(css("#amount"))
    :no_change | :no_total =>
      hint == "Type an amount above zero, such as 26 or 26.50." and tab.is_focused(css("#amount"))
    :change => text_of(tab, ".sent") == "R2"
      and tab.value("Change") == ""
      and tab.is_focused("Change")
      and hint.starts_with("Pick a row and send its change.")
    :total => text_of(tab, ".result:last-child .explanation").starts_with("You said R2,")
  }
}

test "Enter gives the same answer or hint in the field, and after a click on anything but a control" {
  answer = each(Answer.all)
  tab = about_to_give(answer)
  place = css(each("#amount", ".fare", "h1", ".question h2", "#hint", ".standing"))
  if not tab.is_focused(place) { tab.click(place) }
  expect not has_given(tab, answer)
  tab.press(each("enter", "shift+enter"))
  expect has_given(tab, answer)
}

// What has come of the player's presses, leaving out whatever depends on the deal.
fn outcome(tab: BrowserTab) -> (Text, Text, Bool, Bool) {
  (
    text_of(tab, ".question h2, .listening h2, #hint, .sent"),
    if tab.is_visible(css("#amount")) { tab.value(css("#amount")) } else { "" },
    tab.screen().contains("You said"),
    tab.stored(:local, "back-row.logbook")?.contains("entries") == true,
  )
}

const buttons: List<(Answer, Text)> = [
  (:change, "back row"), (:change, "7"), (:change, "Send"), (:change, "Say again?"),
  (:change, "That’s everyone"), (:change, "End trip"), (:total, "Erase"), (:total, "Tell him"),
  (:total, "I’ve lost count"), (:total, "Back to the change"), (:total, "End trip"),
]

fn after_a_click(answer: Answer, button: Str) -> (Text, Text, Bool, Bool) {
  tab = about_to_give(answer)
  tab.click(button)
  outcome(tab)
}

test "Enter on a button does what a click on it does, and nothing else" {
  (answer, button) = each(buttons)
  clicked = after_a_click(answer, button)
  tab = about_to_give(answer)
  tab.press_in(button, "enter")
  expect outcome(tab) == clicked
}

test "Enter sends after a click on a panel that's short enough to scroll" {
  set_time_limit(2m)
  tab = about_to_give(:change)
  tab.resize(667, 260)
  tab.click(css(".question h2"))
  expect tab.bounding_box(css(".question")).height > tab.bounding_box(css(".panel")).height
  tab.press("enter")
  expect has_given(tab, :change)
}

test "an Enter from the road that brings on a latecomer or the review presses nothing there" {
  tab = start()
  _ = listen(tab)

  // A newcomer's first stop has a latecomer, for the reason given at `first_late_row`. They aren't
  // in the front seat, so change that's sent there brings them on.
  press(tab, ["down", "2"])
  click_the_road(tab)
  tab.press("enter")
  expect tab.is_focused("Pause") and listen(tab).map(call => call.row) == [first_late_row]
  press(tab, ["d", "2"])
  click_the_road(tab)
  tab.press("enter")
  wait(2s)
  expect tab.is_focused("Next stop")
}

fn hold_enter(tab: BrowserTab) {
  tab.key_down("enter")
  for _ in 0..3 {
    wait(700ms)
    tab.key_repeat("enter")
  }

  tab.key_up("enter")
}

test "an Enter that's held down tells the driver, and doesn't go on to skip the review" {
  tab = about_to_give(:total)
  if each(false, true) { click_the_road(tab) }
  hold_enter(tab)
  expect has_given(tab, :total)
}

test "an Enter that's still held after a click on the road doesn't send again" {
  tab = about_to_give(:change)
  tab.key_down("enter")
  click_the_road(tab)
  tab.key_repeat("enter")
  expect text_of(tab, ".sent") == "R2" and not tab.is_visible("Pick the row that this goes to.")
}

import test_tabs { BrowserTab, css }
import ./player { listen, send, start, text_of }

with test_tabs

fn at_the_question() -> BrowserTab {
  tab = start()
  _ = listen(tab)
  tab
}

fn send_and_wait(tab: BrowserTab, row: Str, cents: Int) {
  send(tab, row, cents)
  _ = listen(tab)
}

test "change can be replaced or taken back" {
  tab = at_the_question()
  send_and_wait(tab, "back row", 2650)
  send(tab, "front seat", 500)
  send(tab, "back row", 2700)
  expect text_of(tab, ".sent") == "R5 | R27"
  tab.click("Take back R5 from the front seat")
  expect text_of(tab, ".sent") == "R27"
}

test "the keypad types, erases, and leaves the focus in the field" {
  tab = at_the_question()
  for key in ["Erase", "2", "7", "Erase", "6", ".", "5"] { tab.click(key) }
  expect tab.value("Change") == "26.5" and tab.is_focused("Change")
}

test "a keyboard alone can answer both questions" {
  tab = at_the_question()
  for key in ["up", "up", "8", "enter"] { tab.press(key) }
  _ = listen(tab)
  for key in ["down", "down", "9", "enter"] { tab.press(key) }
  expect tab.is_visible("Take back R8 from the third row")
  expect tab.is_visible("Take back R9 from the first row")
  tab.press("d")
  expect tab.is_focused("The driver’s total") and tab.value("The driver’s total") == ""
}

test "nothing is sent without a row and a real amount" {
  tab = at_the_question()
  tab.type("Change", "1.2.3")
  tab.click("Send")
  expect text_of(tab, "#hint") == "Pick the row that this goes to."
  tab.click("back row")
  tab.click("Send")
  expect text_of(tab, "#hint") == "Type an amount above zero, such as 26 or 26.50."
  expect tab.count(css(".sent")) == 0
}

test "an amount that was typed but not sent holds up the driver's question" {
  tab = at_the_question()
  tab.type("Change", "26")
  tab.click("That’s everyone")
  expect text_of(tab, "#hint") == "That amount hasn’t gone back yet. Send it, or clear it."
}

test "going back from the driver keeps the change, and drops the half-typed total" {
  tab = at_the_question()
  send_and_wait(tab, "back row", 2600)
  tab.click("That’s everyone")
  tab.type("The driver’s total", "4")
  tab.click("Back to the change")
  expect text_of(tab, ".sent") == "R26" and tab.value("Change") == ""
}

test "asking again plays the same calls, and keeps what was typed" {
  tab = start()
  calls = listen(tab)
  tab.type("Change", "2")
  tab.click("Say again?")
  expect listen(tab) == calls
  expect tab.value("Change") == "2"
}

test "a half-given answer doesn't follow the player onto the next trip" {
  tab = at_the_question()
  tab.click("back row")
  tab.type("Change", "26")
  tab.click("End trip")
  tab.click("Start a trip")
  _ = listen(tab)
  expect tab.value("Change") == "" and tab.is_visible("Who gets what?")
}

test "a digit finds the field when the focus is somewhere else" {
  tab = at_the_question()
  tab.click(css(".fare"))
  for key in ["4", "2"] { tab.press(key) }
  expect tab.value("Change") == "42"
}

test "the point isn't lost when the focus is somewhere else" {
  tab = at_the_question()
  tab.type("Change", "26")
  tab.click(css(".fare"))
  for key in [".", "5", "0"] { tab.press(key) }
  expect tab.value("Change") == "26.50"
}

test "every key that edits an amount does the same wherever the focus is" {
  key = each("0", "7", ".", ",", "backspace")
  tab = at_the_question()
  if each(false, true) { tab.click("That’s everyone") }
  tab.type(css("#amount"), "26")
  tab.press(key)
  in_the_field = tab.value(css("#amount"))
  tab.type(css("#amount"), "26")
  tab.click(css(".fare"))
  tab.press(key)
  expect in_the_field != "26" and tab.value(css("#amount")) == in_the_field
}

test "D and ↓ do nothing while Ctrl, Alt or Meta is held" {
  tab = at_the_question()
  held = each("ctrl", "alt", "meta")
  for key in ["d", "down"] { tab.press("{held}+{key}") }
  expect text_of(tab, ".question h2") == "Who gets what?"
  tab.press("down")
  expect text_of(tab, ".question h2") == "Change for the front seat"
}

test "the field holds seven characters, and that many digits are too much to send" {
  tab = at_the_question()
  tab.press("down")
  is_keypad = each(true, false)
  for digit in 1..=8 {
    if is_keypad { tab.click("{digit}") } else { tab.press("{digit}") }
  }

  expect tab.value("Change") == "1234567"
  tab.click("Send")
  expect tab.count(css(".sent")) == 0 and tab.value("Change") == "1234567"
  expect text_of(tab, "#hint") == "Type an amount above zero, such as 26 or 26.50."
}

import test_tabs { BrowserTab, css, wait }
import ../player {
  fares_in, give_change, listen, play_stop, result_for, rightly, spoil_first_change, start, text_of,
  written,
}

with test_tabs

fn faults(tab: BrowserTab) -> List<Text> {
  tab.texts(css(".verdict")).filter(verdict => verdict != "Right").sorted()
}

test "a clean stop shows every call's working, and books that balance" {
  tab = start()
  calls = play_stop(tab, rightly)
  expect tab.is_visible("Right to the cent") and faults(tab) == []
  expect tab.count(css(".result")) == calls.size + 1 and tab.count(css(".reaction")) == calls.size
  for call in calls {
    result = result_for(tab, call.row)
    expect result.contains(call.words) and result.contains("{written(call.handed)} − ")
    expect result.ends_with("{written(call.fare)} = {written(call.change())}")
  }

  (handed, fares) = (calls.sum(call => call.handed), fares_in(calls))
  people = calls.sum(call => call.people)
  expect tab.texts(css(".working")).last()
    == "{people} × {written(calls[0].fare)} = {written(fares)}"
  expect text_of(tab, ".books")
    == "{written(handed)} came forward = {written(fares)} in fares + {written(handed - fares)} in change"
  expect tab.attribute(css(".bar .fares"), "style")?.contains("flex-grow: {fares}") == true
  expect tab.attribute(css(".bar .owed"), "style")?.contains("flex-grow: {handed - fares}") == true
}

test "wrong subtraction is called a bad sum" {
  tab = start()
  _ = play_stop(tab, call => (call.row, call.change() - 50))
  expect faults(tab) == ["Bad sum"] and tab.is_visible("You remembered, but a sum slipped")
  expect text_of(tab, ".reaction.tone-sums") == "This is R0.50 short!"
}

test "R10 too much is called a bad sum, at the first level with five debts" {
  tab = start(steps: (0, 8))
  calls = give_change(tab, (call, _) => (call.row, call.change() + 1000))
  player.tell_driver(tab, fares_in(calls))
  expect faults(tab) == List.filled(5, "Bad sum")
}

test "change for the wrong number of people is called a miscount" {
  tab = start()
  _ = play_stop(tab, call => (call.row, call.handed - (3 - call.people) * call.fare))
  expect faults(tab) == ["Miscounted group"] and tab.is_visible("Good sums, but memory slipped")
}

test "a misheard hundred and fifty is called a wrong note, and costs memory and not the sums" {
  tab = start(steps: (10, 9))
  var calls = listen(tab)

  // It's the only such money at the stop, so that no other row's can explain the slip.
  while calls.filter(call => call.words.contains(" and ")).map(call => call.handed) != [15_000] {
    for button in ["End trip", "Start a trip"] { tab.click(button) }
    calls = listen(tab)
  }

  // Nobody pays with a note that they could have kept, so R150 means over R100 in fares. At this
  // level's fares, which are under R30, that takes four people, and only the back row seats four.
  expect calls.first_where(call => call.handed == 15_000)?.row == "back row"
  for call in calls { player.send(tab, call.row, call.change()) }
  misheard = 12_000 - 4 * calls[0].fare
  player.send(tab, "back row", misheard)
  tab.click("That’s everyone")
  player.tell_driver(tab, fares_in(calls))
  expect faults(tab) == ["Wrong note"]
  expect text_of(tab, ".result.tone-memory .explanation")
    == "You sent {written(misheard)}, which would be right from a hundred and twenty."
  expect text_of(tab, ".move") == "▲ Up a step | ▼ Down a step"
}

test "a row that gets nothing is called forgotten" {
  tab = start()
  calls = play_stop(tab, _ => none)
  expect faults(tab) == ["Forgotten"]
  expect text_of(tab, ".result.tone-memory .who").lower_ascii() == calls[0].row
}

test "a lost count is forgotten too, and the books are shown all the same" {
  tab = start()
  calls = give_change(tab, (call, _) => rightly(call))
  tab.click("I’ve lost count")
  expect faults(tab) == ["Forgotten"] and tab.is_visible("You lost count.")
  expect text_of(tab, ".books b.fares") == written(fares_in(calls))
}

test "a second press of Enter doesn't skip the review, but a later one drives on" {
  tab = start()
  _ = give_change(tab, (call, _) => rightly(call))
  for key in ["1", "enter", "enter"] { tab.press(key) }
  expect faults(tab) == ["Bad sum"]
  wait(1s)
  tab.press("enter")
  expect text_of(tab, "[aria-current=step]") == "Bo-Kaap" and not listen(tab).is_empty()
}

test "a slip of each kind at the lowest steps leaves both skills at the start" {
  tab = start(steps: (0, 0))
  _ = spoil_first_change(tab, call => (call.row, call.change() - 50))
  tab.click("I’ve lost count")
  expect tab.is_visible("A slip of each kind")
  expect text_of(tab, ".move") == "Already at the start | Already at the start"
}

test "a review where nobody waits is held for 0.6 seconds, even if they pass in a hidden tab" {
  tab = start()
  _ = give_change(tab, (call, _) => rightly(call))
  tab.click("I’ve lost count")
  is_hidden = each(false, true)
  if is_hidden { tab.hide() }
  wait(590ms)
  if is_hidden { tab.show() }
  expect tab.is_disabled("Next stop")
  wait(20ms)
  expect tab.is_enabled("Next stop") and tab.is_focused("Next stop")
}

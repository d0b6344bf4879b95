import test_tabs { BrowserTab, css, open_tab }
import ./player {
  fares_in, give_change, listen, play_stop, rightly, spoil_first_change, start, tell_driver,
  text_of,
}

with test_tabs

// Returns each ladder's lit steps, counted from 0 as they are when saved.
fn steps(tab: BrowserTab) -> (Int, Int) {
  (tab.count(css(".tone-sums .reached")) - 1, tab.count(css(".tone-memory .reached")) - 1)
}

test "two clean stops raise both levels, and the next stop has one more debt" {
  tab = start()
  expect text_of(tab, ".level") == "level 1 | 2 open debts"
  _ = play_stop(tab, rightly)
  expect text_of(tab, ".move") == "▲ Up a step | ▲ Up a step"
  tab.click("Next stop")
  _ = play_stop(tab, rightly)
  expect text_of(tab, ".move") == "▲ Up a level | ▲ Up a level"
  expect text_of(tab, ".level") == "level 2 | 3 open debts"
  tab.click("Next stop")
  expect listen(tab).size == 3
}

test "a bad sum lowers the sums while the memory goes on up" {
  tab = start(steps: (6, 2))
  _ = play_stop(tab, call => (call.row, call.change() + 50))
  expect steps(tab) == (5, 3) and text_of(tab, ".move") == "▼ Down a level | ▲ Up a step"
}

test "the right change at the wrong row lowers the memory and not the sums" {
  tab = start(steps: (6, 8))
  calls = listen(tab)
  expect calls.size == 5
  for index, call in calls { player.send(tab, calls[(index + 1) % 5].row, call.change()) }
  tab.click("That’s everyone")
  tell_driver(tab, fares_in(calls))
  expect tab.count(css(".verdict", text: "Wrong row")) == 5
  expect steps(tab) == (7, 7) and text_of(tab, ".level") == "level 4 | 4 open debts"
}

test "after a mix-up the next stop has one debt fewer, and money from the same sums level" {
  tab = start(steps: (6, 8))
  calls = listen(tab)
  player.send(tab, calls[1].row, calls[0].change())
  tab.click("That’s everyone")
  tell_driver(tab, fares_in(calls) + 50)
  tab.click("Next stop")

  // Level 4 is the first with no twenties, thirties or forties.
  next = listen(tab)
  expect steps(tab) == (6, 7) and next.size == 4
  expect next.all(call => call.fare == calls[0].fare and call.handed >= 5000)
}

test "a row that's forgotten in the driver's total too doesn't make the sums easier" {
  tab = start(steps: (6, 4))
  calls = spoil_first_change(tab, _ => none)
  tell_driver(tab, fares_in(calls[1..]))
  expect tab.texts(css(".verdict")).filter(it => it != "Right") == ["Forgotten", "Follows on"]
  expect steps(tab) == (7, 3)
}

test "a stop counts once, however the driver is answered" {
  tab = start(steps: (6, 4))
  _ = give_change(tab, (call, _) => rightly(call))
  tab.click("I’ve lost count")
  for key in ["enter", "d", "1", "enter"] { tab.press(key) }
  tab.click("End trip")
  expect steps(tab) == (7, 3) and tab.is_visible("Your last 1 stop")
}

test "a mix-up holds the sums even beside a bad sum, and the page says why" {
  tab = start(steps: (6, 8))
  calls = listen(tab)
  player.send(tab, calls[1].row, calls[0].change())
  player.send(tab, calls[2].row, calls[2].change() + 50)
  tab.click("That’s everyone")
  tell_driver(tab, fares_in(calls))
  expect tab.is_visible("Bad sum") and tab.is_visible("Still waiting") and steps(tab) == (6, 7)
  expect text_of(tab, ".move") == "Held: rows were mixed up | ▼ Down a level"
}

test "asking again holds the memory where it is" {
  tab = start()
  _ = listen(tab)
  tab.click("Say again?")
  _ = play_stop(tab, rightly)
  expect text_of(tab, ".move") == "▲ Up a step | Held: you asked again"
}

test "the hardest sums can be answered to the cent" {
  tab = start(steps: (15, 9))
  _ = play_stop(tab, rightly)
  expect tab.is_visible("Right to the cent") and steps(tab) == (15, 9)
  expect text_of(tab, ".move") == "Already at the top | Already at the top"
}

test "the levels outlast a reload" {
  tab = start()
  _ = play_stop(tab, rightly)
  tab.reload()
  tab.click("Start a trip")
  expect steps(tab) == (1, 3)
}

test "stops that are played in two tabs at once both count" {
  (one, other) = (start(), open_tab("/"))
  calls = give_change(one, (call, _) => rightly(call))
  other.click("Start a trip")
  _ = play_stop(other, rightly)
  tell_driver(one, fares_in(calls))
  expect steps(one) == (2, 4) and steps(other) == (2, 4)
}

test "a clean stop isn't blamed for a level that's lowered in another tab" {
  tab = start(steps: (6, 4))
  _ = play_stop(tab, rightly)
  open_tab("/").click("Easier sums")
  expect text_of(tab, ".move") == "▲ Up a step | ▲ Up a step"
}

test "whatever another tab does to the levels, a review says what its own stop did" {
  tab = start(steps: (6, 4))
  _ = if each(false, true) { play_stop(tab, rightly) } else { play_stop(tab, _ => none) }
  moves = text_of(tab, ".move")
  other = open_tab("/")
  button = each("Easier sums", "Harder sums", "Easier memory", "Harder memory", "Start a trip")
  other.click(button)
  if button == "Start a trip" { _ = play_stop(other, call => (call.row, call.change() + 50)) }
  expect text_of(tab, ".move") == moves
}

test "sums that are lowered in another tab are shown, but the trip deals from two levels down" {
  tab = start(steps: (14, 8))
  fare = play_stop(tab, rightly)[0].fare
  other = open_tab("/")
  for _ in 0..7 { other.click("Easier sums") }
  tab.click("Next stop")
  expect text_of(tab, ".level") == "level 1 | 5 open debts"
  calls = play_stop(tab, rightly)
  expect calls.size == 5 and calls.all(call => call.fare == fare and call.handed >= 5000)
  for at, call in calls {
    expect calls[..at].all(earlier => (earlier.change() - call.change()).abs() is not 0 | 1000)
  }

  expect steps(tab) == (1, 9)
  for button in ["End trip", "Start a trip"] { tab.click(button) }
  expect text_of(tab, ".fare strong") is "R11" | "R12" | "R15"
}

test "saved levels that make no sense are set aside" {
  expect steps(start(steps: (99, -1))) == (0, 2)
}

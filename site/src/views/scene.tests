import test_tabs { css, wait }
import ../player {
  call_on_screen, first_late_row, index_of, lane_of, listen, play_stop, send, start, text_of,
}

with test_tabs

test "each call comes from beside its own row, where the hands go up" {
  tab = start(steps: (6, 8))
  wait(1100ms)
  for _ in 0..5 {
    call = call_on_screen(tab) else panic("no call")
    y = 140 + 94 * index_of(call.row)
    expect tab.count(css("{lane_of(call.row)} .call")) == 1
    expect tab.count(css("[transform$=' {y})'] > .paying")) == call.people
    wait(4400ms)
  }
}

test "someone shouts across a call while it's still showing" {
  tab = start(steps: (0, 8))
  var interruptions = 0
  while tab.is_visible(css(".listening")) {
    if tab.is_visible(css(".heckle")) and call_on_screen(tab) is not none { interruptions += 1 }
    wait(500ms)
  }

  expect interruptions > 0 and not tab.is_visible(css(".heckle"))
}

test "a latecomer cuts in once the change has started, and is owed like the rest" {
  tab = start()
  first = listen(tab)[0]
  send(tab, first.row, first.change())
  [latecomer] = listen(tab) else panic("The first stop that a test is dealt has a latecomer.")
  expect text_of(tab, "{lane_of(first.row)} .sent") == player.written(first.change())
  tab.click("That’s everyone")
  tab.click("I’ve lost count")
  expect tab.is_visible(css("{lane_of(latecomer.row)} .reaction.tone-memory"))
}

test "taking change back from the latecomer's row lets them call, and the keys work afterward" {
  tab = start()
  calls = listen(tab)
  send(tab, first_late_row, 100)
  send(tab, calls[0].row, calls[0].change())
  expect listen(tab).is_empty()
  tab.click("Take back R1 from the {first_late_row}")
  expect listen(tab).map(call => call.row) == [first_late_row]
  expect tab.is_focused("Change")
}

test "taking change back empties just that row, and nobody calls again" {
  tab = start(steps: (2, 4))
  calls = player.give_change(tab, (call, _) => player.rightly(call))
  tab.click("Back to the change")
  taken = calls[1]
  tab.click("Take back {player.written(taken.change())} from the {taken.row}")
  expect listen(tab).is_empty() and tab.is_visible("Who gets what?")
  for call in calls {
    expect text_of(tab, "{lane_of(call.row)} .sent")
      == if call == taken { "" } else { player.written(call.change()) }
  }

  send(tab, taken.row, taken.change())
  tab.click("That’s everyone")
  player.tell_driver(tab, player.fares_in(calls))
  expect tab.is_visible("Right to the cent")
  expect tab.stored(:local, "back-row.logbook")?.contains(`"progress":{"sums":3,"memory":5}`)
    == true
}

test "the complaint comes from the row that was short-changed" {
  tab = start()
  calls = play_stop(tab, call => (call.row, call.change() - 50))
  expect text_of(tab, "{lane_of(calls[0].row)} .reaction") == "This is R0.50 short!"
}

test "the driver asks from beside the front seat, and the hint says what to count" {
  tab = start()
  _ = listen(tab)
  tab.click("That’s everyone")
  expect text_of(tab, "{lane_of("front seat")} .bubble") == "Driver Gaatjie! How much is mine?"
  expect tab.count(css(".bubble")) == 1
  expect text_of(tab, "#hint")
    == "Count only this stop’s money, after all the change has gone back."
}

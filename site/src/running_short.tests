// Trips with "Run short of change" on. The player works out who must wait from the calls they saw.
import test_tabs { BrowserTab, css, open_tab, wait }
import ./player {
  Heard, Payment, books_of, call_on_screen, fares_in, give_change, give_up, lane_of, leave_a_debt,
  listen, play_stop, result_for, rightly, run_short, send, start, tell_driver, text_of, who_waits,
  written,
}

with test_tabs

// Three rows call, at a level with large notes.
const big_debts = (6, 4)

fn in_full(owed: Heard?) -> Payment? { rightly(try owed) }

fn notice_for(owed: Heard) -> Text {
  "You’ve run short. The {owed.row} must wait for {written(owed.change())} until the next stop. "
    + "Anything you sent it stays in the bag."
}

test "the switch starts off, even with old preferences, and is remembered beside them" {
  tab = open_tab("/")
  expect not tab.is_checked(run_short)
  tab.store(:local, "back-row.preferences", `{"pace":"rush","is_spoken":false}`)
  tab.reload()
  expect not tab.is_checked(run_short)
  tab.click(run_short)
  tab.reload()
  expect tab.is_checked(run_short) and tab.is_visible("2 seconds a call")
}

test "a trip keeps the setting that it began with" {
  is_on = each(false, true)
  tab = start(steps: big_debts, settings: if is_on { [run_short] } else { [] })
  open_tab("/").click(run_short)
  expect who_waits(play_stop(tab, rightly)) is not none
  expect tab.is_visible(css("#must-wait")) == is_on and tab.is_visible(css(".demand")) == is_on
  tab.click("Next stop")
  expect listen(tab).size == if is_on { 2 } else { 3 }
}

test "each review says who must wait, and the cash-up counts every call once" {
  tab = start(steps: each(big_debts, (15, 9)), settings: [run_short])
  stops = tab.texts(css("header li"))
  var all = List<Heard>(), owed: Heard? = none, waits = 0
  for at, button in ["Next stop", "Next stop", "Next stop", "Cash up"] {
    calls = play_stop(tab, rightly, repaid: in_full(owed))
    if owed is some(call) {
      expect result_for(tab, call.row) == "Owed from {stops[at - 1]} Right {written(call.change())}"
    }

    all.extend(calls)
    owed = if button == "Cash up" { none } else { who_waits(calls) }
    expect tab.is_visible("Right to the cent") and tab.texts(css(".books b")) == books_of(calls)
    if owed is some(call) {
      waits += 1
      expect text_of(tab, "#must-wait") == notice_for(call)
      expect text_of(tab, lane_of(call.row)) == "You owe me {written(call.change())}!"
    } else {
      expect tab.count(css("#must-wait, .demand")) == 0
    }

    tab.click(button)
  }

  expect waits >= 2 and tab.texts(css(".books b")) == books_of(all)
  expect tab.texts(css(".figures dd"))[1] == "{all.size} of {all.size}"
  expect not tab.is_visible("Misremembered")
  expect text_of(tab, ".bag") == "You sent back {books_of(all)[2]}, so the bag balances."
}

test "a row waits for its right change, whatever it was sent" {
  tab = start(steps: big_debts, settings: [run_short])
  owed = who_waits(listen(tab)) else panic("nobody waits")
  send(tab, owed.row, owed.change() - 1000)
  give_up(tab)
  expect result_for(tab, owed.row).contains("Bad sum")
  expect text_of(tab, lane_of(owed.row)) == "You owe me {written(owed.change())}!"
}

test "the review says that too much change for a waiting row stays in the bag" {
  tab = start(steps: big_debts, settings: [run_short])
  owed = who_waits(listen(tab)) else panic("nobody waits")
  send(tab, owed.row, 999_900)
  give_up(tab)
  expect result_for(tab, owed.row).contains("Bad sum")
  expect text_of(tab, "#must-wait") == notice_for(owed)
}

type Sent = nothing | a_cent | its_change | far_too_much

fn payment(sent: Sent, call: Heard) -> Payment? {
  match sent {
    :nothing => none
    :a_cent => (call.row, 1)
    :its_change => rightly(call)
    :far_too_much => (call.row, 999_900)
  }
}

test "whatever a waiting row was sent, the review says that it stays in the bag, and it does" {
  tab = start(steps: big_debts, settings: [run_short])
  sent = each(Sent.all)
  calls = give_change(tab, (call, heard) => if call == who_waits(heard) {
    payment(sent, call)
  } else {
    rightly(call)
  })

  tell_driver(tab, fares_in(calls))
  first = who_waits(calls) else panic("nobody waits")
  expect text_of(tab, "#must-wait") == notice_for(first)
  var owed: Heard? = first
  for _ in 0..3 {
    tab.click("Next stop")
    owed = who_waits(play_stop(tab, rightly, repaid: in_full(owed)))
  }

  tab.click("Cash up")
  expect text_of(tab, ".bag").ends_with("so the bag balances.")
}

fn expect_held_for_a_second(tab: BrowserTab) {
  for time in [100ms, 700ms, 190ms] {
    wait(time)
    tab.press("enter")
    expect tab.is_disabled("Next stop") and tab.is_visible(css("#must-wait"))
  }

  wait(20ms)
  tab.press("enter")
  expect tab.is_visible(css(".listening"))
}

test "each review that names a waiting row stays for a second" {
  tab = start(steps: big_debts, settings: [run_short])
  give_up(tab)
  open_tab("/").click("Harder memory")
  expect_held_for_a_second(tab)
  give_up(tab)
  expect_held_for_a_second(tab)
}

test "time in a hidden tab doesn't count toward that second" {
  tab = start(steps: big_debts, settings: [run_short])
  give_up(tab)
  wait(700ms)
  tab.hide()
  wait(10s)
  tab.show()
  expect_held_for_a_second(tab)
}

test "a review where nobody waits isn't held for that long" {
  tab = start(steps: big_debts)
  give_up(tab)
  wait(610ms)
  expect tab.is_enabled("Next stop")
}

test "nothing shows the old debt until the review, which lists it in its row's place" {
  tab = start(steps: big_debts, settings: [run_short])
  owed = leave_a_debt(tab)
  var calls = List<Heard>()
  always(
    () => not tab.screen().contains(written(owed.change()))
      and not tab.screen().contains("You owe me")
      and call_on_screen(tab)?.row != owed.row,
    () => calls = give_change(tab, (call, _) => rightly(call)),
  )
  expect text_of(tab, "#hint") == "Count only this stop’s fares. An old debt doesn’t change them."
  tell_driver(tab, fares_in(calls))
  expect result_for(tab, owed.row)
    == "Owed from Clifton Forgotten {written(owed.change())} You sent nothing back."
  expect tab.texts(css(".result .who")).map(who => who.lower_ascii())
    == (calls + [owed]).map(call => call.row).sorted_by(row => player.index_of(row)) + ["driver"]
}

test "a misremembered debt costs memory, and is in the cash-up and the history" {
  tab = start(steps: big_debts, settings: [run_short])
  first = leave_a_debt(tab)
  var owed = who_waits(play_stop(tab, rightly, repaid: (first.row, first.change() - 1000)))
  expect result_for(tab, first.row).contains("Misremembered")
  expect text_of(tab, ".move") == "▲ Up a level | ▼ Down a step"
  for _ in 0..2 {
    tab.click("Next stop")
    owed = who_waits(play_stop(tab, rightly, repaid: in_full(owed)))
  }

  tab.click("Cash up")
  [some(right), _, some(debts)] = tab.texts(css(".figures dd"))[1]
      .words()
      .list()
      .map(word => word.to_int())
    else panic("no count")
  expect right == debts - 1
  expect text_of(tab, ".bag").ends_with("so the bag is R10 over.")
  expect text_of(tab, ".advice").starts_with("When a row has to wait")
  expect tab.texts(css(".tally > div")).last() == "Misremembered 1"
  for control in ["Back to the rank", run_short] { tab.click(control) }
  expect tab.texts(css(".tally > div")).last() == "Misremembered 1"
}

test "an old debt by itself holds the sums, wherever it goes, and the page says why" {
  tab = start(steps: big_debts, settings: [run_short])
  owed = leave_a_debt(tab)
  calls = listen(tab)
  send(tab, if each(false, true) { owed.row } else { calls[0].row }, owed.change())
  give_up(tab)
  expect text_of(tab, ".move") == "Held: no sum to go by | ▼ Down a step"
}

test "ending a trip drops a waiting debt at no cost" {
  tab = start(steps: big_debts, settings: [run_short])
  expect who_waits(play_stop(tab, rightly)) is not none
  logbook = tab.stored(:local, "back-row.logbook")
  if each(false, true) { tab.click("Next stop") }
  for button in ["End trip", "Start a trip"] { tab.click(button) }
  expect tab.stored(:local, "back-row.logbook") == logbook
  _ = play_stop(tab, rightly)
  expect tab.is_visible("Right to the cent")
}

test "asking again begins with the old debt, for a call's full time, and holds the memory" {
  tab = start(steps: big_debts, settings: [run_short])
  owed = leave_a_debt(tab)
  calls = listen(tab)
  tab.click("Say again?")
  for time in [500ms, 3800ms] {
    wait(time)
    expect text_of(tab, "{lane_of(owed.row)} .words") == "You owe me {written(owed.change())}!"
    expect text_of(tab, ".caller").lower_ascii() == owed.row
    expect tab.count(css(".note, .passing, .paying, .heckle")) == 0
  }

  wait(200ms)
  expect play_stop(tab, rightly, repaid: rightly(owed))[..2] == calls
  expect text_of(tab, ".move") == "▲ Up a level | Held: you asked again"
}

const words_for_a_call =
  "Money’s coming forward | Remember the row, how many people, and what they paid with."

const words_for_a_debt = "Someone’s still waiting | Remember the row, and how much you owe."

fn panel(tab: BrowserTab) -> Text { text_of(tab, ".listening h2, .listening p") }

test "while the old debt is shouted, the panel says that someone's still waiting" {
  tab = start(steps: big_debts, settings: [run_short])
  owed = leave_a_debt(tab)
  _ = listen(tab)
  tab.click("Say again?")
  wait(1s)
  expect text_of(tab, ".words") == "You owe me {written(owed.change())}!"
  expect panel(tab) == words_for_a_debt
  tab.click("Pause")
  expect text_of(tab, ".listening h2") == "Pulled over"
}

// Watches until the page asks for change, and returns the panel's words each time that they change.
fn watch_panel(tab: BrowserTab) -> List<Text> {
  var seen = List<Text>()
  while tab.is_visible(css(".listening")) {
    (words, shout) = (panel(tab), text_of(tab, ".words"))
    if shout != "" {
      expect words == if shout.starts_with("You owe") { words_for_a_debt } else { words_for_a_call }
    }

    if seen.last() != words { seen.push(words) }
    wait(200ms)
  }

  seen
}

test "the panel fits each shout, and gives nothing away until the player asks again" {
  tab = start(steps: big_debts, settings: [run_short])
  _ = leave_a_debt(tab)
  expect watch_panel(tab) == [words_for_a_call]
  for is_paused in [false, true] {
    tab.click("Say again?")
    if is_paused {
      for button in ["Pause", "Carry on"] { tab.click(button) }
    }

    expect watch_panel(tab) == [words_for_a_debt, words_for_a_call]
  }
}

test "at the player's own pace, the reminder is held for its second" {
  tab = start(steps: big_debts, settings: [run_short])
  _ = leave_a_debt(tab)
  calls = listen(tab)
  open_tab("/").click("Wait for me")
  tab.click("Say again?")
  wait(1300ms)
  tab.press("enter")
  wait(1m)
  expect text_of(tab, ".words").starts_with("You owe me")
  tab.press("enter")
  wait(1s)
  expect call_on_screen(tab) == calls[0]
}

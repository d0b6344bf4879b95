import test_tabs { BrowserTab, css, wait }
import ../player {
  Heard, books_of, fares_in, give_change, listen, play_stop, rightly, send, spoil_first_change,
  start, tell_driver, text_of, written,
}

with test_tabs

test "the end of a trip adds up all four stops" {
  tab = start()
  var calls = play_stop(tab, call => (call.row, call.change() + 50))
  for _ in 0..2 {
    tab.click("Next stop")
    calls.extend(play_stop(tab, _ => none))
  }

  tab.click("Next stop")
  calls.extend(give_change(tab, (call, _) => rightly(call)))
  tab.click("I’ve lost count")
  wait(1s)
  tab.click("Cash up")

  expect text_of(tab, "h1") == "Sea Point"
  expect text_of(tab, ".figures dd")
    == "{written(fares_in(calls))} | {calls.size - 3} of {calls.size} | 3 of 4"
  expect tab.texts(css(".books b")) == books_of(calls)
  expect text_of(tab, ".tally > div")
    == "Bad sum 1 | Miscounted group 0 | Wrong note 0 | Wrong row 0 | Forgotten 3"
  expect tab.attribute(css(".tally .tone-sums .bar"), "style")?.contains("width: 28%") == true
  expect tab.attribute(css(".tally > :last-child .bar"), "style")?.contains("width: 85%") == true
  expect text_of(tab, ".advice").starts_with("Walk the taxi in your head")
}

test "a clean trip earns a longer route and more debts" {
  tab = start()
  for button in ["Next stop", "Next stop", "Next stop", "Cash up"] {
    _ = play_stop(tab, rightly)
    tab.click(button)
  }

  expect text_of(tab, ".move") == "▲ Up 2 levels | ▲ Up 2 levels"
  expect text_of(tab, ".advice").starts_with("Not one mistake.")
  tab.click("Next trip: Wynberg")
  expect text_of(tab, "h1") == "Town to Wynberg" and listen(tab).size == 4
}

fn row_behind(row: Str) -> Text { player.rows[(player.index_of(row) + 1) % 5] }

test "money for a row that never paid is a mistake, but not a debt" {
  tab = start(steps: (0, 0))
  var debts = 0
  for button in ["Next stop", "Next stop", "Next stop", "Cash up"] {
    debts += play_stop(tab, call => (row_behind(call.row), 1)).size
    tab.click(button)
  }

  expect tab.texts(css(".tally > div")).has("Wrong row 4")
  expect tab.texts(css(".figures dd"))[1] == "{debts - 4} of {debts}"
}

// Plays the stops that are left with every answer right, and returns their change.
fn finish_rightly(tab: BrowserTab) -> Int {
  var change = 0
  while not tab.is_visible(css(".cash-up")) {
    change += change_in(play_stop(tab, rightly))
    expect not tab.is_visible(css(".bag"))
    tab.click(css(".drive-on"))
  }

  change
}

fn change_in(calls: [Heard]) -> Int { calls.sum(call => call.change()) }

test "the cash-up says what was sent back, and how that leaves the bag" {
  (extra, state) = each((0, "balances"), (1000, "is R10 short"), (-50, "is R0.50 over"))
  tab = start()
  first = play_stop(tab, call => (call.row, call.change() + extra))
  tab.click("Next stop")
  change = change_in(first) + finish_rightly(tab)
  expect text_of(tab, ".books b.owed") == written(change)
  expect text_of(tab, ".bag") == "You sent back {written(change + extra)}, so the bag {state}."
}

test "the bag counts what each row held in the end, and not what the driver was told" {
  tab = start(steps: (0, 0))
  var calls = listen(tab)
  send(tab, calls[0].row, 8000)
  calls.extend(listen(tab))
  for call in calls { send(tab, call.row, call.change()) }
  strays = player.rows.filter(row => calls.all(call => call.row != row))
  send(tab, strays[0], 500)
  tab.click("Take back R5 from the {strays[0]}")
  send(tab, strays[1], 700)
  tab.click("That’s everyone")
  tell_driver(tab, fares_in(calls) + 800)
  tab.click("Next stop")
  change = change_in(calls) + finish_rightly(tab)
  expect text_of(tab, ".bag") == "You sent back {written(change + 700)}, so the bag is R7 short."
}

test "the next trip's bag starts from nothing, and counting it saves nothing" {
  tab = start(steps: (0, 0))
  _ = play_stop(tab, call => (call.row, call.change() + 1000))
  tab.click("Next stop")
  _ = finish_rightly(tab)
  expect text_of(tab, ".bag").ends_with("R10 short.")
  tab.click(css("footer .primary"))

  var change = 0, logbook: Text? = none
  for _ in 0..4 {
    calls = give_change(tab, (_, _) => none)
    tell_driver(tab, fares_in(calls))
    change += change_in(calls)
    logbook = tab.stored(:local, "back-row.logbook")
    tab.click(css(".drive-on"))
  }

  expect text_of(tab, ".books b.owed") == written(change)
  expect text_of(tab, ".bag") == "You sent back R0, so the bag is {written(change)} over."
  expect logbook is not none and tab.stored(:local, "back-row.logbook") == logbook
}

test "two clean stops and two with a slip of each kind end where they started" {
  tab = start(settings: ["Harder sums"])
  for short_by in [0, 0, 50, 50] {
    calls = spoil_first_change(tab, call => (call.row, call.change() - short_by))
    if short_by == 0 { tell_driver(tab, fares_in(calls)) } else { tab.click("I’ve lost count") }
    wait(1s)
    tab.click(css(".drive-on"))
  }

  expect text_of(tab, ".level") == "level 2 | 2 open debts"
  expect text_of(tab, ".move") == "Where you started | Where you started"
  expect tab.texts(css(".figures > div")).last() == "Totals right 2 of 4"
  expect text_of(tab, ".bag").ends_with("so the bag is R1 over.")
  expect text_of(tab, ".tally > div")
    == "Bad sum 2 | Miscounted group 0 | Wrong note 0 | Wrong row 0 | Forgotten 2"
  expect text_of(tab, ".advice").starts_with("Count up, don’t take away.")
}

import test_tabs { css, wait }
import ../player {
  fares_in, give_change, listen, play_stop, rightly, start, start_with, text_of, written,
}

with test_tabs

test "the end of a trip adds up all four stops" {
  tab = start()
  var calls = play_stop(tab, call => (call.row, call.change() + 50))
  for _ in 0..2 {
    tab.click("Next stop")
    calls.extend(play_stop(tab, _ => none))
  }

  tab.click("Next stop")
  calls.extend(give_change(tab, (_, call) => rightly(call)))
  tab.click("I’ve lost count")
  wait(1s)
  tab.click("Cash up")

  (handed, fares) = (calls.sum(call => call.handed), fares_in(calls))
  expect text_of(tab, "h1") == "Sea Point"
  expect text_of(tab, ".figures dd")
    == "{written(fares)} | {calls.size - 3} of {calls.size} | 3 of 4"
  expect tab.texts(css(".books b")) == [handed, fares, handed - fares].map(written)
  expect text_of(tab, ".tally > div")
    == "Bad sum 1 | Miscounted group 0 | Wrong note 0 | Wrong row 0 | Forgotten 3"
  expect tab.attribute(css(".tally .tone-sums .bar"), "style")?.contains("width: 28%") == true
  expect tab.attribute(css(".tally > :last-child .bar"), "style")?.contains("width: 85%") == true
  expect text_of(tab, ".advice").starts_with("Walk the taxi in your head")
}

test "a clean trip earns a longer route and more debts" {
  tab = start()
  for button in ["Next stop", "Next stop", "Next stop", "Cash up"] {
    _ = play_stop(tab, rightly)
    tab.click(button)
  }

  expect text_of(tab, ".move") == "▲ Up 2 levels | ▲ Up 2 levels"
  expect text_of(tab, ".advice").starts_with("Not one mistake.")
  tab.click("Next trip: Wynberg")
  expect text_of(tab, "h1") == "Town to Wynberg" and listen(tab).size == 4
}

fn row_behind(row: Str) -> Text { player.rows[(player.index_of(row) + 1) % 5] }

test "money for a row that never paid is a mistake, but not a debt" {
  tab = start_with(0, 0)
  var debts = 0
  for button in ["Next stop", "Next stop", "Next stop", "Cash up"] {
    debts += play_stop(tab, call => (row_behind(call.row), 1)).size
    tab.click(button)
  }

  expect tab.texts(css(".tally > div")).has("Wrong row 4")
  expect tab.texts(css(".figures dd"))[1] == "{debts - 4} of {debts}"
}

import test_tabs { css, open_tab }
import ../player { play_stop, rightly, text_of }

with test_tabs

test "the history draws each skill's own line, and rings its own mistakes" {
  tab = open_tab("/")
  expect tab.count(css(".chart")) == 0
  tab.click("Start a trip")
  _ = play_stop(tab, _ => none)
  tab.click("Next stop")
  _ = play_stop(tab, rightly)
  tab.click("End trip")

  expect tab.is_visible("Your last 2 stops") and tab.count(css(".chart")) == 2

  // The sums were at steps 0, 1 and 2 of 15, and the memory at 2, 1 and 2 of 9.
  expect tab.attribute(css(".tone-sums polyline"), "points") == "24,118 164,111 304,104"
  expect tab.attribute(css(".tone-memory polyline"), "points") == "24,94 164,106 304,94"
  expect tab.count(css(".chart.tone-sums circle")) == 0
  expect tab.attribute(css(".chart.tone-memory circle"), "cx") == "24"
  expect text_of(tab, ".tally dd") == "0 | 0 | 0 | 0 | 1"
}

test "the tally has a line for misremembered debts once there has been one" {
  tab = open_tab("/")
  tab.store(
    :local,
    "back-row.logbook",
    `{"entries":[{"played_at":{},"mistakes":["misremembered","forgotten","misremembered"]}]}`,
  )
  expect text_of(tab, ".tally dd") == "0 | 0 | 0 | 0 | 1 | 2"
  expect tab.texts(css(".tally .tone-memory dt")).last() == "Misremembered"
}

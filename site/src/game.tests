// No claim says what a view draws, so these check that what's asked about was really on the screen.
import test_tabs { BrowserTab, css }
import ./player { books_of, start }
import ./witness { Witness }

with test_tabs

type Step = glance | watch | pause | hide | say_again | send_change | visit_driver
type Steps = List<Step> where it.size <= 10

const tick = 250ms

// A call has four seconds, and a look can miss the start or the end of them.
const full_time = 4s - tick

fn take_step(edit witness: Witness, tab: BrowserTab, step: Step) {
  is_playing = tab.is_visible(css(".listening"))
  match step {
    :glance => witness.watch(tab, 7)
    :watch => witness.watch(tab, 40)
    :pause => if is_playing {
      tab.click("Pause")
      witness.look(tab, is_cut_short: true)
      witness.watch(tab, 20)
      tab.click("Carry on")
    }
    :hide => witness.hide_tab(tab, 20s)
    :say_again => if not is_playing { witness.ask_again(tab) }
    :send_change => if not is_playing {
      player.send(tab, witness.seen[0].row, witness.seen[0].change())
    }
    :visit_driver => if not is_playing {
      tab.click("That’s everyone")
      tab.click("Back to the change")
    }
  }
}

fn expect_review_of_what_was_seen(steps: [Step]) {
  tab = start(steps: (10, 2))
  var witness = Witness(tick, full_time)
  for step in steps { take_step(edit witness, tab, step) }
  while tab.is_visible(css(".listening")) { witness.watch(tab, 1) }
  tab.click("That’s everyone")
  tab.click("I’ve lost count")

  seen = witness.seen.sorted_by(call => player.index_of(call.row))
  expect seen.size >= 2
  expect tab.texts(css(".result .who")).map(who => who.lower_ascii())
    == seen.map(call => call.row) + ["driver"]
  expect tab.texts(css(".result small")).filter(words => words != "")
    == seen.map(call => call.words)
  expect tab.texts(css(".books b")) == books_of(seen)
}

test "however the calls are interrupted, the review has just those that got their full time" (
  steps: Steps,
) {
  set_time_limit(4m)
  expect_review_of_what_was_seen(steps)
}

test "a latecomer and a replay can both be cut short, and each call is still owed once" {
  expect_review_of_what_was_seen([
    :glance, :hide, :watch, :send_change, :glance, :pause, :watch, :visit_driver, :say_again,
    :glance, :hide,
  ])
}

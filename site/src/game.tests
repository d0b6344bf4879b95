// No claim says what a view draws, so these check that what's asked about was really on the screen.
import test_tabs { BrowserTab, css, wait }
import ./player { Heard, books_of, call_on_screen, start }

with test_tabs

type Step = glance | watch | pause | hide | say_again | send_change | visit_driver
type Steps = List<Step> where it.size <= 10

const tick = 250ms

// A call has four seconds, and a look can miss the start or the end of them.
const ticks_in_full_call = 15

// `calls` has only those that stayed on the screen for their full time, without a break.
data Witness { calls: List<Heard> = [], latest: Heard? = none, ticks: Int = 0 }

fn Witness.watch(edit self, tab: BrowserTab, ticks: Int) {
  for _ in 0..ticks {
    wait(tick)
    showing = call_on_screen(tab)
    @ticks = if showing == @latest { @ticks + 1 } else { 1 }
    @latest = showing
    if showing is some(call) and @ticks >= ticks_in_full_call and not @calls.has(call) {
      @calls.push(call)
    }
  }
}

fn Witness.take_step(edit self, tab: BrowserTab, step: Step) {
  is_playing = tab.is_visible(css(".listening"))
  match step {
    :glance => @watch(tab, 7)
    :watch => @watch(tab, 40)
    :pause => if is_playing {
      tab.click("Pause")
      @watch(tab, 20)
      tab.click("Carry on")
    }
    :hide => {
      tab.hide()
      wait(20s)
      tab.show()
      @latest = none
      if is_playing { tab.click("Carry on") }
    }
    :say_again => if not is_playing { tab.click("Say again?") }
    :send_change => if not is_playing { player.send(tab, @calls[0].row, @calls[0].change()) }
    :visit_driver => if not is_playing {
      tab.click("That’s everyone")
      tab.click("Back to the change")
    }
  }
}

fn expect_review_of_what_was_seen(steps: [Step]) {
  tab = start(steps: (10, 2))
  var witness = Witness {}
  for step in steps { witness.take_step(tab, step) }
  while tab.is_visible(css(".listening")) { witness.watch(tab, 1) }
  tab.click("That’s everyone")
  tab.click("I’ve lost count")

  seen = witness.calls.sorted_by(call => player.index_of(call.row))
  expect seen.size >= 2
  expect tab.texts(css(".result .who")).map(who => who.lower_ascii())
    == seen.map(call => call.row) + ["driver"]
  expect tab.texts(css(".result small")).filter(words => words != "")
    == seen.map(call => call.words)
  expect tab.texts(css(".books b")) == books_of(seen)
}

test "however the calls are interrupted, the review has just those that got their full time" (
  steps: Steps,
) {
  set_time_limit(4m)
  expect_review_of_what_was_seen(steps)
}

test "a latecomer and a replay can both be cut short, and each call is still owed once" {
  expect_review_of_what_was_seen([
    :glance, :hide, :watch, :send_change, :glance, :pause, :watch, :visit_driver, :say_again,
    :glance, :hide,
  ])
}

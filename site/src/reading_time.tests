// A player who presses things at any moment, while a witness times each call on the screen.
import test_tabs { BrowserTab, css, wait }
import ./player { Heard, call_on_screen, start }
import ./rules/pace { Pace }

with test_tabs

type Move = enter | click | hide | say_again | send_change | take_back | change_pace(Pace)
type Ticks = Int where 0 <= it <= 15
type Steps = List<(Ticks, Move)> where it.size <= 8

// Calls come and go on whole ticks, so the witness's times are exact.
const tick = 100ms

data Witness {
  // The calls that stayed on the screen for a second, without a break.
  read: List<Heard> = [],
  // The calls that have ended since the last "Say again?", and so mustn't come on again.
  finished: List<Heard> = [],
  latest: Heard? = none,
  shown_for: Duration = 0s,
}

fn Witness.look(edit self, tab: BrowserTab, is_cut_short: Bool = false) {
  showing = call_on_screen(tab)
  if showing == @latest { return }
  if @latest is some(call) and not is_cut_short { @finished.push(call) }
  expect not @finished.any(call => call == showing)
  @latest = showing
  @shown_for = 0s
}

fn Witness.watch(edit self, tab: BrowserTab, ticks: Int) {
  for _ in 0..ticks {
    wait(tick)
    @shown_for += tick
    if @latest is some(call) and @shown_for >= 1s and not @read.has(call) { @read.push(call) }
    @look(tab)
  }
}

fn Witness.make(edit self, tab: BrowserTab, move: Move) {
  is_listening = tab.is_visible(css(".listening"))
  match move {
    :enter => tab.press("enter")
    :click => if is_listening { tab.click(css(".listening button")) }
    :hide => {
      tab.hide()
      wait(10s)
      tab.show()
      @look(tab, is_cut_short: true)
      if is_listening { tab.click("Carry on") }
    }
    :say_again => if not is_listening {
      tab.click("Say again?")
      @finished.clear()
    }
    :send_change => if not is_listening { player.send(tab, "front seat", 100) }
    :take_back => if tab.is_visible(css(".sent")) { tab.click(css(".sent")) }

    // Another tab can do this in the middle of a call.
    :change_pace(pace) => tab.store(:local, "back-row.preferences", "\{\"pace\":\"{pace.name}\"}")
  }

  @look(tab, is_cut_short: move is :change_pace(_) or tab.is_visible("Carry on"))
}

// Gets through the calls as fast as the page allows.
fn Witness.hurry(edit self, tab: BrowserTab) {
  while tab.is_visible(css(".listening")) {
    if not tab.is_visible("Pause") { @make(tab, :enter) }
    @watch(tab, 1)
  }
}

fn expect_review_of_what_was_read(pace: Pace, steps: [(Ticks, Move)]) {
  tab = start(settings: [pace.label])
  var witness = Witness {}

  // The steps are taken during the first calls, and again once those are over.
  for _ in 0..2 {
    for (ticks, move) in steps {
      witness.watch(tab, ticks)
      witness.make(tab, move)
    }

    witness.hurry(tab)
  }

  tab.click("That’s everyone")
  tab.click("I’ve lost count")
  expect witness.read.size >= 2
  expect tab.texts(css(".result small")).filter(words => words != "").sorted()
    == witness.read.map(call => call.words).sorted()
}

test "whatever is pressed, at any pace, each call gets a second and only returns if asked for" (
  pace: Pace,
  steps: Steps,
) {
  set_time_limit(4m)
  expect_review_of_what_was_read(pace, steps)
}

test "someone who never stops pressing Enter still gets a second with every call" {
  expect_review_of_what_was_read(:own, [(0, :send_change)])
}

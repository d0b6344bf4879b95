// A player who presses things at any moment, while a witness times each call on the screen.
import test_tabs { BrowserTab, css }
import ./player { start }
import ./rules/pace { Pace }
import ./witness { Witness }

with test_tabs

type Move = enter | click | hide | say_again | send_change | take_back | change_pace(Pace)
type Ticks = Int where 0 <= it <= 15
type Steps = List<(Ticks, Move)> where it.size <= 8

// Calls come and go on whole ticks, so the witness's times are exact.
const tick = 100ms

fn make_move(edit witness: Witness, tab: BrowserTab, move: Move) {
  is_listening = tab.is_visible(css(".listening"))
  match move {
    :enter => tab.press("enter")
    :click => if is_listening { tab.click(css(".listening button")) }
    :hide => witness.hide_tab(tab, 10s)
    :say_again => if not is_listening { witness.ask_again(tab) }
    :send_change => if not is_listening { player.send(tab, "front seat", 100) }
    :take_back => if tab.is_visible(css(".sent")) { tab.click(css(".sent")) }

    // Another tab can do this in the middle of a call.
    :change_pace(pace) => tab.store(:local, "back-row.preferences", "\{\"pace\":\"{pace.name}\"}")
  }

  witness.look(tab, is_cut_short: move is :change_pace(_) or tab.is_visible("Carry on"))
}

// Gets through the calls as fast as the page allows.
fn hurry(edit witness: Witness, tab: BrowserTab) {
  while tab.is_visible(css(".listening")) {
    if not tab.is_visible("Pause") { make_move(edit witness, tab, :enter) }
    witness.watch(tab, 1)
  }
}

fn expect_review_of_what_was_read(pace: Pace, steps: [(Ticks, Move)]) {
  tab = start(settings: [pace.label])
  var witness = Witness(tick, 1s)

  // The steps are taken during the first calls, and again once those are over.
  for _ in 0..2 {
    for (ticks, move) in steps {
      witness.watch(tab, ticks)
      make_move(edit witness, tab, move)
    }

    hurry(edit witness, tab)
  }

  tab.click("That’s everyone")
  tab.click("I’ve lost count")
  expect witness.seen.size >= 2
  expect tab.texts(css(".result small")).filter(words => words != "").sorted()
    == witness.seen.map(call => call.words).sorted()
}

test "whatever is pressed, at any pace, each call gets a second and only returns if asked for" (
  pace: Pace,
  steps: Steps,
) {
  set_time_limit(4m)
  expect_review_of_what_was_read(pace, steps)
}

test "someone who never stops pressing Enter still gets a second with every call" {
  expect_review_of_what_was_read(:own, [(0, :send_change)])
}

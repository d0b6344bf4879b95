// Watches the screen while a test plays, and times each call on it.
import test_tabs { BrowserTab, css, wait }
import ./player { Heard, call_on_screen }

pub type Witness {
  // It looks once in each tick.
  tick: Duration,
  long_enough: Duration,
  // The calls that stayed on the screen for long enough, without a break.
  pub readonly seen: List<Heard> = [],
  // The calls that have ended since the last "Say again?", and so mustn't come on again.
  finished: List<Heard> = [],
  latest: Heard? = none,
  shown_for: Duration = 0s,
}

pub fn Witness.new(tick: Duration, long_enough: Duration) -> Witness {
  Witness { tick, long_enough }
}

// A call that's cut short hasn't ended, so it may come on again.
pub fn Witness.look(edit self, tab: BrowserTab, is_cut_short: Bool = false) {
  showing = call_on_screen(tab)
  if showing == @latest { return }
  if @latest is some(call) and not is_cut_short { @finished.push(call) }
  expect not @finished.any(call => call == showing)
  @latest = showing
  @shown_for = 0s
}

pub fn Witness.watch(edit self, tab: BrowserTab, ticks: Int) {
  for _ in 0..ticks {
    wait(@tick)
    @shown_for += @tick
    if @latest is some(call) and @shown_for >= @long_enough and not @seen.has(call) {
      @seen.push(call)
    }

    @look(tab)
  }
}

// Hides the tab for this long, and then carries on with any calls that were playing.
pub fn Witness.hide_tab(edit self, tab: BrowserTab, time: Duration) {
  is_listening = tab.is_visible(css(".listening"))
  tab.hide()
  wait(time)
  tab.show()
  @look(tab, is_cut_short: true)
  if is_listening { tab.click("Carry on") }
}

pub fn Witness.ask_again(edit self, tab: BrowserTab) {
  tab.click("Say again?")
  @finished.clear()
}

// Plays the page as a person would. It knows only what the screen has shown, and does its own sums.
import test_tabs { BrowserTab, css, open_blank_tab, wait }

// A call is late if it cut in while `give_change` was sending the change.
pub data Heard {
  row: Text,
  words: Text,
  people: Int,
  handed: Int,
  fare: Int,
  is_late: Bool = false,
}

// A row, and the cents that are sent to it.
pub type Payment = (Text, Int)

pub fn Heard.change(self) -> Int { @handed - @people * @fare }

pub table number_in(words: Str) -> Int {
  "One"                  => 1
  "Two"                  => 2
  "Three"                => 3
  "Four"                 => 4
  "twenty"               => 20
  "thirty"               => 30
  "forty"                => 40
  "fifty"                => 50
  "sixty"                => 60
  "seventy"              => 70
  "a hundred"            => 100
  "a hundred and twenty" => 120
  "a hundred and fifty"  => 150
  "two hundred"          => 200
  else                   => panic("{words} isn't a number")
}

pub fn cents_in(text: Str) -> Int {
  (whole, cents) = text[1..].cut('.')
  (whole.to_int() else panic("{text}")) * 100 + ((cents else "0").to_int() else panic("{text}"))
}

pub fn text_of(tab: BrowserTab, selector: Str) -> Text { tab.texts(css(selector)).join(" | ") }

// Random numbers are the same on every run of a test, so its first trip always has the same seed.
// At a newcomer's levels, that deals two calls at the first stop, and then a latecomer in this row.
// A change to the dealer could move them, and scene.tests would then say so.
pub const first_late_row = "third row"

pub const run_short = "Run short of change"

// Opens the first screen, and clicks each of the settings. `steps` are the saved sums and memory of
// someone who has played before. A window of a given size moves the test to Chromium.
pub fn open(
  steps: (Int, Int)? = none,
  settings: [Str] = [],
  window: (Int, Int)? = none,
) -> BrowserTab {
  tab = open_blank_tab()
  if steps is some((sums, memory)) {
    tab.store(:local, "back-row.logbook", "\{\"progress\":\{\"sums\":{sums},\"memory\":{memory}}}")
  }

  tab.visit("/")
  if window is some((width, height)) { tab.resize(width, height) }
  for setting in settings { tab.click(setting) }
  tab
}

// Opens the page in the same way, and starts a trip.
pub fn start(
  steps: (Int, Int)? = none,
  settings: [Str] = [],
  window: (Int, Int)? = none,
) -> BrowserTab {
  tab = open(steps: steps, settings: settings, window: window)
  tab.click("Start a trip")
  tab
}

pub fn call_on_screen(tab: BrowserTab) -> Heard? {
  words = (try tab.texts(css(".call .words")).first()).replace("!", "")
  (people, money) = words.cut_text(" from ")
  Heard {
    row: text_of(tab, ".call .caller").lower_ascii(),
    words,
    people: number_in(people),
    handed: number_in(try money) * 100,
    fare: cents_in(text_of(tab, ".fare strong")),
  }
}

// Returns within 10 ms of a call coming on.
pub fn next_call(tab: BrowserTab) -> Heard {
  for _ in 0..200 {
    if call_on_screen(tab) is some(call) { return call }
    wait(10ms)
  }

  panic("no call")
}

pub fn typed(cents: Int) -> Text { "{cents / 100}.{(cents % 100).zero_pad(2)}" }

pub fn send(tab: BrowserTab, row: Str, cents: Int) {
  tab.click(row)
  tab.type("Change", typed(cents))
  tab.click("Send")
}

// Watches until the page asks for change, and returns the calls in the order that they came.
pub fn listen(tab: BrowserTab) -> List<Heard> {
  var calls = List<Heard>()
  while tab.is_visible(css(".listening")) {
    if call_on_screen(tab) is some(call) and not calls.has(call) { calls.push(call) }
    wait(500ms)
  }

  calls
}

// Listens, and sends whatever `choose` says for each call, if anything, a latecomer's included.
// It's given the calls so far too. Any old debt is `repaid` last. Returns all the calls.
pub fn give_change(
  tab: BrowserTab,
  choose: fn(Heard, [Heard]) -> Payment?,
  repaid: Payment? = none,
) -> List<Heard> {
  var calls = listen(tab), index = 0
  while index < calls.size {
    if choose(calls[index], calls) is some((row, cents)) { send(tab, row, cents) }
    calls.extend(listen(tab).map(call => Heard { ..call, is_late: true }))
    index += 1
  }

  if repaid is some((row, cents)) { send(tab, row, cents) }
  tab.click("That’s everyone")
  calls
}

pub fn fares_in(calls: [Heard]) -> Int { calls.sum(call => call.people * call.fare) }

pub fn tell_driver(tab: BrowserTab, cents: Int) {
  tab.type("The driver’s total", typed(cents))
  tab.click("Tell him")
  wait(1s)
}

// Gets every row's change right but the first's, which `spoil` decides.
pub fn spoil_first_change(
  tab: BrowserTab,
  spoil: fn(Heard) -> Payment?,
  repaid: Payment? = none,
) -> List<Heard> {
  give_change(
    tab,
    (call, calls) => if call == calls[0] { spoil(call) } else { rightly(call) },
    repaid: repaid,
  )
}

// Gives the change in that way, and tells the driver the right total.
pub fn play_stop(
  tab: BrowserTab,
  spoil: fn(Heard) -> Payment?,
  repaid: Payment? = none,
) -> List<Heard> {
  calls = spoil_first_change(tab, spoil, repaid: repaid)
  tell_driver(tab, fares_in(calls))
  calls
}

pub fn rightly(call: Heard) -> Payment? { (call.row, call.change()) }

// Answers nothing more, and returns at the moment that the review comes on.
pub fn give_up(tab: BrowserTab) {
  _ = listen(tab)
  for button in ["That’s everyone", "I’ve lost count"] { tab.click(button) }
}

// The call whose change has to wait, if the trip runs short and this isn't its last stop.
pub fn who_waits(calls: [Heard]) -> Heard? {
  early = calls.filter(call => not call.is_late)
  if early.size < 2 { return none }
  early
    .filter(call => call.change() >= 5000)
    .sorted_by(call => (-call.change(), index_of(call.row)))
    .first()
}

// Plays the first stop, drives on, and returns the call whose change is still owed.
pub fn leave_a_debt(tab: BrowserTab) -> Heard {
  owed = who_waits(play_stop(tab, rightly))
    else panic("The first stop that this test is dealt leaves a debt.")
  tab.click("Next stop")
  owed
}

pub fn written(cents: Int) -> Text { "R{typed(cents)}".replace(".00", "") }

// The money that came forward, the fares and the change, as the page should write them.
pub fn books_of(calls: [Heard]) -> List<Text> {
  [calls.sum(call => call.handed), fares_in(calls), calls.sum(call => call.change())].map(written)
}

// What the review says of a row, after its name.
pub fn result_for(tab: BrowserTab, row: Str) -> Text {
  tab.texts(css(".result"))
    .filter_map(text => if text.lower_ascii().starts_with(row) {
      some(Text(text[row.size + 1..]))
    } else {
      none
    })
    .join("")
}

pub const rows: List<Text> = ["front seat", "first row", "second row", "third row", "back row"]

pub fn index_of(row: Str) -> Int { rows.find(row) else panic("{row} isn't a row") }

// A selector for the strip of road beside a row.
pub fn lane_of(row: Str) -> Text { ".lane:nth-child({index_of(row) + 1})" }

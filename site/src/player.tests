// Plays the page as a person would. It knows only what the screen has shown, and does its own sums.
import test_tabs { BrowserTab, css, open_blank_tab, wait }

pub data Heard { row: Text, words: Text, people: Int, handed: Int, fare: Int }

pub fn Heard.change(self) -> Int { @handed - @people * @fare }

pub table number_in(words: Str) -> Int {
  "One"                  => 1
  "Two"                  => 2
  "Three"                => 3
  "Four"                 => 4
  "twenty"               => 20
  "thirty"               => 30
  "forty"                => 40
  "fifty"                => 50
  "sixty"                => 60
  "seventy"              => 70
  "a hundred"            => 100
  "a hundred and twenty" => 120
  "a hundred and fifty"  => 150
  "two hundred"          => 200
  else                   => panic("{words} isn't a number")
}

pub fn cents_in(text: Str) -> Int {
  (whole, cents) = text[1..].cut('.')
  (whole.to_int() else panic("{text}")) * 100 + ((cents else "0").to_int() else panic("{text}"))
}

pub fn text_of(tab: BrowserTab, selector: Str) -> Text { tab.texts(css(selector)).join(" | ") }

pub const run_short = "Run short of change"

// Opens the first screen, and clicks each of the settings. `steps` are the saved sums and memory of
// someone who has played before. A window of a given size moves the test to Chromium.
pub fn open(
  steps: (Int, Int)? = none,
  settings: [Str] = [],
  window: (Int, Int)? = none,
) -> BrowserTab {
  tab = open_blank_tab()
  if steps is some((sums, memory)) {
    tab.store(:local, "back-row.logbook", "\{\"progress\":\{\"sums\":{sums},\"memory\":{memory}}}")
  }

  tab.visit("/")
  if window is some((width, height)) { tab.resize(width, height) }
  for setting in settings { tab.click(setting) }
  tab
}

// Opens the page in the same way, and starts a trip.
pub fn start(
  steps: (Int, Int)? = none,
  settings: [Str] = [],
  window: (Int, Int)? = none,
) -> BrowserTab {
  tab = open(steps: steps, settings: settings, window: window)
  tab.click("Start a trip")
  tab
}

pub fn call_on_screen(tab: BrowserTab) -> Heard? {
  words = (try tab.texts(css(".call .words")).first()).replace("!", "")
  (people, money) = words.cut_text(" from ")
  Heard {
    row: text_of(tab, ".call .caller").lower_ascii(),
    words,
    people: number_in(people),
    handed: number_in(try money) * 100,
    fare: cents_in(text_of(tab, ".fare strong")),
  }
}

// Returns within 10 ms of a call coming on.
pub fn next_call(tab: BrowserTab) -> Heard {
  for _ in 0..200 {
    if call_on_screen(tab) is some(call) { return call }
    wait(10ms)
  }

  panic("no call")
}

pub fn typed(cents: Int) -> Text { "{cents / 100}.{(cents % 100).zero_pad(2)}" }

pub fn send(tab: BrowserTab, row: Str, cents: Int) {
  tab.click(row)
  tab.type("Change", typed(cents))
  tab.click("Send")
}

// Watches until the page asks for change, and returns the calls in the order that they came.
pub fn listen(tab: BrowserTab) -> List<Heard> {
  var calls = List<Heard>()
  while tab.is_visible(css(".listening")) {
    if call_on_screen(tab) is some(call) and not calls.has(call) { calls.push(call) }
    wait(500ms)
  }

  calls
}

// Sends each row whatever `choose` says, if anything, and does the same for a latecomer.
pub fn give_change(tab: BrowserTab, choose: fn(Int, Heard) -> (Text, Int)?) -> List<Heard> {
  var calls = listen(tab), index = 0
  while index < calls.size {
    if choose(index, calls[index]) is some((row, cents)) { send(tab, row, cents) }
    calls.extend(listen(tab))
    index += 1
  }

  tab.click("That’s everyone")
  calls
}

pub fn fares_in(calls: [Heard]) -> Int { calls.sum(call => call.people * call.fare) }

pub fn tell_driver(tab: BrowserTab, cents: Int) {
  tab.type("The driver’s total", typed(cents))
  tab.click("Tell him")
  wait(1s)
}

// Gets the driver's total right, and every row's change but the first, which `spoil` decides.
pub fn play_stop(tab: BrowserTab, spoil: fn(Heard) -> (Text, Int)?) -> List<Heard> {
  calls = give_change(tab, (index, call) => if index == 0 { spoil(call) } else { rightly(call) })
  tell_driver(tab, fares_in(calls))
  calls
}

pub fn rightly(call: Heard) -> (Text, Int)? { (call.row, call.change()) }

pub fn written(cents: Int) -> Text { "R{typed(cents)}".replace(".00", "") }

pub const rows: List<Text> = ["front seat", "first row", "second row", "third row", "back row"]

pub fn index_of(row: Str) -> Int { rows.find(row) else panic("{row} isn't a row") }

// A selector for the strip of road beside a row.
pub fn lane_of(row: Str) -> Text { ".lane:nth-child({index_of(row) + 1})" }

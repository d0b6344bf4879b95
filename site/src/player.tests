// Plays the page as a person would. It knows only what the screen has shown, and does its own sums.
import test_tabs { BrowserTab, css, open_tab, wait }

pub data Heard { row: Text, people: Int, handed: Int, fare: Int }

pub fn Heard.change(self) -> Int { @handed - @people * @fare }

table number_in(words: Str) -> Int {
  "One"                  => 1
  "Two"                  => 2
  "Three"                => 3
  "Four"                 => 4
  "twenty"               => 20
  "thirty"               => 30
  "forty"                => 40
  "fifty"                => 50
  "sixty"                => 60
  "seventy"              => 70
  "a hundred"            => 100
  "a hundred and twenty" => 120
  "a hundred and fifty"  => 150
  "two hundred"          => 200
  else                   => panic("{words} isn't a number")
}

pub fn cents_in(text: Str) -> Int {
  (whole, cents) = text[1..].cut('.')
  (whole.to_int() else panic("{text}")) * 100 + ((cents else "0").to_int() else panic("{text}"))
}

pub fn text_of(tab: BrowserTab, selector: Str) -> Text { tab.texts(css(selector)).join(" | ") }

pub fn start() -> BrowserTab {
  tab = open_tab("/")
  tab.click("Start a trip")
  tab
}

pub fn call_on_screen(tab: BrowserTab) -> Heard? {
  (people, money) = (try tab.texts(css(".call .words")).first()).replace("!", "").cut_text(" from ")
  Heard {
    row: text_of(tab, ".call .caller").lower_ascii(),
    people: number_in(people),
    handed: number_in(try money) * 100,
    fare: cents_in(text_of(tab, ".fare strong")),
  }
}

pub fn typed(cents: Int) -> Text { "{cents / 100}.{(cents % 100).zero_pad(2)}" }

pub fn send(tab: BrowserTab, row: Str, cents: Int) {
  tab.click(row)
  tab.type("Change", typed(cents))
  tab.click("Send")
}

// Watches until the page asks for change, and returns the calls in the order that they came.
pub fn listen(tab: BrowserTab) -> List<Heard> {
  var calls = List<Heard>()
  while tab.is_visible(css(".listening")) {
    if call_on_screen(tab) is some(call) and not calls.has(call) { calls.push(call) }
    wait(500ms)
  }

  calls
}

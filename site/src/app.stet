import ./game
import ./saved
import ./views/cash_up { CashUp }
import ./views/questions { press_key }
import ./views/rank { Rank }
import ./views/ride { Ride }
import ./voice { BrowserVoice, Voice }

with Voice = BrowserVoice {}

// Whatever handler or task asks, only the marking of the stop that's on the screen moves the
// levels.
claim before saved.record(marking) { game.trip?.stop.stage == :marked(marking) }

claim never uses Storage.set except [
  saved.record,
  saved.choose_level,
  saved.choose_pace,
  saved.set_spoken,
  saved.set_runs_short,
]

// Each screen starts at its top.
task scroll_to_top {
  restart on game.trip is none, game.has_arrived, game.is_listening

  Window.scroll("html", 0, 0)
}

// In a short window, reaching a button scrolls the taxi out of sight, so each call brings it back.
task scroll_to_call {
  run while game.shout is not none

  Window.scroll("html", 0, 0)
  Window.scroll_into_view("call")
}

task scroll_to_who_waits {
  run while game.is_showing_who_waits

  Window.scroll("html", 0, 0)
  Window.scroll_into_view("must-wait")
}

view Page() {
  <div class="dark" on.keydown={press_key(event)}>
    match game.trip {
      none => <Rank/>
      some(trip) if game.has_arrived => <CashUp trip={trip}/>
      some(trip) => <Ride trip={trip}/>
    }
  </div>
}

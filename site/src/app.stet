import ./game
import ./views/cash_up { CashUp }
import ./views/questions { press_key }
import ./views/rank { Rank }
import ./views/ride { Ride }
import ./voice { BrowserVoice, Voice }

with Voice = BrowserVoice {}

view Page() {
  <div class="dark" on.keydown={press_key(event)}>
    match game.trip {
      none => <Rank/>
      some(trip) if game.has_arrived => <CashUp trip={trip}/>
      some(trip) => <Ride trip={trip}/>
    }
  </div>
}

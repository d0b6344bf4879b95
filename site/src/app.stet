import ./game
import ./views/cash_up { CashUp }
import ./views/questions { press_key }
import ./views/ride { Ride }

view Page() {
  <div class="dark" on.keydown={press_key(event)}>
    if game.trip is some(trip) {
      if game.has_arrived { <CashUp trip={trip}/> } else { <Ride trip={trip}/> }
    } else {
      <main class="flow">
        <h1>"Fares From the Back Row"</h1>
        <button class="primary large" on.click={game.start_trip()}>"Start a trip"</button>
      </main>
    }
  </div>
}

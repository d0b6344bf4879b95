import ./game
import ./views/questions { press_key }
import ./views/ride { Ride }

view Page() {
  <div class="dark" on.keydown={press_key(event)}>
    if game.trip is some(trip) {
      <Ride trip={trip}/>
    } else {
      <main class="flow">
        <h1>"Fares From the Back Row"</h1>
        <button class="primary large" on.click={game.start_trip()}>"Start a trip"</button>
      </main>
    }
  </div>
}

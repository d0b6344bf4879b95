import ./game
import ./views/ride { Ride }

view Page() {
  <div class="dark">
    if game.trip is some(trip) {
      <Ride trip={trip}/>
    } else {
      <main class="flow">
        <h1>"Fares From the Back Row"</h1>
        <button class="primary large" on.click={game.start_trip()}>"Start a trip"</button>
      </main>
    }
  </div>
}

// The first screen, where trips start.
import ../game
import ../rules/routes { route_at }
import ../saved
import ./history { History }
import ./poster { Poster }
import ./settings { Settings }

pub view Rank() {
  <Poster destination={route_at(saved.progress.sums_level()).destination()}>
    <h1>"Fares From the " <span>"Back Row"</span></h1>
    <p class="pitch">
      "You’re the new gaatjie, the fare collector on a Cape Town taxi. Everyone pays at once. "
      "When the change goes wrong, was it your sums or your memory?"
    </p>
    <button class="primary large" on.click={game.start_trip()}>"Start a trip"</button>
  </Poster>
  <main class="rank">
    <HowToPlay/>
    <Settings/>
    if not saved.entries.is_empty() { <History/> }
  </main>
}

view HowToPlay() {
  <ol aria-label="How to play">
    <li>
      <h2>"Catch the calls"</h2>
      <p>
        "“Three from a hundred” means three fares out of R100. It’s gone in seconds, and others talk over it."
      </p>
    </li>
    <li>
      <h2>"Send back the change"</h2>
      <p>"Pick each row that paid, and type what it’s owed. At R12 a seat, that call gets R64."</p>
    </li>
    <li>
      <h2>"Square up with the driver"</h2>
      <p>"Tell him what’s his. Then see which mistakes were bad sums, and which were memory."</p>
    </li>
  </ol>
}

// The end of a trip.
import ../game
import ../rules/advice { advice_for, commonest }
import ../rules/cash_up
import ../rules/money { rands }
import ../rules/routes { route_at }
import ../rules/trip { Trip }
import ../rules/wording { bag_count }
import ../saved
import ./books { BooksBar }
import ./clicks { is_first_click }
import ./meters { Meters }
import ./tally { Tally }

pub view CashUp(trip: Trip) {
  live markings = cash_up.markings_of(trip)
  live debts = cash_up.debts_paid_right(trip)
  live totals_right = @markings.count(marking => marking.total_verdict == :right)

  <main class="cash-up">
    <header>
      <p class="muted">"Last stop, everybody out"</p>
      <h1 tabindex="-1" autofocus>{trip.route.destination()}</h1>
    </header>
    <section class="sheet whole">
      <dl class="figures">
        <div><dt>"The driver’s takings"</dt><dd>{rands(cash_up.books_of(trip).fares)}</dd></div>
        <div>
          <dt>"Debts paid right"</dt>
          <dd>"{@debts.count(is_right => is_right)} of {@debts.size}"</dd>
        </div>
        <div><dt>"Totals right"</dt><dd>"{@totals_right} of {@markings.size}"</dd></div>
      </dl>
      <div>
        <BooksBar books={cash_up.books_of(trip)}/>
        <p class="bag">{bag_count(trip)}</p>
      </div>
    </section>
    <section class="sheet">
      <h2>"What went wrong"</h2>
      <Tally mistakes={cash_up.mistakes_of(trip)}/>
    </section>
    <section class="sheet">
      <h2>"Where you stand"</h2>
      <Meters before={trip.started_at}/>
      <p class="advice">{advice_for(commonest(cash_up.mistakes_of(trip)))}</p>
    </section>
    <footer>
      <button class="primary large" on.click={if is_first_click(event) { game.start_trip() }}>
        "Next trip: {route_at(saved.progress.sums_level()).destination()}"
      </button>
      <button class="large" on.click={if is_first_click(event) { game.leave_trip() }}>
        "Back to the rank"
      </button>
    </footer>
  </main>
}

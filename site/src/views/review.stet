// What was right at a stop, what was wrong, and why.
import ../game
import ../rules/change
import ../rules/driver
import ../rules/marking { Mark, Marking }
import ../rules/mistake { Mistake }
import ../rules/money { rands }
import ../rules/trip { Trip }
import ../rules/wording
import ./books { BooksBar }

pub view Review(trip: Trip, marking: Marking) {
  <div class="review">
    <h2 role="status">{wording.headline(marking)}</h2>
    if trip.waiting() is some(debt) {
      <p id="must-wait" role="status">
        "You’ve run short. "
        <strong>"The {debt.row.label} must wait for {rands(debt.cents)}"</strong>
        " until the next stop. Anything you sent it stays in the bag."
      </p>
    }
    <ul>
      for mark in marking.marks key mark.row.name { <RowResult trip={trip} mark={mark}/> }
      <Result
        who="driver"
        call=""
        working={wording.total_working(marking, trip.fare)}
        explanation={wording.explain_total(marking)}
        mistake={driver.mistake_in(marking.total_verdict)}
        otherwise={if marking.total_verdict == :right { "Right" } else { "Follows on" }}
      />
    </ul>
    <BooksBar books={marking.books}/>
  </div>
}

view RowResult(trip: Trip, mark: Mark) {
  (call, working) = match mark.owed {
    :change(paid) => (paid.words(), wording.working(paid))
    :old_debt(debt) => ("Owed from {trip.route.stops[trip.earlier.size - 1]}", rands(debt.cents))
    :nothing => ("", "")
  }

  <Result
    who={mark.row.label}
    call={call}
    working={working}
    explanation={wording.explain(mark)}
    mistake={change.mistake_in(mark.verdict)}
    otherwise={if mark.verdict == :right { "Right" } else { "Still waiting" }}
  />
}

// `otherwise` is the label for a result that isn't a mistake of its own.
view Result(
  who: Str,
  call: Str,
  working: Str,
  explanation: Str,
  mistake: Mistake?,
  otherwise: Str,
) {
  <li class="result {tone_of(mistake, is_right: explanation.is_empty())}">
    <h3><span class="who">{who}</span>" "<small>{call}</small></h3>
    <span class="verdict">{mistake?.label else otherwise}</span>
    if not working.is_empty() { <p class="working">{working}</p> }
    if not explanation.is_empty() { <p class="explanation">{explanation}</p> }
  </li>
}

pub fn tone_of(mistake: Mistake?, is_right: Bool) -> Literal {
  match mistake?.skill {
    some(:sums) => "tone-sums"
    some(:memory) => "tone-memory"
    none => if is_right { "tone-good" } else { "tone-none" }
  }
}

pub view DriveOn(trip: Trip) {
  <button
    class="primary large drive-on"
    disabled={not game.has_held_review}
    autofocus={game.has_held_review}
    on.click={game.drive_on()}
  >
    if trip.is_at_last_stop() { "Cash up" } else { "Next stop" }
  </button>
}

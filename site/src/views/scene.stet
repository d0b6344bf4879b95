// The road, the taxi, and a lane beside each row for whatever that row has to say.
import ../game
import ../rules/call { Call, Row }
import ../rules/money { rands }
import ../rules/trip { Trip }
import ./taxi { Taxi }

pub view Scene(trip: Trip) {
  <section class="scene" class.moving={game.is_moving} aria-label="The taxi">
    <p class="fare">"Fare " <strong>{rands(trip.fare)}</strong> " each"</p>
    <div class="taxi"><Taxi call={game.turn?.call} lit_row={game.turn?.call.row}/></div>
    <div class="lanes" aria-live={if game.is_listening { "assertive" } else { "off" }}>
      for row in Row.all key row.name {
        <div class="lane"><Shouts row={row}/></div>
      }
    </div>
  </section>
}

view Shouts(row: Row) {
  if game.turn is some(turn) and turn.call.row == row { <CallBubble call={turn.call}/> }
  if game.heckle is some(heckle) and heckle.row == row {
    <p class="bubble heckle">{heckle.words}</p>
  }
}

view CallBubble(call: Call) {
  <div class="bubble call">
    <p class="caller">{call.row.label}</p>
    <p class="words">"{call.words()}!"</p>
    <p class="notes" aria-hidden="true">
      for index, note in call.tender.notes() key index {
        <span class="note note-{note}">"R{note}"</span>
      }
    </p>
  </div>
}

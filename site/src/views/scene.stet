// The road, the taxi, and a lane beside each row for whatever that row has to say.
import icons { Icon }
import ../answer
import ../game
import ../rules/call { Row }
import ../rules/change { mistake_in }
import ../rules/marking { Mark }
import ../rules/money { Amount, rands }
import ../rules/shout { Shout }
import ../rules/trip { Trip }
import ../rules/wording
import ./keypad { focus_amount }
import ./review { tone_of }
import ./taxi { Taxi }

pub view Scene(trip: Trip) {
  <section class="scene" class.moving={game.is_moving} aria-label="The taxi">
    <p class="fare">"Fare " <strong>{rands(trip.fare)}</strong> " each"</p>
    <div class="taxi">
      <Taxi
        call={game.shout?.call()}
        lit_row={if game.is_listening { game.shout?.row() } else { answer.row }}
      />
    </div>
    <div class="lanes" aria-live={if game.is_listening { "assertive" } else { "off" }}>
      for row in Row.all key row.name {
        <div class="lane">
          match trip.stop.stage {
            :listening => <Voices row={row}/>
            :giving_change => <RowPicker row={row} sent={trip.stop.sent.get(row)}/>
            :paying_driver => if row == :front {
              <p class="bubble">
                <span class="caller">"Driver"</span><br/>"Gaatjie! How much is mine?"
              </p>
            }
            :marked(_) if trip.waiting() is some(debt) and debt.row == row => {
              <p class="bubble demand">"{debt.words()}!"</p>
            }
            :marked(marking) => if marking.mark_for(row) is some(mark) {
              <Reaction mark={mark}/>
            }
          }
        </div>
      }
    </div>
  </section>
}

view Voices(row: Row) {
  if game.shout is some(shout) and shout.row() == row { <ShoutBubble shout={shout}/> }
  if game.heckle is some(heckle) and heckle.row == row {
    <p class="bubble heckle">{heckle.words}</p>
  }
}

view ShoutBubble(shout: Shout) {
  <div id="call" class="bubble call">
    <p class="caller">{shout.row().label}</p>
    <p class="words">"{shout.words()}!"</p>
    if shout.call() is some(call) {
      <p class="notes" aria-hidden="true">
        for index, note in call.tender.notes() key index {
          <span class="note note-{note}">"R{note}"</span>
        }
      </p>
    }
  </div>
}

view Reaction(mark: Mark) {
  <p class="bubble reaction {tone_of(mistake_in(mark.verdict), is_right: mark.verdict == :right)}">
    {wording.reaction(mark)}
  </p>
}

view RowPicker(row: Row, sent: Amount?) {
  <button
    class="plain pick"
    aria-pressed={answer.row == row}
    on.click={
      answer.choose(row)
      focus_amount()
    }
  >
    {row.label}
  </button>
  if sent is some(amount) {
    <button
      class="plain sent"
      aria-label="Take back {rands(amount)} from the {row.label}"
      title="Take it back"
      on.click={
        game.take_back(row)
        focus_amount()
      }
    >
      {rands(amount)}
      <Icon name={icons.x}/>
    </button>
  }
}

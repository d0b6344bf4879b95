// One stop of a trip. The player listens, sends back the change, and tells the driver his total.
// A move that's made at the wrong stage, as by a second click, does nothing.
import ./call { Row }
import ./change { Sent }
import ./dealer { Script, Turn }
import ./earshot { Earshot }
import ./marking { Marking, mark }
import ./money { Amount }

pub type Stage = listening | giving_change | paying_driver | marked(Marking)

pub type Stop {
  pub readonly stage: Stage,
  pub readonly earshot: Earshot,
  pub readonly sent: Sent,
  latecomer: Turn?,
  was_repeated: Bool,
}
  // Nothing is asked while a call is still to be shown.
  claim @stage is :listening or @earshot.on_show() is none
  // Every debt that's asked about was shown earlier, and so was every fare in the driver's total.
  claim if @stage is :marked(marking) {
    (every marked in marking.marks {
      if marked.call is some(call) { @earshot.heard.has(call) }
    }) and marking.books.fares == @earshot.heard.sum(call => call.people * call.fare)
  }

pub fn Stop.new(script: Script) -> Stop {
  Stop {
    stage: :listening,
    earshot: Earshot(script.turns),
    sent: Map(),
    latecomer: script.latecomer,
    was_repeated: false,
  }
}

pub fn Stop.finish_turn(edit self) {
  if @stage is not :listening { return }
  @earshot.finish_turn()
  if @earshot.on_show() is none { @stage = :giving_change }
}

// Sending to a row again replaces what it had. The first change to go back brings on the latecomer.
pub fn Stop.send(edit self, row: Row, amount: Amount) {
  if @stage is not :giving_change { return }
  @sent[row] = amount
  if @latecomer.take() is some(turn) {
    @stage = :listening
    @earshot.line_up([turn])
  }
}

pub fn Stop.take_back(edit self, row: Row) {
  if @stage is :giving_change { _ = @sent.swap_remove(row) }
}

// Everyone who has paid so far says it again, and this time nobody shouts across them.
pub fn Stop.repeat_calls(edit self) {
  if @stage is not :giving_change { return }
  @stage = :listening
  @was_repeated = true
  @earshot.line_up(@earshot.heard.map(call => Turn { call }))
}

pub fn Stop.finish_change(edit self) {
  if @stage is :giving_change { @stage = :paying_driver }
}

pub fn Stop.return_to_change(edit self) {
  if @stage is :paying_driver { @stage = :giving_change }
}

// Returns the marking the one time that it's made. A total of none means "I've lost count".
pub fn Stop.tell_driver(edit self, total: Amount?) -> Marking? {
  claim (result is none) == (old @stage is not :paying_driver)
  claim if result is some(marking) {
    @stage == :marked(marking)
      and marking == mark(@earshot.heard, @sent, total, was_repeated: @was_repeated)
  }

  claim identical(self, Stop { ..old self, stage: @stage })

  if @stage is not :paying_driver { return none }
  marking = mark(@earshot.heard, @sent, total, was_repeated: @was_repeated)
  @stage = :marked(marking)
  marking
}

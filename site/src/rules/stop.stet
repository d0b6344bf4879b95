// One stop of a trip. The player listens, sends back the change, and tells the driver his total.
// A move that's made at the wrong stage, as by a second click, does nothing.
import ./call { Call, Row }
import ./dealer { Script, Turn }
import ./earshot { Earshot }
import ./ledger { Ledger, Sent }
import ./marking { Attempt, Marking, mark, marks_match_the_books }
import ./money { Amount }

pub type Stage = listening | giving_change | paying_driver | marked(Marking)

pub type Stop {
  pub readonly script: Script,
  pub readonly stage: Stage,
  pub readonly earshot: Earshot,
  pub readonly sent: Sent,
  latecomer: Turn?,
  was_repeated: Bool,
}
  // Nothing is asked while a call is still to be shown, and the player never waits on an empty
  // queue.
  claim (@stage is :listening) == (@earshot.on_show() is not none)
  // No call is made up, and none that was dealt is lost. Each has been heard, or is waiting its
  // turn.
  claim every call: Call {
    @script.has(call)
      == (@earshot.heard.has(call) or @earshot.has_in_queue(call) or @latecomer?.call == call)
  }
  claim @earshot.heard.all_distinct(call => call.row)
  // The old debt is only ever on show because the player asked.
  claim if @earshot.reminder is some(debt) { @was_repeated and @script.old_debt == debt }
  // Nobody first calls from a row that already holds change. A row holds one amount, so paying them
  // would wipe out a mistake, and not paying them would be marked as a sum that was never done.
  claim every call: Call {
    if @earshot.has_in_queue(call) and @sent.has(call.row) { @earshot.heard.has(call) }
  }
  // The latecomer only stays quiet while no change has gone back, or their own row holds some.
  claim if @latecomer is some(turn) {
    @latecomer == @script.latecomer and (@sent.size == 0 or @sent.has(turn.call.row))
  }
  // No call is waiting to come on twice, and a latecomer who's still quiet has never called.
  claim @earshot.queue().all_distinct(turn => turn.call)
  claim if @latecomer is some(turn) {
    not @earshot.heard.has(turn.call) and not @earshot.has_in_queue(turn.call)
  }
  // Every debt that's asked about was shown earlier, and so was every fare in the driver's total.
  claim if @stage is :marked(marking) {
    (every marked in marking.marks {
      if marked.owed is :change(call) { @earshot.heard.has(call) }
    }) and marking.books.fares == @earshot.heard.sum(call => call.people * call.fare)
  }
  claim if @stage is :marked(marking) { marking == mark(@attempt(marking.total)) }
  // A call is only heard by being the one on show, and a stop that's been marked is never changed.
  claim every method {
    every call in @earshot.heard {
      old @earshot.heard.has(call) or (old @earshot).on_show()?.call() == call
    }
  }
  claim every method {
    @script == old @script and (if old @stage is :marked(_) { identical(self, old self) })
  }
  // Only "Say again?" brings back a call that's finished, and the stop never forgets that it did.
  claim every method except [repeat_calls] {
    @was_repeated == old @was_repeated and every call in @earshot.heard {
      if @earshot.has_in_queue(call) {
        old @earshot.heard.has(call) and (old @earshot).has_in_queue(call)
      }
    }
  }
  claim every method except [repeat_calls] {
    @earshot.reminder is none or @earshot.reminder == old @earshot.reminder
  }

pub fn Stop.new(script: Script) -> Stop {
  claim result.script == script and result.earshot.queue() == script.turns
  claim result.earshot.heard.is_empty() and result.sent.size == 0 and not result.was_repeated

  Stop {
    script,
    stage: :listening,
    earshot: Earshot(script.turns),
    sent: Map(),
    latecomer: script.latecomer,
    was_repeated: false,
  }
}

// Only the calls that the player has heard are owed.
pub fn Stop.ledger(self) -> Ledger {
  claim result.calls == @earshot.heard and result.old_debt == @script.old_debt
  claim identical(result.sent, @sent)

  Ledger { calls: @earshot.heard, old_debt: @script.old_debt, sent: @sent }
}

fn Stop.attempt(self, total: Amount?) -> Attempt {
  claim identical(result.ledger, @ledger())
  claim result.total == total and result.was_repeated == @was_repeated

  Attempt { ledger: @ledger(), total, was_repeated: @was_repeated }
}

pub fn Stop.finish_shout(edit self) {
  claim if old @earshot.reminder is not none {
    @earshot.queue() == (old @earshot).queue()
  } else if old @stage is :listening {
    @earshot.queue() == (old @earshot).queue()[1..]
  }

  claim @earshot.reminder is none
  claim identical(@sent, old @sent) and @was_repeated == old @was_repeated

  if @stage is not :listening { return }
  @earshot.finish_shout()
  if @earshot.on_show() is none { @stage = :giving_change }
}

// Sending to a row again replaces what it had.
pub fn Stop.send(edit self, row: Row, amount: Amount) {
  claim if old @stage is :giving_change {
    @sent.get(row) == amount
  } else {
    identical(self, old self)
  }

  claim every other: Row { other == row or @sent.get(other) == (old @sent).get(other) }
  claim @earshot.heard == old @earshot.heard and @was_repeated == old @was_repeated

  // Nothing else changes, except that the first change brings on a latecomer from another row.
  claim if old @stage is :giving_change
      and (old @sent).size == 0
      and old @latecomer is some(turn)
      and turn.call.row != row {
    @has_just_brought_on(turn)
  } else {
    identical(self, Stop { ..old self, sent: @sent })
  }

  @set_change(row, amount)
}

pub fn Stop.take_back(edit self, row: Row) {
  claim if old @stage is :giving_change { not @sent.has(row) } else { identical(self, old self) }
  claim every other: Row { other == row or @sent.get(other) == (old @sent).get(other) }
  claim @earshot.heard == old @earshot.heard and @was_repeated == old @was_repeated

  // Nothing else changes, except that a latecomer who was waiting for this row comes on, if some
  // other row still holds change.
  claim if old @stage is :giving_change
      and @sent.size > 0
      and old @latecomer is some(turn)
      and turn.call.row == row {
    @has_just_brought_on(turn)
  } else {
    identical(self, Stop { ..old self, sent: @sent })
  }

  @set_change(row, none)
}

// The latecomer is on show, with no call behind them, and is no longer waiting.
pub spec fn Stop.has_just_brought_on(self, latecomer: Turn) -> Bool {
  @stage is :listening
    and @earshot.reminder is none
    and @earshot.queue() == [latecomer]
    and @latecomer is none
}

// The latecomer cuts in once some change has gone back, as long as none of it is at their own row.
fn Stop.set_change(edit self, row: Row, change: Amount?) {
  if @stage is not :giving_change { return }
  if change is some(amount) { @sent[row] = amount } else { _ = @sent.swap_remove(row) }

  turn = @latecomer else return
  if @sent.size == 0 or @sent.has(turn.call.row) { return }
  @latecomer = none
  @stage = :listening
  @earshot.line_up([turn])
}

// Any waiting row says what it's owed. Then everyone who has paid so far says it again, and this
// time nobody shouts across them.
pub fn Stop.repeat_calls(edit self) {
  claim if old @stage is :giving_change {
    @was_repeated
      and @earshot.reminder == @script.old_debt
      and @earshot.queue() == @earshot.heard.map(call => Turn { call })
  } else {
    identical(self, old self)
  }

  claim @earshot.heard == old @earshot.heard and identical(@sent, old @sent)

  if @stage is not :giving_change { return }
  @stage = :listening
  @was_repeated = true
  if @script.old_debt is some(debt) { @earshot.remind(debt) }
  @earshot.line_up(@earshot.heard.map(call => Turn { call }))
}

pub fn Stop.finish_change(edit self) {
  claim @stage == if old @stage is :giving_change { :paying_driver } else { old @stage }
  claim identical(self, Stop { ..old self, stage: @stage })

  if @stage is :giving_change { @stage = :paying_driver }
}

pub fn Stop.return_to_change(edit self) {
  claim @stage == if old @stage is :paying_driver { :giving_change } else { old @stage }
  claim identical(self, Stop { ..old self, stage: @stage })

  if @stage is :paying_driver { @stage = :giving_change }
}

// Returns the marking the one time that it's made. A total of none means "I've lost count".
pub fn Stop.tell_driver(edit self, total: Amount?) -> Marking? {
  claim (result is none) == (old @stage is not :paying_driver)
  claim if result is some(marking) {
    @stage == :marked(marking) and marking == mark(@attempt(total))
  }

  claim identical(self, Stop { ..old self, stage: @stage })

  if @stage is not :paying_driver { return none }
  marking = mark(@attempt(total))
  @stage = :marked(marking)
  marking
}

// Whatever the player did, the review asks about each call that was dealt exactly once, and its
// debts add up to the books beside it. A latecomer is left out only if they never called, since no
// change went back or their own row held some.
pub proof fn every_call_is_asked_about_once(stop: Stop, marking: Marking) {
  require stop.stage == :marked(marking)

  claim is_permutation(marking.calls_asked_about(), stop.earshot.heard)
  claim every turn in stop.script.turns { marking.calls_asked_about().count_of(turn.call) == 1 }
  claim if stop.script.latecomer is some(turn) and stop.sent.size > 0 {
    marking.calls_asked_about().count_of(turn.call) == 1
      or (stop.sent.has(turn.call.row) and not stop.earshot.heard.has(turn.call))
  }

  claim marking.calls_asked_about().sum(call => call.change()) == marking.books.owed

  prove every turn in stop.script.turns { stop.earshot.heard.has(turn.call) }

  marks_match_the_books(stop.attempt(marking.total))
}

// The review has just the old debt that was dealt, once, and judges its row on that amount alone.
pub proof fn old_debt_is_asked_about_once(stop: Stop, marking: Marking) {
  require stop.stage == :marked(marking)

  claim marking.marks.all_distinct(marked => marked.row)
  claim every marked in marking.marks {
    if marked.owed is :old_debt(debt) { stop.script.old_debt == debt and marked.row == debt.row }
  }

  claim if stop.script.old_debt is some(debt) {
    any marked in marking.marks {
      marked.owed == :old_debt(debt)
        and (marked.verdict == :right) == (stop.sent.get(debt.row) == debt.cents)
    }
  }
}

// What has left the bag on a trip, and why right change balances it. Nothing here runs.
import ./call { Row }
import ./debt { Debt }
import ./ledger { right_change_adds_up }
import ./stop { Stop }
import ./trip { Trip }

// All that the rows held at these stops, less what each row held as it was told to wait. `waiting`
// is the debt that waits at the last of them.
pub spec fn sent_at(stops: [Stop], waiting: Debt?) -> Int {
  stop = stops.last() else return 0
  unpaid: Int = if waiting is some(debt) { stop.sent.get(debt.row) else 0 } else { 0 }
  sent_at(stops[..stops.size - 1], stop.script.old_debt) + stop.sent.values().sum() - unpaid
}

// Each old debt is the change of a call that was heard at the stop before.
pub spec fn debts_follow_on(stops: [Stop]) -> Bool {
  every at, stop in stops {
    if stop.script.old_debt is some(debt) { at > 0 and was_heard_at(stops[at - 1], debt) }
  }
}

pub spec fn was_heard_at(stop: Stop, debt: Debt) -> Bool {
  any call in stop.earshot.heard { call.row == debt.row and call.change() == debt.cents }
}

pub spec fn is_change_right(stop: Stop) -> Bool {
  every row: Row { stop.ledger().got_its_due(row) }
}

// Nobody who gave every row just its due is told that the bag is out, even if debts waited.
pub proof fn right_change_balances_the_bag(trip: Trip) {
  spec stops = trip.earlier + [trip.stop]

  require debts_follow_on(stops)
  require every stop in stops { is_change_right(stop) }

  claim trip.sent_back() == trip.books().owed

  right_change_is_sent_once(stops, none)
}

proof fn right_change_is_sent_once(stops: [Stop], waiting: Debt?) {
  require debts_follow_on(stops)
  require every stop in stops { is_change_right(stop) }
  require if waiting is some(debt) { stops.last() is some(stop) and was_heard_at(stop, debt) }
  claim sent_at(stops, waiting) + (waiting?.cents else 0)
    == stops.sum(stop => stop.earshot.heard.sum(call => call.change()))

  if stops.last() is some(stop) {
    right_change_adds_up(stop.ledger())
    right_change_is_sent_once(stops[..stops.size - 1], stop.script.old_debt)
  }
}

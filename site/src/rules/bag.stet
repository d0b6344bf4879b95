// Counts the bag at the end of a trip: what has left it, and how far that is from what was owed.
import ./call { Row }
import ./cash_up { books_of }
import ./debt { Debt }
import ./ledger { right_change_adds_up }
import ./stop { Stop }
import ./trip { Trip, debts_follow_on, was_heard_at }

pub type Balance = even | short(cents: Int) | over(cents: Int)
pub data Bag { sent_back: Int, balance: Balance }

pub fn Bag.of(trip: Trip) -> Bag {
  spec gap = sent_back(trip) - books_of(trip).owed
  claim result.sent_back == sent_back(trip)
  claim match result.balance {
    :even => gap == 0
    :short(cents) => cents > 0 and cents == gap
    :over(cents) => cents > 0 and cents == -gap
  }

  (sent, owed) = (sent_back(trip), books_of(trip).owed)
  balance: Balance = if sent > owed {
    :short(sent - owed)
  } else if sent < owed {
    :over(owed - sent)
  } else {
    :even
  }

  Bag { sent_back: sent, balance }
}

// The change that has left the bag, whoever it went to. A row that had to wait got nothing at that
// stop, whatever it was sent, since it's still owed all of its change at the next.
pub fn sent_back(trip: Trip) -> Int {
  claim result >= 0 and result == sent_at(trip.stops(), none)

  stops = trip.stops()
  var cents = 0
  for at, stop in stops {
    invariant cents >= 0 and cents == sent_at(stops[..at], stops.get(at)?.script.old_debt)

    var paid = copy stop.sent
    if stops.get(at + 1)?.script.old_debt is some(debt) { _ = paid.swap_remove(debt.row) }
    cents += paid.values().sum(amount => Int(amount))
  }

  cents
}

// All that the rows held at these stops, less what each row held as it was told to wait. `waiting`
// is the debt that waits at the last of them.
spec fn sent_at(stops: [Stop], waiting: Debt?) -> Int {
  stop = stops.last() else return 0
  unpaid: Int = if waiting is some(debt) { stop.sent.get(debt.row) else 0 } else { 0 }
  sent_at(stops[..stops.size - 1], stop.script.old_debt) + stop.sent.values().sum() - unpaid
}

spec fn is_change_right(stop: Stop) -> Bool {
  every row: Row { stop.ledger().got_its_due(row) }
}

// Nobody who gave every row just its due is told that the bag is out, even if debts waited.
pub proof fn right_change_balances_the_bag(trip: Trip) {
  spec stops = trip.stops()

  require debts_follow_on(stops)
  require every stop in stops { is_change_right(stop) }

  claim sent_back(trip) == books_of(trip).owed

  right_change_is_sent_once(stops, none)
}

proof fn right_change_is_sent_once(stops: [Stop], waiting: Debt?) {
  require debts_follow_on(stops)
  require every stop in stops { is_change_right(stop) }
  require if waiting is some(debt) { stops.last() is some(stop) and was_heard_at(stop, debt) }
  claim sent_at(stops, waiting) + (waiting?.cents else 0)
    == stops.sum(stop => stop.earshot.heard.sum(call => call.change()))

  if stops.last() is some(stop) {
    right_change_adds_up(stop.ledger())
    right_change_is_sent_once(stops[..stops.size - 1], stop.script.old_debt)
  }
}

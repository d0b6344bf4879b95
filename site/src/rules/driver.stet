// Judges the player's answer to "how much should the driver hold?"
import ./books { Books }
import ./call { Call }
import ./change { judge }
import ./ledger { Ledger }
import ./mistake { Mistake }
import ./money { Amount }

pub type DriverVerdict =
  | right
  | follows_on
  | misremembered
  | miscounted(counted: Int)
  | lost_count
  | bad_sum

// A total that only carries on from wrong change isn't counted as a second mistake.
pub table mistake_in(verdict: DriverVerdict) -> Mistake? {
  :right or :follows_on => none
  :misremembered        => :misremembered
  :miscounted(_)        => :miscount
  :lost_count           => :forgotten
  :bad_sum              => :bad_sum
}

const seats_in_taxi = 15
const largest_group = 4

// Someone who miscounts the groups in a crowded taxi can arrive at more people than it has seats.
fn most_countable(calls: [Call]) -> Int { max(seats_in_taxi, largest_group * calls.size) }

// Whether this is all the money, or the money from the rows that weren't forgotten. An old debt is
// money from its row.
spec fn is_money_in_hand(ledger: Ledger, cents: Int) -> Bool {
  carried = Int(ledger.old_debt?.cents else 0)
  is_forgotten = ledger.old_debt is some(debt) and judge(ledger, debt.row) == :forgotten
  cents == ledger.calls.sum(call => call.tender.cents) + carried
    or cents
      == remembered(ledger).sum(call => call.tender.cents)
        + (if is_forgotten { 0 } else { carried })
}

// An answer of none means that the player has lost count. The driver got the old debt's fares at
// the stop before, so they're no part of this total.
pub fn judge_total(ledger: Ledger, answer: Amount?) -> DriverVerdict {
  claim (result == :right)
    == (answer is some(cents) and cents == ledger.calls.sum(c => c.people * c.fare))
  claim (result == :lost_count) == (answer is none)

  // A wrong total is let off only if it's what was left after the change that was sent.
  claim if result == :follows_on {
    answer is some(cents) and is_money_in_hand(ledger, cents + ledger.sent.values().sum())
  }

  claim (result == :misremembered)
    == (answer is some(cents)
      and ledger.old_debt is some(debt)
      and (cents - debt.cents == ledger.calls.sum(call => call.people * call.fare)
        or cents + debt.cents == ledger.calls.sum(call => call.people * call.fare))
      and not is_money_in_hand(ledger, cents + ledger.sent.values().sum()))

  claim if result is :miscounted(counted) {
    answer is some(cents)
      and ledger.calls.first() is some(call)
      and cents == counted * call.fare
      and 1 <= counted <= max(15, 4 * ledger.calls.size)
  }

  // Nobody is told that they can't add up for a total that a miscount or a forgotten row explains.
  claim if result == :bad_sum and answer is some(cents) {
    (if ledger.calls.first() is some(call) {
      every people in 1..=max(15, 4 * ledger.calls.size) { cents != people * call.fare }
    }) and not is_money_in_hand(ledger, cents + ledger.sent.values().sum())
  }

  total = answer else return :lost_count
  fares = Books.of(ledger.calls).fares
  if total == fares { return :right }
  if follows_from_change(ledger, total) { return :follows_on }
  if ledger.old_debt is some(debt) and (total - fares).abs() == debt.cents { return :misremembered }
  if ledger.calls.first() is some(call) and total % call.fare == 0 {
    counted = total / call.fare
    if counted <= most_countable(ledger.calls) { return :miscounted(counted) }
  }

  :bad_sum
}

// Whether the total is what's left after the change that the player sent, out of all the money or
// out of the money from the rows that they remembered. An old debt counts as money from its row.
fn follows_from_change(ledger: Ledger, total: Amount) -> Bool {
  var all_money = Books.of(ledger.calls).handed
  var remembered_money = Books.of(remembered(ledger)).handed
  if ledger.old_debt is some(debt) {
    all_money += debt.cents
    if judge(ledger, debt.row) != :forgotten { remembered_money += debt.cents }
  }

  before_change = total + ledger.sent.values().sum()
  before_change == all_money or before_change == remembered_money
}

pub fn remembered(ledger: Ledger) -> List<Call> {
  ledger.calls.filter(call => judge(ledger, call.row) != :forgotten)
}

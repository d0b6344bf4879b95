// Judges the player's answer to "how much should the driver hold?"
import ./books { Books }
import ./call { Call }
import ./change { Sent, judge }
import ./debt { Debt }
import ./mistake { Mistake }
import ./money { Amount }

pub type DriverVerdict =
  | right
  | follows_on
  | misremembered
  | miscounted(counted: Int)
  | lost_count
  | bad_sum

// A total that only carries on from wrong change isn't counted as a second mistake.
pub table mistake_in(verdict: DriverVerdict) -> Mistake? {
  :right or :follows_on => none
  :misremembered        => :misremembered
  :miscounted(_)        => :miscount
  :lost_count           => :forgotten
  :bad_sum              => :bad_sum
}

const seats_in_taxi = 15
const largest_group = 4

// Someone who miscounts the groups in a crowded taxi can arrive at more people than it has seats.
fn most_countable(calls: [Call]) -> Int { max(seats_in_taxi, largest_group * calls.size) }

// Whether this is all the money, or the money from the rows that weren't forgotten. An old debt is
// money from its row.
spec fn is_money_in_hand(calls: [Call], old_debt: Debt?, sent: Sent, cents: Int) -> Bool {
  carried = Int(old_debt?.cents else 0)
  is_forgotten =
    old_debt is some(debt) and judge(calls, sent, debt.row, old_debt: debt) == :forgotten
  cents == calls.sum(call => call.tender.cents) + carried
    or cents
      == remembered(calls, old_debt, sent).sum(call => call.tender.cents)
        + (if is_forgotten { 0 } else { carried })
}

// An answer of none means that the player has lost count. The driver got the old debt's fares at
// the stop before, so they're no part of this total.
pub fn judge_total(
  calls: [Call],
  sent: Sent,
  answer: Amount?,
  old_debt: Debt? = none,
) -> DriverVerdict {
  claim (result == :right) == (answer is some(cents) and cents == calls.sum(c => c.people * c.fare))
  claim (result == :lost_count) == (answer is none)

  // A wrong total is let off only if it's what was left after the change that was sent.
  claim if result == :follows_on {
    answer is some(cents) and is_money_in_hand(calls, old_debt, sent, cents + sent.values().sum())
  }

  claim (result == :misremembered)
    == (answer is some(cents)
      and old_debt is some(debt)
      and (cents - debt.cents == calls.sum(call => call.people * call.fare)
        or cents + debt.cents == calls.sum(call => call.people * call.fare))
      and not is_money_in_hand(calls, old_debt, sent, cents + sent.values().sum()))

  claim if result is :miscounted(counted) {
    answer is some(cents)
      and calls.first() is some(call)
      and cents == counted * call.fare
      and 1 <= counted <= max(15, 4 * calls.size)
  }

  // Nobody is told that they can't add up for a total that a miscount or a forgotten row explains.
  claim if result == :bad_sum and answer is some(cents) {
    (if calls.first() is some(call) {
      every people in 1..=max(15, 4 * calls.size) { cents != people * call.fare }
    }) and not is_money_in_hand(calls, old_debt, sent, cents + sent.values().sum())
  }

  total = answer else return :lost_count
  fares = Books.of(calls).fares
  if total == fares { return :right }
  if follows_from_change(calls, old_debt, sent, total) { return :follows_on }
  if old_debt is some(debt) and (total - fares).abs() == debt.cents { return :misremembered }
  if calls.first() is some(call) and total % call.fare == 0 {
    counted = total / call.fare
    if counted <= most_countable(calls) { return :miscounted(counted) }
  }

  :bad_sum
}

// Whether the total is what's left after the change that the player sent, out of all the money or
// out of the money from the rows that they remembered. An old debt counts as money from its row.
fn follows_from_change(calls: [Call], old_debt: Debt?, sent: Sent, total: Amount) -> Bool {
  var all_money = Books.of(calls).handed
  var remembered_money = Books.of(remembered(calls, old_debt, sent)).handed
  if old_debt is some(debt) {
    all_money += debt.cents
    if judge(calls, sent, debt.row, old_debt: debt) != :forgotten { remembered_money += debt.cents }
  }

  before_change = total + sent.values().sum()
  before_change == all_money or before_change == remembered_money
}

pub fn remembered(calls: [Call], old_debt: Debt?, sent: Sent) -> List<Call> {
  calls.filter(call => judge(calls, sent, call.row, old_debt: old_debt) != :forgotten)
}

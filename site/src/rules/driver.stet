// Judges the player's answer to "how much should the driver hold?"
import ./books { Books }
import ./call { Call }
import ./change { Sent, judge }
import ./mistake { Mistake }
import ./money { Amount }

pub type DriverVerdict = right | follows_on | miscounted(counted: Int) | lost_count | bad_sum

// A total that only carries on from wrong change isn't counted as a second mistake.
pub table mistake_in(verdict: DriverVerdict) -> Mistake? {
  :right or :follows_on => none
  :miscounted(_)        => :miscount
  :lost_count           => :forgotten
  :bad_sum              => :bad_sum
}

const seats_in_taxi = 15

// An answer of none means that the player has lost count.
pub fn judge_total(calls: [Call], sent: Sent, answer: Amount?) -> DriverVerdict {
  claim (result == :right) == (answer is some(cents) and cents == calls.sum(c => c.people * c.fare))
  claim (result == :lost_count) == (answer is none)

  total = answer else return :lost_count
  if total == Books.of(calls).fares { return :right }
  if follows_from_change(calls, sent, total) { return :follows_on }
  if calls.first() is some(call) and total % call.fare == 0 and total / call.fare <= seats_in_taxi {
    return :miscounted(total / call.fare)
  }

  :bad_sum
}

// Whether the total is what's left after the change that the player sent, out of all the money or
// out of the money from the rows that they remembered.
fn follows_from_change(calls: [Call], sent: Sent, total: Amount) -> Bool {
  remembered = calls.filter(call => judge(calls, sent, call.row) != :forgotten)
  before_change = total + sent.values().sum()
  before_change == Books.of(calls).handed or before_change == Books.of(remembered).handed
}

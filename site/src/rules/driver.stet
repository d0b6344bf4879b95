// Judges the player's answer to "how much should the driver hold?"
import ./books { Books }
import ./call { Call }
import ./change { Sent, judge }
import ./mistake { Mistake }
import ./money { Amount }

pub type DriverVerdict = right | follows_on | miscounted(counted: Int) | lost_count | bad_sum

// A total that only carries on from wrong change isn't counted as a second mistake.
pub table mistake_in(verdict: DriverVerdict) -> Mistake? {
  :right or :follows_on => none
  :miscounted(_)        => :miscount
  :lost_count           => :forgotten
  :bad_sum              => :bad_sum
}

const seats_in_taxi = 15
const largest_group = 4

// Someone who miscounts the groups in a crowded taxi can arrive at more people than it has seats.
fn most_countable(calls: [Call]) -> Int { max(seats_in_taxi, largest_group * calls.size) }

// An answer of none means that the player has lost count.
pub fn judge_total(calls: [Call], sent: Sent, answer: Amount?) -> DriverVerdict {
  claim (result == :right) == (answer is some(cents) and cents == calls.sum(c => c.people * c.fare))
  claim (result == :lost_count) == (answer is none)

  // A wrong total is let off only if it's what was left after the change that was sent.
  claim if result == :follows_on {
    answer is some(cents)
      and (cents + sent.values().sum() == calls.sum(call => call.tender.cents)
        or cents + sent.values().sum() == remembered(calls, sent).sum(call => call.tender.cents))
  }

  claim if result is :miscounted(counted) {
    answer is some(cents)
      and calls.first() is some(call)
      and cents == counted * call.fare
      and 1 <= counted <= max(15, 4 * calls.size)
  }

  // Nobody is told that they can't add up for a total that a miscount or a forgotten row explains.
  claim if result == :bad_sum and answer is some(cents) {
    (if calls.first() is some(call) {
      every people in 1..=max(15, 4 * calls.size) { cents != people * call.fare }
    })
      and cents + sent.values().sum() != calls.sum(call => call.tender.cents)
      and cents + sent.values().sum() != remembered(calls, sent).sum(call => call.tender.cents)
  }

  total = answer else return :lost_count
  if total == Books.of(calls).fares { return :right }
  if follows_from_change(calls, sent, total) { return :follows_on }
  if calls.first() is some(call) and total % call.fare == 0 {
    counted = total / call.fare
    if counted <= most_countable(calls) { return :miscounted(counted) }
  }

  :bad_sum
}

// Whether the total is what's left after the change that the player sent, out of all the money or
// out of the money from the rows that they remembered.
fn follows_from_change(calls: [Call], sent: Sent, total: Amount) -> Bool {
  before_change = total + sent.values().sum()
  before_change == Books.of(calls).handed
    or before_change == Books.of(remembered(calls, sent)).handed
}

pub fn remembered(calls: [Call], sent: Sent) -> List<Call> {
  calls.filter(call => judge(calls, sent, call.row) != :forgotten)
}

// Judges the change that was sent to each row, and works out why it's wrong when it is.
import ./call { Call, People, Row, Tender }
import ./mistake { Mistake }
import ./money { Amount }

// What the player sent back to each row.
pub type Sent = Map<Row, Amount>

pub type Verdict =
  | right
  | bad_sum
  | miscounted(counted: Int)
  | wrong_note(assumed: Tender)
  | wrong_row(owner: Row)
  | sent_elsewhere(receiver: Row)
  | forgotten
  | not_owed

// Change that went astray is one mistake. It's counted at the row that got it, and not again at the
// row that's still waiting.
pub table mistake_in(verdict: Verdict) -> Mistake? {
  :right or :sent_elsewhere(_) => none
  :bad_sum                     => :bad_sum
  :miscounted(_)               => :miscount
  :wrong_note(_)               => :wrong_note
  :wrong_row(_) or :not_owed   => :wrong_row
  :forgotten                   => :forgotten
}

pub fn call_from(calls: [Call], row: Row) -> Call? {
  claim (result is none) == every call in calls { call.row != row }
  claim if result is some(call) { calls.has(call) and call.row == row }

  calls.first_where(call => call.row == row)
}

// What each verdict means, worked out afresh from the money. Several can be true of one answer.
spec fn is_true_of(verdict: Verdict, calls: [Call], sent: Sent, row: Row) -> Bool {
  own = call_from(calls, row)
  match (verdict, own, sent.get(row)) {
    (:right, some(call), some(amount)) => amount == call.tender.cents - call.people * call.fare
    (:bad_sum, some(call), some(amount)) =>
      amount != call.change() and not is_from_another_note(calls, call, amount)
    (:miscounted(counted), some(call), some(amount)) => 1 <= counted <= 4
      and counted != call.people
      and amount == call.tender.cents - counted * call.fare
    (:wrong_note(assumed), some(call), some(amount)) => amount
        == assumed.cents - call.people * call.fare
      and is_from_another_note(calls, call, amount)
    (:wrong_row(owner), _, some(amount)) => own?.change() != amount
      and any other in calls { other.row == owner and other.change() == amount }
    (:sent_elsewhere(receiver), some(call), none) =>
      sent.get(receiver) == call.change() and call_from(calls, receiver)?.change() != call.change()
    (:forgotten, some(_), none) => true
    (:not_owed, none, some(amount)) => every other in calls { other.change() != amount }
    else => false
  }
}

// Whether the amount is this group's change from one banknote, or from the money of another row,
// that is more than R10 away from what they did hand forward.
pub spec fn is_from_another_note(calls: [Call], call: Call, amount: Int) -> Bool {
  money = amount + call.people * call.fare
  (money is 2000 | 5000 | 10_000 | 20_000 or any other in calls { other.tender.cents == money })
    and (money > call.tender.cents + 1000 or money < call.tender.cents - 1000)
}

// Returns none for a row that was owed nothing and got nothing.
pub fn judge(calls: [Call], sent: Sent, row: Row) -> Verdict? {
  spec own = call_from(calls, row)
  claim (result is none) == (own is none and not sent.has(row))
  claim (result == :right) == (own is some(call) and sent.get(row) == call.change())
  claim if own is not none and not sent.has(row) { result is some(:forgotten | :sent_elsewhere(_)) }

  // Nobody is told that they can't subtract when the amount is the right change for someone, or
  // would have been for this row with a different number of people.
  claim if result == :bad_sum {
    sent.get(row) is some(amount)
      and own is some(call)
      and (every other in calls { amount != other.change() })
      and (every people in 1..=4 { amount != call.tender.cents - people * call.fare })
  }

  // A miscount is always named as one, with the number that was counted, unless the amount is also
  // another row's change.
  claim if own is some(call) and sent.get(row) is some(amount) {
    every people in 1..=4 {
      if amount == call.tender.cents - people * call.fare {
        result == :miscounted(people) or calls.any(other => other.change() == amount)
      }
    }
  }

  // What each verdict tells the player is true of what was sent and owed.
  claim if result is some(verdict) { is_true_of(verdict, calls, sent, row) }

  call = call_from(calls, row)
  amount = sent.get(row) else return call.map(unpaid => judge_unpaid(calls, sent, unpaid))
  if call?.change() == amount { return :right }
  owner = waiting_for(calls, sent, amount) else calls.first_where(other => other.change() == amount)
  if owner is some(other) { return :wrong_row(other.row) }

  owed = call else return :not_owed
  misremembered(calls, owed, amount) else :bad_sum
}

// Finds a group that's owed this amount and didn't get it.
fn waiting_for(calls: [Call], sent: Sent, amount: Amount) -> Call? {
  calls.first_where(call => call.change() == amount and sent.get(call.row) != amount)
}

// A row that's still waiting is let off only because the row that got its change is marked wrong.
pub proof fn astray_change_is_counted(calls: [Call], sent: Sent, row: Row) {
  claim if judge(calls, sent, row) is some(:sent_elsewhere(receiver)) {
    judge(calls, sent, receiver) is some(:wrong_row(_))
  }
}

fn judge_unpaid(calls: [Call], sent: Sent, call: Call) -> Verdict {
  for row, amount in sent {
    is_theirs = call_from(calls, row)?.change() == amount
    if not is_theirs and waiting_for(calls, sent, amount) == call { return :sent_elsewhere(row) }
  }

  :forgotten
}

// Looks for a slightly different call for which `amount` would have been right.
fn misremembered(calls: [Call], call: Call, amount: Amount) -> Verdict? {
  for people in 1..=4 {
    if amount == call.handed() - people * call.fare { return :miscounted(people) }
  }

  assumed = try Tender.all.first_where(tender => amount == tender.cents - call.fares())
  if could_confuse(calls, call, assumed) { :wrong_note(assumed) } else { none }
}

// People mix up one banknote with another, or with the money from another row. But an answer that's
// out by just R10 is far more likely to be a dropped borrow, which is a bad sum.
fn could_confuse(calls: [Call], call: Call, assumed: Tender) -> Bool {
  is_one_note = assumed is :twenty | :fifty | :hundred | :two_hundred
  is_familiar = is_one_note or calls.any(other => other.tender == assumed)
  is_familiar and (assumed.cents - call.handed()).abs() > 1000
}

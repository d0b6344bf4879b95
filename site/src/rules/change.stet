// Judges the change that was sent to each row, and works out why it's wrong when it is.
import ./call { Call, People, Row, Tender }
import ./debt { Debt }
import ./ledger { Ledger }
import ./mistake { Mistake }
import ./money { Amount }

pub type Verdict =
  | right
  | bad_sum
  | miscounted(counted: Int)
  | wrong_note(assumed: Tender)
  | wrong_row(owner: Row)
  | sent_elsewhere(receiver: Row)
  | forgotten
  | not_owed
  | misremembered

// Change that went astray is one mistake. It's counted at the row that got it, and not again at the
// row that's still waiting.
pub table mistake_in(verdict: Verdict) -> Mistake? {
  :right or :sent_elsewhere(_) => none
  :bad_sum                     => :bad_sum
  :miscounted(_)               => :miscount
  :wrong_note(_)               => :wrong_note
  :wrong_row(_) or :not_owed   => :wrong_row
  :forgotten                   => :forgotten
  :misremembered               => :misremembered
}

// What each verdict means, worked out afresh from the money. Several can be true of one answer.
spec fn is_true_of(verdict: Verdict, ledger: Ledger, row: Row) -> Bool {
  own = ledger.call_from(row)
  due = ledger.due_to(row)
  match (verdict, own, ledger.sent.get(row)) {
    (:right, _, some(amount)) => due == amount
    (:bad_sum, some(call), some(amount)) =>
      amount != call.change() and not is_from_another_note(ledger.calls, call, amount)
    (:miscounted(counted), some(call), some(amount)) => 1 <= counted <= 4
      and counted != call.people
      and amount == call.tender.cents - counted * call.fare
    (:wrong_note(assumed), some(call), some(amount)) => amount
        == assumed.cents - call.people * call.fare
      and is_from_another_note(ledger.calls, call, amount)
    (:wrong_row(owner), _, some(amount)) => due != amount
      and (ledger.old_debt == Debt { row: owner, cents: amount }
        or any other in ledger.calls { other.row == owner and other.change() == amount })
    (:sent_elsewhere(receiver), _, none) =>
      due is some(cents) and ledger.sent.get(receiver) == cents and ledger.due_to(receiver) != cents
    (:forgotten, _, none) => due is not none
    (:not_owed, none, some(amount)) => due is none and not ledger.is_someones_change(amount)
    (:misremembered, none, some(amount)) =>
      ledger.old_debt?.row == row and not ledger.is_someones_change(amount)
    else => false
  }
}

// Whether the amount is this group's change from money that is more than R10 away from what they
// did hand forward: one banknote, the money of another row, or the other of R120 and R150.
pub spec fn is_from_another_note(calls: [Call], call: Call, amount: Int) -> Bool {
  money = amount + call.people * call.fare
  (money is 2000 | 5000 | 10_000 | 20_000
      or (any other in calls { other.tender.cents == money })
      or (money is 12_000 | 15_000 and call.tender.cents is 12_000 | 15_000))
    and (money > call.tender.cents + 1000 or money < call.tender.cents - 1000)
}

// Returns none for a row that was owed nothing and got nothing.
pub fn judge(ledger: Ledger, row: Row) -> Verdict? {
  spec own = ledger.call_from(row)
  spec due = ledger.due_to(row)
  claim (result is none) == (due is none and not ledger.sent.has(row))
  claim (result == :right) == (due is some(cents) and ledger.sent.get(row) == cents)
  claim if due is not none and not ledger.sent.has(row) {
    result is some(:forgotten | :sent_elsewhere(_))
  }

  // Nobody is told that they can't subtract when the amount is the right change for someone, or
  // would have been for this row with a different number of people.
  claim if result == :bad_sum {
    ledger.sent.get(row) is some(amount)
      and own is some(call)
      and not ledger.is_someones_change(amount)
      and (every people in 1..=4 { amount != call.tender.cents - people * call.fare })
  }

  // A miscount is always named as one, with the number that was counted, unless the amount is also
  // another row's change.
  claim if own is some(call) and ledger.sent.get(row) is some(amount) {
    every people in 1..=4 {
      if amount == call.tender.cents - people * call.fare {
        result == :miscounted(people) or ledger.is_someones_change(amount)
      }
    }
  }

  // What each verdict tells the player is true of what was sent and owed.
  claim if result is some(verdict) { is_true_of(verdict, ledger, row) }

  owed = ledger.owed_to(row)
  amount = ledger.sent.get(row) else return owed.debt().map(unpaid => judge_unpaid(ledger, unpaid))
  if owed.debt()?.cents == amount { return :right }
  owner = waiting_for(ledger, amount) else ledger.debt_where(other => other.cents == amount)
  if owner is some(other) { return :wrong_row(other.row) }

  match owed {
    :nothing => :not_owed
    :old_debt(_) => :misremembered
    :change(call) => misheard(ledger.calls, call, amount) else :bad_sum
  }
}

// Finds a group that's owed this amount and didn't get it.
fn waiting_for(ledger: Ledger, amount: Amount) -> Debt? {
  ledger.debt_where(debt => debt.cents == amount and ledger.sent.get(debt.row) != amount)
}

// A row that's still waiting is let off only because the row that got its change is marked wrong.
pub proof fn astray_change_is_counted(ledger: Ledger, row: Row) {
  claim if judge(ledger, row) is some(:sent_elsewhere(receiver)) {
    judge(ledger, receiver) is some(:wrong_row(_))
  }
}

fn judge_unpaid(ledger: Ledger, debt: Debt) -> Verdict {
  for row, amount in ledger.sent {
    is_theirs = ledger.owed_to(row).debt()?.cents == amount
    if not is_theirs and waiting_for(ledger, amount) == debt { return :sent_elsewhere(row) }
  }

  :forgotten
}

// Looks for a slightly different call for which `amount` would have been right.
fn misheard(calls: [Call], call: Call, amount: Amount) -> Verdict? {
  for people in 1..=4 {
    if amount == call.handed() - people * call.fare { return :miscounted(people) }
  }

  assumed = try Tender.all.first_where(tender => amount == tender.cents - call.fares())
  if could_confuse(calls, call, assumed) { :wrong_note(assumed) } else { none }
}

// People mix up one banknote with another, with the money from another row, or with money that
// sounds like it. But an answer that's out by just R10 is far more likely to be a dropped borrow,
// which is a bad sum.
fn could_confuse(calls: [Call], call: Call, assumed: Tender) -> Bool {
  is_one_note = assumed is :twenty | :fifty | :hundred | :two_hundred
  sounds_alike = (call.tender, assumed) is (:hundred_and_twenty, :hundred_and_fifty)
    | (:hundred_and_fifty, :hundred_and_twenty)
  is_familiar = is_one_note or sounds_alike or calls.any(other => other.tender == assumed)
  is_familiar and (assumed.cents - call.handed()).abs() > 1000
}

// The slips that a player can make, said in terms of what was owed and what was answered. These are
// the words that fairness.stet makes its promises in, and nothing here runs. They mustn't use a
// verdict or the table of mistakes, or one slip could change both the code and what it's checked
// against.
import ./call { Call, Row }
import ./change { is_from_another_note }
import ./ledger { Ledger }
import ./marking { Attempt }

// The amount is the change from this call's money for a group of any size that a row can seat.
spec fn is_for_some_group(call: Call, amount: Int) -> Bool {
  any people in 1..=4 { amount == call.tender.cents - people * call.fare }
}

// The amount is this group's change, with a hundred and twenty taken for a hundred and fifty or
// the other way round.
pub spec fn is_for_misheard_money(call: Call, amount: Int) -> Bool {
  (call.tender.cents == 15_000 and amount == 12_000 - call.people * call.fare)
    or (call.tender.cents == 12_000 and amount == 15_000 - call.people * call.fare)
}

pub spec fn got_anothers_change(ledger: Ledger, row: Row) -> Bool {
  ledger.sent.get(row) is some(amount)
    and ledger.due_to(row) != amount
    and ledger.is_someones_change(amount)
}

// The amount isn't this group's change, however the call was misremembered.
pub spec fn got_bad_sum(ledger: Ledger, row: Row) -> Bool {
  ledger.sent.get(row) is some(amount)
    and ledger.call_from(row) is some(call)
    and not got_anothers_change(ledger, row)
    and not is_for_some_group(call, amount)
    and not is_from_another_note(ledger.calls, call, amount)
}

pub spec fn got_a_good_sum(ledger: Ledger, row: Row) -> Bool {
  ledger.call_from(row) is some(call) and ledger.sent.get(row) == call.change()
}

// The driver's total is what the change that was sent leaves of all the money, or of the money from
// the rows that got some. An old debt is money from its row.
pub spec fn is_what_is_left(ledger: Ledger, total: Int) -> Bool {
  carried = Int(ledger.old_debt?.cents else 0)
  got_some = ledger.old_debt is some(debt) and ledger.sent.has(debt.row)
  total + ledger.sent.values().sum() == ledger.calls.sum(call => call.tender.cents) + carried
    or total + ledger.sent.values().sum()
      == ledger.calls.filter(call => ledger.sent.has(call.row)).sum(call => call.tender.cents)
        + (if got_some { carried } else { 0 })
}

// The driver's total is wrong, and not just because the change was.
pub spec fn is_new_mistake_in_total(ledger: Ledger, total: Int) -> Bool {
  total != ledger.calls.sum(call => call.people * call.fare) and not is_what_is_left(ledger, total)
}

spec fn is_whole_fares(calls: [Call], total: Int) -> Bool {
  calls.first() is some(call)
    and total % call.fare == 0
    and total / call.fare <= max(15, 4 * calls.size)
}

pub spec fn is_out_by_old_debt(ledger: Ledger, total: Int) -> Bool {
  fares = ledger.calls.sum(call => call.people * call.fare)
  ledger.old_debt is some(debt) and (total == fares + debt.cents or total == fares - debt.cents)
}

// Miscounting the people would give the driver this total, or counting the old debt in it would.
pub spec fn could_memory_explain_total(ledger: Ledger, total: Int) -> Bool {
  is_whole_fares(ledger.calls, total) or is_out_by_old_debt(ledger, total)
}

pub spec fn has_mix_up(ledger: Ledger) -> Bool {
  any row: Row { got_anothers_change(ledger, row) }
}

// Some row's change was a bad sum, or the driver's total was.
pub spec fn has_bad_sum(attempt: Attempt) -> Bool {
  ledger = attempt.ledger
  (any row: Row { got_bad_sum(ledger, row) })
    or (attempt.total is some(cents)
      and is_new_mistake_in_total(ledger, cents)
      and not could_memory_explain_total(ledger, cents))
}

// Memory slipped anywhere at the stop, in a row's change or in the driver's total.
pub spec fn has_memory_slip(attempt: Attempt) -> Bool {
  ledger = attempt.ledger
  (any row: Row { not ledger.got_its_due(row) and not got_bad_sum(ledger, row) })
    or attempt.total is none
    or (attempt.total is some(cents)
      and is_new_mistake_in_total(ledger, cents)
      and could_memory_explain_total(ledger, cents))
}

// When each level moves, said in terms of what was owed and what was answered. Nothing here runs.
// The definitions mustn't use a verdict or the table of mistakes, or one slip could change both the
// code and what it's checked against.
import ./call { Call, Fare, Row }
import ./change { is_from_another_note }
import ./debt { Debt }
import ./driver
import ./ledger { Ledger }
import ./lists { same_items_once_each }
import ./marking { Attempt, mark }
import ./money { Amount }
import ./progress { Progress }

spec fn is_for_some_group(call: Call, amount: Int) -> Bool {
  any people in 1..=4 { amount == call.tender.cents - people * call.fare }
}

spec fn got_anothers_change(ledger: Ledger, row: Row) -> Bool {
  ledger.sent.get(row) is some(amount)
    and ledger.due_to(row) != amount
    and ledger.is_someones_change(amount)
}

// The amount isn't this group's change, however the call was misremembered.
spec fn got_bad_sum(ledger: Ledger, row: Row) -> Bool {
  ledger.sent.get(row) is some(amount)
    and ledger.call_from(row) is some(call)
    and not got_anothers_change(ledger, row)
    and not is_for_some_group(call, amount)
    and not is_from_another_note(ledger.calls, call, amount)
}

spec fn got_a_good_sum(ledger: Ledger, row: Row) -> Bool {
  ledger.call_from(row) is some(call) and ledger.sent.get(row) == call.change()
}

// That's its change if it paid or has been waiting, and otherwise nothing.
pub spec fn got_its_due(ledger: Ledger, row: Row) -> Bool {
  match ledger.due_to(row) {
    some(cents) => ledger.sent.get(row) == cents
    none => not ledger.sent.has(row)
  }
}

// The total is what the change that was sent leaves of all the money, or of the money from the rows
// that got some. An old debt is money from its row.
spec fn is_what_is_left(ledger: Ledger, cents: Int) -> Bool {
  carried = Int(ledger.old_debt?.cents else 0)
  got_some = ledger.old_debt is some(debt) and ledger.sent.has(debt.row)
  cents + ledger.sent.values().sum() == ledger.calls.sum(call => call.tender.cents) + carried
    or cents + ledger.sent.values().sum()
      == ledger.calls.filter(call => ledger.sent.has(call.row)).sum(call => call.tender.cents)
        + (if got_some { carried } else { 0 })
}

spec fn is_new_mistake(ledger: Ledger, cents: Int) -> Bool {
  cents != ledger.calls.sum(call => call.people * call.fare) and not is_what_is_left(ledger, cents)
}

spec fn is_whole_fares(calls: [Call], cents: Int) -> Bool {
  calls.first() is some(call)
    and cents % call.fare == 0
    and cents / call.fare <= max(15, 4 * calls.size)
}

spec fn is_out_by_old_debt(ledger: Ledger, cents: Int) -> Bool {
  fares = ledger.calls.sum(call => call.people * call.fare)
  ledger.old_debt is some(debt) and (cents == fares + debt.cents or cents == fares - debt.cents)
}

spec fn is_slip_of_memory(ledger: Ledger, cents: Int) -> Bool {
  is_whole_fares(ledger.calls, cents) or is_out_by_old_debt(ledger, cents)
}

spec fn has_mix_up(ledger: Ledger) -> Bool {
  any row: Row { got_anothers_change(ledger, row) }
}

spec fn has_bad_sum(ledger: Ledger, total: Amount?) -> Bool {
  (any row: Row { got_bad_sum(ledger, row) })
    or (total is some(cents)
      and is_new_mistake(ledger, cents)
      and not is_slip_of_memory(ledger, cents))
}

spec fn has_memory_slip(ledger: Ledger, total: Amount?) -> Bool {
  (any row: Row {
    not got_its_due(ledger, row) and not got_bad_sum(ledger, row)
  })
    or total is none
    or (total is some(cents) and is_new_mistake(ledger, cents) and is_slip_of_memory(ledger, cents))
}

// The sums fall for a bad sum and for nothing else, and not even then if rows were mixed up.
pub proof fn sums_follow_the_arithmetic(before: Progress, attempt: Attempt) {
  spec ledger = attempt.ledger
  spec later = before.after(mark(attempt))
  claim if has_mix_up(ledger) {
    before.sums <= later.sums <= before.sums + 1
  } else if has_bad_sum(ledger, attempt.total) {
    later.sums == max(before.sums - 1, 0)
  } else if any row: Row { got_a_good_sum(ledger, row) } {
    later.sums == min(before.sums + 1, 15)
  } else {
    later.sums == before.sums
  }

  // Nor does a mix-up ever hide a row's bad sum, and so make the sums harder.
  claim if any row: Row { got_bad_sum(ledger, row) } { later.sums <= before.sums }

  marking_matches_the_answers(attempt)
}

// Memory falls for a slip of memory and for nothing else.
pub proof fn memory_follows_the_slips(before: Progress, attempt: Attempt) {
  spec ledger = attempt.ledger
  spec later = before.after(mark(attempt))
  claim if has_memory_slip(ledger, attempt.total) {
    later.memory == max(before.memory - 1, 0)
  } else if attempt.was_repeated {
    later.memory == before.memory
  } else {
    later.memory == min(before.memory + 1, 9)
  }

  marking_matches_the_answers(attempt)
}

// The right change sent to the wrong row counts against memory and never makes the sums easier,
// whatever else the player got right or wrong at that stop.
pub proof fn wrong_row_is_a_memory_mistake(
  before: Progress,
  attempt: Attempt,
  amount: Amount,
  receiver: Row,
) {
  spec ledger = attempt.ledger

  require ledger.old_debt?.cents == amount or any owner in ledger.calls { owner.change() == amount }
  require ledger.sent.get(receiver) == amount
  require ledger.due_to(receiver) != amount

  spec later = before.after(mark(attempt))
  claim later.memory == max(before.memory - 1, 0)
  claim later.sums >= before.sums and later.sums_level() >= before.sums_level()
}

// Whatever else was answered, a wrong amount for an old debt counts against memory, and its row is
// never marked as a bad sum.
pub proof fn wrong_old_debt_is_a_memory_mistake(before: Progress, attempt: Attempt, debt: Debt) {
  spec ledger = attempt.ledger

  require ledger.old_debt == debt
  require every call in ledger.calls { call.row != debt.row }
  require ledger.sent.get(debt.row) is some(amount) and amount != debt.cents

  spec marking = mark(attempt)
  claim before.after(marking).memory == max(before.memory - 1, 0)
  claim every marked in marking.marks {
    if marked.row == debt.row { change.mistake_in(marked.verdict)?.skill == :memory }
  }
}

// The amount is this group's change, with a hundred and twenty taken for a hundred and fifty or
// the other way round.
spec fn is_for_misheard_money(call: Call, amount: Int) -> Bool {
  (call.tender.cents == 15_000 and amount == 12_000 - call.people * call.fare)
    or (call.tender.cents == 12_000 and amount == 15_000 - call.people * call.fare)
}

// Whatever else was paid or answered, that slip counts against memory, and its row is never marked
// as a bad sum.
pub proof fn misheard_money_is_a_memory_mistake(before: Progress, attempt: Attempt, row: Row) {
  spec ledger = attempt.ledger

  require ledger.call_from(row) is some(call)
    and ledger.sent.get(row) is some(amount)
    and is_for_misheard_money(call, amount)

  spec marking = mark(attempt)
  claim before.after(marking).memory == max(before.memory - 1, 0)
  claim every marked in marking.marks {
    if marked.row == row { change.mistake_in(marked.verdict)?.skill == :memory }
  }
}

// Someone who sends nothing but the old debt has worked no sum, wherever it goes.
pub proof fn recalling_is_not_a_sum(before: Progress, attempt: Attempt, debt: Debt) {
  spec ledger = attempt.ledger

  require ledger.old_debt == debt
  require every call in ledger.calls { call.change() != debt.cents }
  require every _, amount in ledger.sent { amount == debt.cents }

  spec marking = mark(attempt)
  claim before.after(marking).sums <= before.sums
}

// Someone who only forgets rows, miscounts groups, mixes up R120 and R150, misremembers an old debt
// or loses count is never given easier sums, even when those slips carry on into the driver's
// total.
pub proof fn forgetting_is_not_a_bad_sum(before: Progress, attempt: Attempt, fare: Fare) {
  spec ledger = attempt.ledger

  require every row, amount in ledger.sent {
    if ledger.call_from(row) is some(call) {
      (any people in 1..=4 { amount == call.tender.cents - people * call.fare })
        or is_for_misheard_money(call, amount)
    }
  }

  // They may add up the fares, counting each group as anything from nobody to four. Or they may
  // take the change that they sent from all the money, or from that of the rows that they sent it
  // to. Or they may be out by just the old debt.
  require if attempt.total is some(cents) {
    cents == ledger.calls.sum(call => call.people * call.fare)
      or (ledger.calls.all(call => call.fare == fare)
        and any people in 1..=4 * ledger.calls.size { cents == people * fare })
      or is_what_is_left(ledger, cents)
      or is_out_by_old_debt(ledger, cents)
  }

  claim before.after(mark(attempt)).sums >= before.sums

  prove if attempt.total is some(cents) and is_new_mistake(ledger, cents) {
    is_slip_of_memory(ledger, cents)
  }

  sums_follow_the_arithmetic(before, attempt)
}

// A stop is called right to the cent only if every answer is right, and always if so.
pub proof fn only_right_answers_are_clean(attempt: Attempt) {
  spec ledger = attempt.ledger

  require ledger.calls.all_distinct(call => call.row)
  require every call in ledger.calls { ledger.old_debt?.row != call.row }

  spec marking = mark(attempt)
  claim (not marking.counts_against(:sums) and not marking.counts_against(:memory))
    == ((every row: Row { got_its_due(ledger, row) })
      and attempt.total is some(cents)
      and cents == ledger.calls.sum(call => call.people * call.fare))

  marking_matches_the_answers(attempt)
  if every row: Row { got_its_due(ledger, row) } {
    prove every call in ledger.calls { ledger.call_from(call.row) == call }
    prove ledger.calls.filter(call => ledger.sent.has(call.row)) == ledger.calls
    right_change_adds_up(ledger)
  }
}

pub proof fn right_change_adds_up(ledger: Ledger) {
  require ledger.calls.all_distinct(call => call.row)
  require every call in ledger.calls { ledger.old_debt?.row != call.row }
  require every row: Row { got_its_due(ledger, row) }
  claim ledger.sent.values().sum() + ledger.calls.sum(call => call.people * call.fare)
    == ledger.calls.sum(call => call.tender.cents) + (ledger.old_debt?.cents else 0)

  spec paid = ledger.sent.entry_list().map(entry => (entry.key, Int(entry.value)))
  spec new_debts = ledger.calls.map(call => (call.row, call.change()))
  spec owed = if ledger.old_debt is some(debt) {
    new_debts + [(debt.row, Int(debt.cents))]
  } else {
    new_debts
  }

  prove every call in ledger.calls { ledger.call_from(call.row) == call }
  prove every it in owed { paid.has(it) }
  same_items_once_each(paid, owed)
  prove paid.sum(it => it.1) == ledger.sent.values().sum()
  prove ledger.calls.sum(call => call.change()) + ledger.calls.sum(call => call.people * call.fare)
    == ledger.calls.sum(call => call.tender.cents)
}

proof fn marking_matches_the_answers(attempt: Attempt) {
  spec ledger = attempt.ledger
  spec marking = mark(attempt)
  claim marking.has_mix_up() == has_mix_up(ledger)
  claim marking.counts_against(:memory) == has_memory_slip(ledger, attempt.total)
  claim if any row: Row { got_bad_sum(ledger, row) } { marking.counts_against(:sums) }

  claim if not has_mix_up(ledger) {
    marking.counts_against(:sums) == has_bad_sum(ledger, attempt.total)
      and marking.has_good_sum() == any row: Row { got_a_good_sum(ledger, row) }
  }

  prove every row: Row { row_matches(ledger, row) } by { verdict_matches_the_answer(ledger, row) }

  if not has_mix_up(ledger) { total_matches_the_answer(ledger, attempt.total) }
}

spec fn row_matches(ledger: Ledger, row: Row) -> Bool {
  verdict = change.judge(ledger, row)
  (verdict is some(:wrong_row(_))) == got_anothers_change(ledger, row)
    and (verdict == :bad_sum) == got_bad_sum(ledger, row)
    and (verdict is none | some(:right)) == got_its_due(ledger, row)
    and (verdict == :right) == (ledger.sent.has(row) and got_its_due(ledger, row))
    and (if verdict is some(:sent_elsewhere(receiver)) { got_anothers_change(ledger, receiver) })
}

proof fn verdict_matches_the_answer(ledger: Ledger, row: Row) { claim row_matches(ledger, row) }

proof fn total_matches_the_answer(ledger: Ledger, total: Amount?) {
  require not has_mix_up(ledger)

  spec verdict = driver.judge_total(ledger, total)
  claim (verdict is :bad_sum | :miscounted(_) | :misremembered)
    == (total is some(cents) and is_new_mistake(ledger, cents))
  claim if verdict is :bad_sum | :miscounted(_) | :misremembered and total is some(cents) {
    (verdict is :miscounted(_) | :misremembered) == is_slip_of_memory(ledger, cents)
  }

  prove every call in ledger.calls {
    (change.judge(ledger, call.row) != :forgotten) == ledger.sent.has(call.row)
  } by {
    verdict_matches_the_answer(ledger, call.row)
  }

  prove driver.remembered(ledger) == ledger.calls.filter(call => ledger.sent.has(call.row))
}

// What the marks and the levels promise the player, whatever is dealt and answered. Nothing here
// runs. slips.stet defines the words that the promises use, and fairness_lemmas.stet helps to prove
// them.
import ./call { Fare, Row }
import ./change
import ./debt { Debt }
import ./fairness_lemmas {
  marking_matches_the_answers, memory_explains_a_miscount, right_change_leaves_the_fares,
}
import ./marking { Attempt, mark }
import ./money { Amount }
import ./progress { Progress }
import ./slips {
  got_a_good_sum, got_bad_sum, has_bad_sum, has_memory_slip, has_mix_up, is_for_misheard_money,
  is_out_by_old_debt, is_what_is_left,
}

// The sums fall for a bad sum and for nothing else, and not even then if rows were mixed up.
pub proof fn sums_follow_the_arithmetic(before: Progress, attempt: Attempt) {
  spec ledger = attempt.ledger
  spec later = before.after(mark(attempt))
  claim if has_mix_up(ledger) {
    before.sums <= later.sums <= before.sums + 1
  } else if has_bad_sum(attempt) {
    later.sums == max(before.sums - 1, 0)
  } else if any row: Row { got_a_good_sum(ledger, row) } {
    later.sums == min(before.sums + 1, 15)
  } else {
    later.sums == before.sums
  }

  // Nor does a mix-up ever hide a row's bad sum, and so make the sums harder.
  claim if any row: Row { got_bad_sum(ledger, row) } { later.sums <= before.sums }

  marking_matches_the_answers(attempt)
}

// Memory falls for a slip of memory and for nothing else.
pub proof fn memory_follows_the_slips(before: Progress, attempt: Attempt) {
  spec later = before.after(mark(attempt))
  claim if has_memory_slip(attempt) {
    later.memory == max(before.memory - 1, 0)
  } else if attempt.was_repeated {
    later.memory == before.memory
  } else {
    later.memory == min(before.memory + 1, 9)
  }

  marking_matches_the_answers(attempt)
}

// The right change sent to the wrong row counts against memory and never makes the sums easier,
// whatever else the player got right or wrong at that stop.
pub proof fn wrong_row_is_a_memory_mistake(
  before: Progress,
  attempt: Attempt,
  amount: Amount,
  receiver: Row,
) {
  spec ledger = attempt.ledger

  require ledger.old_debt?.cents == amount or any owner in ledger.calls { owner.change() == amount }
  require ledger.sent.get(receiver) == amount
  require ledger.due_to(receiver) != amount

  spec later = before.after(mark(attempt))
  claim later.memory == max(before.memory - 1, 0)
  claim later.sums >= before.sums and later.sums_level() >= before.sums_level()
}

// Whatever else was answered, a wrong amount for an old debt counts against memory, and its row is
// never marked as a bad sum.
pub proof fn wrong_old_debt_is_a_memory_mistake(before: Progress, attempt: Attempt, debt: Debt) {
  spec ledger = attempt.ledger

  require ledger.old_debt == debt
  require every call in ledger.calls { call.row != debt.row }
  require ledger.sent.get(debt.row) is some(amount) and amount != debt.cents

  spec marking = mark(attempt)
  claim before.after(marking).memory == max(before.memory - 1, 0)
  claim every marked in marking.marks {
    if marked.row == debt.row { change.mistake_in(marked.verdict)?.skill == :memory }
  }
}

// Whatever else was paid or answered, mixing up R120 and R150 counts against memory, and its row is
// never marked as a bad sum.
pub proof fn misheard_money_is_a_memory_mistake(before: Progress, attempt: Attempt, row: Row) {
  spec ledger = attempt.ledger

  require ledger.call_from(row) is some(call)
    and ledger.sent.get(row) is some(amount)
    and is_for_misheard_money(call, amount)

  spec marking = mark(attempt)
  claim before.after(marking).memory == max(before.memory - 1, 0)
  claim every marked in marking.marks {
    if marked.row == row { change.mistake_in(marked.verdict)?.skill == :memory }
  }
}

// Someone who sends nothing but the old debt has worked no sum, wherever it goes.
pub proof fn recalling_is_not_a_sum(before: Progress, attempt: Attempt, debt: Debt) {
  spec ledger = attempt.ledger

  require ledger.old_debt == debt
  require every call in ledger.calls { call.change() != debt.cents }
  require every _, amount in ledger.sent { amount == debt.cents }

  spec marking = mark(attempt)
  claim before.after(marking).sums <= before.sums
}

// Someone who only forgets rows, miscounts groups, mixes up R120 and R150, misremembers an old debt
// or loses count is never given easier sums, even when those slips carry on into the driver's
// total.
pub proof fn forgetting_is_not_a_bad_sum(before: Progress, attempt: Attempt, fare: Fare) {
  spec ledger = attempt.ledger

  require every row, amount in ledger.sent {
    if ledger.call_from(row) is some(call) {
      (any people in 1..=4 { amount == call.tender.cents - people * call.fare })
        or is_for_misheard_money(call, amount)
    }
  }

  // They may add up the fares, counting each group as anything from nobody to four. Or they may
  // take the change that they sent from all the money, or from that of the rows that they sent it
  // to. Or they may be out by just the old debt.
  require if attempt.total is some(cents) {
    cents == ledger.calls.sum(call => call.people * call.fare)
      or (ledger.calls.all(call => call.fare == fare)
        and any people in 1..=4 * ledger.calls.size { cents == people * fare })
      or is_what_is_left(ledger, cents)
      or is_out_by_old_debt(ledger, cents)
  }

  claim before.after(mark(attempt)).sums >= before.sums

  if attempt.total is some(cents) { memory_explains_a_miscount(ledger, fare, cents) }
  sums_follow_the_arithmetic(before, attempt)
}

// A stop is called right to the cent only if every answer is right, and always if so.
pub proof fn only_right_answers_are_clean(attempt: Attempt) {
  spec ledger = attempt.ledger

  require ledger.calls.all_distinct(call => call.row)
  require every call in ledger.calls { ledger.old_debt?.row != call.row }

  spec marking = mark(attempt)
  claim (not marking.counts_against(:sums) and not marking.counts_against(:memory))
    == ((every row: Row { ledger.got_its_due(row) })
      and attempt.total is some(cents)
      and cents == ledger.calls.sum(call => call.people * call.fare))

  marking_matches_the_answers(attempt)
  right_change_leaves_the_fares(ledger)
}

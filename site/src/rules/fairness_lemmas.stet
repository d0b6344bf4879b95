// These only serve to prove fairness.stet. Most tie the page's verdicts to the slips of slips.stet.
import ./call { Fare, Row }
import ./change
import ./driver
import ./ledger { Ledger, right_change_adds_up }
import ./marking { Attempt, mark }
import ./money { Amount }
import ./slips {
  could_memory_explain_total, got_a_good_sum, got_anothers_change, got_bad_sum, has_bad_sum,
  has_memory_slip, has_mix_up, is_new_mistake_in_total, is_what_is_left,
}

pub proof fn marking_matches_the_answers(attempt: Attempt) {
  spec ledger = attempt.ledger
  spec marking = mark(attempt)
  claim marking.has_mix_up() == has_mix_up(ledger)
  claim marking.counts_against(:memory) == has_memory_slip(attempt)
  claim if any row: Row { got_bad_sum(ledger, row) } { marking.counts_against(:sums) }

  claim if not has_mix_up(ledger) {
    marking.counts_against(:sums) == has_bad_sum(attempt)
      and marking.has_good_sum() == any row: Row { got_a_good_sum(ledger, row) }
  }

  prove every row: Row { row_matches(ledger, row) } by { verdict_matches_the_answer(ledger, row) }

  if not has_mix_up(ledger) { total_matches_the_answer(ledger, attempt.total) }
}

spec fn row_matches(ledger: Ledger, row: Row) -> Bool {
  verdict = change.judge(ledger, row)
  (verdict is some(:wrong_row(_))) == got_anothers_change(ledger, row)
    and (verdict == :bad_sum) == got_bad_sum(ledger, row)
    and (verdict is none | some(:right)) == ledger.got_its_due(row)
    and (verdict == :right) == (ledger.sent.has(row) and ledger.got_its_due(row))
    and (if verdict is some(:sent_elsewhere(receiver)) { got_anothers_change(ledger, receiver) })
}

proof fn verdict_matches_the_answer(ledger: Ledger, row: Row) { claim row_matches(ledger, row) }

proof fn total_matches_the_answer(ledger: Ledger, total: Amount?) {
  require not has_mix_up(ledger)

  spec verdict = driver.judge_total(ledger, total)
  claim (verdict is :bad_sum | :miscounted(_) | :misremembered)
    == (total is some(cents) and is_new_mistake_in_total(ledger, cents))
  claim if verdict is :bad_sum | :miscounted(_) | :misremembered and total is some(cents) {
    (verdict is :miscounted(_) | :misremembered) == could_memory_explain_total(ledger, cents)
  }

  prove every call in ledger.calls {
    (change.judge(ledger, call.row) != :forgotten) == ledger.sent.has(call.row)
  } by {
    verdict_matches_the_answer(ledger, call.row)
  }

  prove driver.remembered(ledger) == ledger.calls.filter(call => ledger.sent.has(call.row))
}

pub proof fn memory_explains_a_miscount(ledger: Ledger, fare: Fare, total: Int) {
  claim if ledger.calls.all(call => call.fare == fare)
      and any people in 1..=4 * ledger.calls.size { total == people * fare } {
    could_memory_explain_total(ledger, total)
  }
}

// Right change leaves no room for a wrong total that only follows on from it.
pub proof fn right_change_leaves_the_fares(ledger: Ledger) {
  require ledger.calls.all_distinct(call => call.row)
  require every call in ledger.calls { ledger.old_debt?.row != call.row }
  claim if every row: Row { ledger.got_its_due(row) } {
    every total: Int {
      is_what_is_left(ledger, total) == (total == ledger.calls.sum(call => call.people * call.fare))
    }
  }

  if every row: Row { ledger.got_its_due(row) } { right_change_adds_up(ledger) }
}

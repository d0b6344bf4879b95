// When each level moves, said in terms of what was owed and what was answered. Nothing here runs.
// The definitions mustn't use a verdict or the table of mistakes, or one slip could change both the
// code and what it's checked against.
import ./call { Call, Fare, Row }
import ./change { Sent, call_from, due_to, is_from_another_note, is_someones_change }
import ./debt { Debt }
import ./driver
import ./lists { same_items_once_each }
import ./marking { Marking, mark }
import ./money { Amount }
import ./progress { Progress }

spec fn is_for_some_group(call: Call, amount: Int) -> Bool {
  any people in 1..=4 { amount == call.tender.cents - people * call.fare }
}

spec fn got_anothers_change(calls: [Call], old_debt: Debt?, sent: Sent, row: Row) -> Bool {
  sent.get(row) is some(amount)
    and due_to(calls, old_debt, row) != amount
    and is_someones_change(calls, old_debt, amount)
}

// The amount isn't this group's change, however the call was misremembered.
spec fn got_bad_sum(calls: [Call], old_debt: Debt?, sent: Sent, row: Row) -> Bool {
  sent.get(row) is some(amount)
    and call_from(calls, row) is some(call)
    and not got_anothers_change(calls, old_debt, sent, row)
    and not is_for_some_group(call, amount)
    and not is_from_another_note(calls, call, amount)
}

spec fn got_a_good_sum(calls: [Call], sent: Sent, row: Row) -> Bool {
  call_from(calls, row) is some(call) and sent.get(row) == call.change()
}

// That's its change if it paid or has been waiting, and otherwise nothing.
pub spec fn got_its_due(calls: [Call], old_debt: Debt?, sent: Sent, row: Row) -> Bool {
  match due_to(calls, old_debt, row) {
    some(cents) => sent.get(row) == cents
    none => not sent.has(row)
  }
}

// The total is what the change that was sent leaves of all the money, or of the money from the rows
// that got some. An old debt is money from its row.
spec fn is_what_is_left(calls: [Call], old_debt: Debt?, sent: Sent, cents: Int) -> Bool {
  carried = Int(old_debt?.cents else 0)
  got_some = old_debt is some(debt) and sent.has(debt.row)
  cents + sent.values().sum() == calls.sum(call => call.tender.cents) + carried
    or cents + sent.values().sum()
      == calls.filter(call => sent.has(call.row)).sum(call => call.tender.cents)
        + (if got_some { carried } else { 0 })
}

spec fn is_new_mistake(calls: [Call], old_debt: Debt?, sent: Sent, cents: Int) -> Bool {
  cents != calls.sum(call => call.people * call.fare)
    and not is_what_is_left(calls, old_debt, sent, cents)
}

spec fn is_whole_fares(calls: [Call], cents: Int) -> Bool {
  calls.first() is some(call)
    and cents % call.fare == 0
    and cents / call.fare <= max(15, 4 * calls.size)
}

spec fn is_out_by_old_debt(calls: [Call], old_debt: Debt?, cents: Int) -> Bool {
  fares = calls.sum(call => call.people * call.fare)
  old_debt is some(debt) and (cents == fares + debt.cents or cents == fares - debt.cents)
}

spec fn is_slip_of_memory(calls: [Call], old_debt: Debt?, cents: Int) -> Bool {
  is_whole_fares(calls, cents) or is_out_by_old_debt(calls, old_debt, cents)
}

spec fn has_mix_up(calls: [Call], old_debt: Debt?, sent: Sent) -> Bool {
  any row: Row { got_anothers_change(calls, old_debt, sent, row) }
}

spec fn has_bad_sum(calls: [Call], old_debt: Debt?, sent: Sent, total: Amount?) -> Bool {
  (any row: Row { got_bad_sum(calls, old_debt, sent, row) })
    or (total is some(cents)
      and is_new_mistake(calls, old_debt, sent, cents)
      and not is_slip_of_memory(calls, old_debt, cents))
}

spec fn has_memory_slip(calls: [Call], old_debt: Debt?, sent: Sent, total: Amount?) -> Bool {
  (any row: Row {
    not got_its_due(calls, old_debt, sent, row) and not got_bad_sum(calls, old_debt, sent, row)
  })
    or total is none
    or (total is some(cents)
      and is_new_mistake(calls, old_debt, sent, cents)
      and is_slip_of_memory(calls, old_debt, cents))
}

// The sums fall for a bad sum and for nothing else, and not even then if rows were mixed up.
pub proof fn sums_follow_the_arithmetic(
  before: Progress,
  calls: [Call],
  old_debt: Debt?,
  sent: Sent,
  total: Amount?,
  was_repeated: Bool,
) {
  spec later =
    before.after(mark(calls, sent, total, was_repeated: was_repeated, old_debt: old_debt))
  claim if has_mix_up(calls, old_debt, sent) {
    before.sums <= later.sums <= before.sums + 1
  } else if has_bad_sum(calls, old_debt, sent, total) {
    later.sums == max(before.sums - 1, 0)
  } else if any row: Row { got_a_good_sum(calls, sent, row) } {
    later.sums == min(before.sums + 1, 15)
  } else {
    later.sums == before.sums
  }

  // Nor does a mix-up ever hide a row's bad sum, and so make the sums harder.
  claim if any row: Row { got_bad_sum(calls, old_debt, sent, row) } { later.sums <= before.sums }

  marking_matches_the_answers(calls, old_debt, sent, total, was_repeated)
}

// Memory falls for a slip of memory and for nothing else.
pub proof fn memory_follows_the_slips(
  before: Progress,
  calls: [Call],
  old_debt: Debt?,
  sent: Sent,
  total: Amount?,
  was_repeated: Bool,
) {
  spec later =
    before.after(mark(calls, sent, total, was_repeated: was_repeated, old_debt: old_debt))
  claim if has_memory_slip(calls, old_debt, sent, total) {
    later.memory == max(before.memory - 1, 0)
  } else if was_repeated {
    later.memory == before.memory
  } else {
    later.memory == min(before.memory + 1, 9)
  }

  marking_matches_the_answers(calls, old_debt, sent, total, was_repeated)
}

// The right change sent to the wrong row counts against memory and never makes the sums easier,
// whatever else the player got right or wrong at that stop.
pub proof fn wrong_row_is_a_memory_mistake(
  before: Progress,
  calls: [Call],
  old_debt: Debt?,
  sent: Sent,
  total: Amount?,
  was_repeated: Bool,
  amount: Amount,
  receiver: Row,
) {
  require old_debt?.cents == amount or any owner in calls { owner.change() == amount }
  require sent.get(receiver) == amount
  require due_to(calls, old_debt, receiver) != amount

  spec later =
    before.after(mark(calls, sent, total, was_repeated: was_repeated, old_debt: old_debt))
  claim later.memory == max(before.memory - 1, 0)
  claim later.sums >= before.sums and later.sums_level() >= before.sums_level()
}

// Whatever else was answered, a wrong amount for an old debt counts against memory, and its row is
// never marked as a bad sum.
pub proof fn wrong_old_debt_is_a_memory_mistake(
  before: Progress,
  calls: [Call],
  old_debt: Debt,
  sent: Sent,
  total: Amount?,
  was_repeated: Bool,
) {
  require every call in calls { call.row != old_debt.row }
  require sent.get(old_debt.row) is some(amount) and amount != old_debt.cents

  spec marking = mark(calls, sent, total, was_repeated: was_repeated, old_debt: old_debt)
  claim before.after(marking).memory == max(before.memory - 1, 0)
  claim every marked in marking.marks {
    if marked.row == old_debt.row { change.mistake_in(marked.verdict)?.skill == :memory }
  }
}

// The amount is this group's change, with a hundred and twenty taken for a hundred and fifty or
// the other way round.
spec fn is_for_misheard_money(call: Call, amount: Int) -> Bool {
  (call.tender.cents == 15_000 and amount == 12_000 - call.people * call.fare)
    or (call.tender.cents == 12_000 and amount == 15_000 - call.people * call.fare)
}

// Whatever else was paid or answered, that slip counts against memory, and its row is never marked
// as a bad sum.
pub proof fn misheard_money_is_a_memory_mistake(
  before: Progress,
  calls: [Call],
  old_debt: Debt?,
  sent: Sent,
  total: Amount?,
  was_repeated: Bool,
  row: Row,
) {
  require call_from(calls, row) is some(call)
    and sent.get(row) is some(amount)
    and is_for_misheard_money(call, amount)

  spec marking = mark(calls, sent, total, was_repeated: was_repeated, old_debt: old_debt)
  claim before.after(marking).memory == max(before.memory - 1, 0)
  claim every marked in marking.marks {
    if marked.row == row { change.mistake_in(marked.verdict)?.skill == :memory }
  }
}

// Someone who sends nothing but the old debt has worked no sum, wherever it goes.
pub proof fn recalling_is_not_a_sum(
  before: Progress,
  calls: [Call],
  old_debt: Debt,
  sent: Sent,
  total: Amount?,
  was_repeated: Bool,
) {
  require every call in calls { call.change() != old_debt.cents }
  require every _, amount in sent { amount == old_debt.cents }

  spec marking = mark(calls, sent, total, was_repeated: was_repeated, old_debt: old_debt)
  claim before.after(marking).sums <= before.sums
}

// Someone who only forgets rows, miscounts groups, mixes up R120 and R150, misremembers an old debt
// or loses count is never given easier sums, even when those slips carry on into the driver's
// total.
pub proof fn forgetting_is_not_a_bad_sum(
  before: Progress,
  calls: [Call],
  old_debt: Debt?,
  fare: Fare,
  sent: Sent,
  total: Amount?,
  was_repeated: Bool,
) {
  require every row, amount in sent {
    if call_from(calls, row) is some(call) {
      (any people in 1..=4 { amount == call.tender.cents - people * call.fare })
        or is_for_misheard_money(call, amount)
    }
  }

  // They may add up the fares, counting each group as anything from nobody to four. Or they may
  // take the change that they sent from all the money, or from that of the rows that they sent it
  // to. Or they may be out by just the old debt.
  require if total is some(cents) {
    cents == calls.sum(call => call.people * call.fare)
      or (calls.all(call => call.fare == fare)
        and any people in 1..=4 * calls.size { cents == people * fare })
      or is_what_is_left(calls, old_debt, sent, cents)
      or is_out_by_old_debt(calls, old_debt, cents)
  }

  claim before.after(mark(calls, sent, total, was_repeated: was_repeated, old_debt: old_debt)).sums
    >= before.sums

  prove if total is some(cents) and is_new_mistake(calls, old_debt, sent, cents) {
    is_slip_of_memory(calls, old_debt, cents)
  }

  sums_follow_the_arithmetic(before, calls, old_debt, sent, total, was_repeated)
}

// A stop is called right to the cent only if every answer is right, and always if so.
pub proof fn only_right_answers_are_clean(
  calls: [Call],
  old_debt: Debt?,
  sent: Sent,
  total: Amount?,
  was_repeated: Bool,
) {
  require calls.all_distinct(call => call.row)
  require every call in calls { old_debt?.row != call.row }

  spec marking = mark(calls, sent, total, was_repeated: was_repeated, old_debt: old_debt)
  claim (not marking.counts_against(:sums) and not marking.counts_against(:memory))
    == ((every row: Row { got_its_due(calls, old_debt, sent, row) })
      and total is some(cents)
      and cents == calls.sum(call => call.people * call.fare))

  marking_matches_the_answers(calls, old_debt, sent, total, was_repeated)
  if every row: Row { got_its_due(calls, old_debt, sent, row) } {
    prove every call in calls { call_from(calls, call.row) == call }
    prove calls.filter(call => sent.has(call.row)) == calls
    right_change_adds_up(calls, old_debt, sent)
  }
}

pub proof fn right_change_adds_up(calls: [Call], old_debt: Debt?, sent: Sent) {
  require calls.all_distinct(call => call.row)
  require every call in calls { old_debt?.row != call.row }
  require every row: Row { got_its_due(calls, old_debt, sent, row) }
  claim sent.values().sum() + calls.sum(call => call.people * call.fare)
    == calls.sum(call => call.tender.cents) + (old_debt?.cents else 0)

  spec paid = sent.entry_list().map(entry => (entry.key, Int(entry.value)))
  spec new_debts = calls.map(call => (call.row, call.change()))
  spec owed = if old_debt is some(debt) {
    new_debts + [(debt.row, Int(debt.cents))]
  } else {
    new_debts
  }

  prove every call in calls { call_from(calls, call.row) == call }
  prove every it in owed { paid.has(it) }
  same_items_once_each(paid, owed)
  prove paid.sum(it => it.1) == sent.values().sum()
  prove calls.sum(call => call.change()) + calls.sum(call => call.people * call.fare)
    == calls.sum(call => call.tender.cents)
}

proof fn marking_matches_the_answers(
  calls: [Call],
  old_debt: Debt?,
  sent: Sent,
  total: Amount?,
  was_repeated: Bool,
) {
  spec marking = mark(calls, sent, total, was_repeated: was_repeated, old_debt: old_debt)
  claim marking.has_mix_up() == has_mix_up(calls, old_debt, sent)
  claim marking.counts_against(:memory) == has_memory_slip(calls, old_debt, sent, total)
  claim if any row: Row { got_bad_sum(calls, old_debt, sent, row) } {
    marking.counts_against(:sums)
  }

  claim if not has_mix_up(calls, old_debt, sent) {
    marking.counts_against(:sums) == has_bad_sum(calls, old_debt, sent, total)
      and marking.has_good_sum() == any row: Row { got_a_good_sum(calls, sent, row) }
  }

  prove every row: Row { row_matches(calls, old_debt, sent, row) } by {
    verdict_matches_the_answer(calls, old_debt, sent, row)
  }

  if not has_mix_up(calls, old_debt, sent) {
    total_matches_the_answer(calls, old_debt, sent, total)
  }
}

spec fn row_matches(calls: [Call], old_debt: Debt?, sent: Sent, row: Row) -> Bool {
  verdict = change.judge(calls, sent, row, old_debt: old_debt)
  (verdict is some(:wrong_row(_))) == got_anothers_change(calls, old_debt, sent, row)
    and (verdict == :bad_sum) == got_bad_sum(calls, old_debt, sent, row)
    and (verdict is none | some(:right)) == got_its_due(calls, old_debt, sent, row)
    and (verdict == :right) == (sent.has(row) and got_its_due(calls, old_debt, sent, row))
    and (if verdict is some(:sent_elsewhere(receiver)) {
      got_anothers_change(calls, old_debt, sent, receiver)
    })
}

proof fn verdict_matches_the_answer(calls: [Call], old_debt: Debt?, sent: Sent, row: Row) {
  claim row_matches(calls, old_debt, sent, row)
}

proof fn total_matches_the_answer(calls: [Call], old_debt: Debt?, sent: Sent, total: Amount?) {
  require not has_mix_up(calls, old_debt, sent)

  spec verdict = driver.judge_total(calls, sent, total, old_debt: old_debt)
  claim (verdict is :bad_sum | :miscounted(_) | :misremembered)
    == (total is some(cents) and is_new_mistake(calls, old_debt, sent, cents))
  claim if verdict is :bad_sum | :miscounted(_) | :misremembered and total is some(cents) {
    (verdict is :miscounted(_) | :misremembered) == is_slip_of_memory(calls, old_debt, cents)
  }

  prove every call in calls {
    (change.judge(calls, sent, call.row, old_debt: old_debt) != :forgotten) == sent.has(call.row)
  } by {
    verdict_matches_the_answer(calls, old_debt, sent, call.row)
  }

  prove driver.remembered(calls, old_debt, sent) == calls.filter(call => sent.has(call.row))
}

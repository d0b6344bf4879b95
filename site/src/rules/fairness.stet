// When each level moves, said in terms of what was owed and what was answered. Nothing here runs.
// The definitions mustn't use a verdict or the table of mistakes, or one slip could change both the
// code and what it's checked against.
import ./call { Call, Fare, Row }
import ./change { Sent, call_from, is_from_another_note }
import ./driver
import ./lists { same_items_once_each }
import ./marking { Marking, mark }
import ./money { Amount }
import ./progress { Progress }

spec fn is_for_some_group(call: Call, amount: Int) -> Bool {
  any people in 1..=4 { amount == call.tender.cents - people * call.fare }
}

spec fn got_anothers_change(calls: [Call], sent: Sent, row: Row) -> Bool {
  sent.get(row) is some(amount)
    and call_from(calls, row)?.change() != amount
    and any owner in calls { owner.change() == amount }
}

// The amount isn't this group's change, however the call was misremembered.
spec fn got_bad_sum(calls: [Call], sent: Sent, row: Row) -> Bool {
  sent.get(row) is some(amount)
    and call_from(calls, row) is some(call)
    and not got_anothers_change(calls, sent, row)
    and not is_for_some_group(call, amount)
    and not is_from_another_note(calls, call, amount)
}

// That's its change if it paid, and nothing if it didn't.
spec fn got_its_due(calls: [Call], sent: Sent, row: Row) -> Bool {
  match call_from(calls, row) {
    some(call) => sent.get(row) == call.change()
    none => not sent.has(row)
  }
}

// The total isn't the fares. Nor is it what the change that was sent leaves of all the money, or of
// the money from the rows that got some.
spec fn is_new_mistake(calls: [Call], sent: Sent, cents: Int) -> Bool {
  cents != calls.sum(call => call.people * call.fare)
    and cents + sent.values().sum() != calls.sum(call => call.tender.cents)
    and cents + sent.values().sum()
      != calls.filter(call => sent.has(call.row)).sum(call => call.tender.cents)
}

spec fn is_whole_fares(calls: [Call], cents: Int) -> Bool {
  calls.first() is some(call)
    and cents % call.fare == 0
    and cents / call.fare <= max(15, 4 * calls.size)
}

spec fn has_mix_up(calls: [Call], sent: Sent) -> Bool {
  any row: Row { got_anothers_change(calls, sent, row) }
}

spec fn has_bad_sum(calls: [Call], sent: Sent, total: Amount?) -> Bool {
  (any row: Row { got_bad_sum(calls, sent, row) })
    or (total is some(cents)
      and is_new_mistake(calls, sent, cents)
      and not is_whole_fares(calls, cents))
}

spec fn has_memory_slip(calls: [Call], sent: Sent, total: Amount?) -> Bool {
  (any row: Row {
    not got_its_due(calls, sent, row) and not got_bad_sum(calls, sent, row)
  })
    or total is none
    or (total is some(cents)
      and is_new_mistake(calls, sent, cents)
      and is_whole_fares(calls, cents))
}

// The sums fall for a bad sum and for nothing else, and not even then if rows were mixed up.
pub proof fn sums_follow_the_arithmetic(
  before: Progress,
  calls: [Call],
  sent: Sent,
  total: Amount?,
  was_repeated: Bool,
) {
  spec later = before.after(mark(calls, sent, total, was_repeated: was_repeated))
  claim if has_mix_up(calls, sent) {
    before.sums <= later.sums <= before.sums + 1
  } else if has_bad_sum(calls, sent, total) {
    later.sums == max(before.sums - 1, 0)
  } else if any row: Row { sent.has(row) and got_its_due(calls, sent, row) } {
    later.sums == min(before.sums + 1, 15)
  } else {
    later.sums == before.sums
  }

  // Nor does a mix-up ever hide a row's bad sum, and so make the sums harder.
  claim if any row: Row { got_bad_sum(calls, sent, row) } { later.sums <= before.sums }

  marking_matches_the_answers(calls, sent, total, was_repeated)
}

// Memory falls for a slip of memory and for nothing else.
pub proof fn memory_follows_the_slips(
  before: Progress,
  calls: [Call],
  sent: Sent,
  total: Amount?,
  was_repeated: Bool,
) {
  spec later = before.after(mark(calls, sent, total, was_repeated: was_repeated))
  claim if has_memory_slip(calls, sent, total) {
    later.memory == max(before.memory - 1, 0)
  } else if was_repeated {
    later.memory == before.memory
  } else {
    later.memory == min(before.memory + 1, 9)
  }

  marking_matches_the_answers(calls, sent, total, was_repeated)
}

// The right change sent to the wrong row counts against memory and never makes the sums easier,
// whatever else the player got right or wrong at that stop.
pub proof fn wrong_row_is_a_memory_mistake(
  before: Progress,
  calls: [Call],
  sent: Sent,
  total: Amount?,
  was_repeated: Bool,
  owner: Call,
  receiver: Row,
) {
  require calls.has(owner)
  require sent.get(receiver) == owner.change()
  require call_from(calls, receiver)?.change() != owner.change()

  spec later = before.after(mark(calls, sent, total, was_repeated: was_repeated))
  claim later.memory == max(before.memory - 1, 0)
  claim later.sums >= before.sums and later.sums_level() >= before.sums_level()
}

// Someone who only forgets rows, miscounts groups or loses count is never given easier sums, even
// when those slips carry on into the driver's total.
pub proof fn forgetting_is_not_a_bad_sum(
  before: Progress,
  calls: [Call],
  fare: Fare,
  sent: Sent,
  total: Amount?,
  was_repeated: Bool,
) {
  require every row, amount in sent {
    if call_from(calls, row) is some(call) {
      any people in 1..=4 { amount == call.tender.cents - people * call.fare }
    }
  }

  // They may add up the fares, counting each group as anything from nobody to four. Or they may
  // take the change that they sent from all the money, or from that of the rows that they sent it
  // to.
  require if total is some(cents) {
    cents == calls.sum(call => call.people * call.fare)
      or (calls.all(call => call.fare == fare)
        and any people in 1..=4 * calls.size { cents == people * fare })
      or cents + sent.values().sum() == calls.sum(call => call.tender.cents)
      or cents + sent.values().sum()
        == calls.filter(call => sent.has(call.row)).sum(call => call.tender.cents)
  }

  claim before.after(mark(calls, sent, total, was_repeated: was_repeated)).sums >= before.sums

  prove if total is some(cents) and is_new_mistake(calls, sent, cents) {
    is_whole_fares(calls, cents)
  }

  sums_follow_the_arithmetic(before, calls, sent, total, was_repeated)
}

// A stop is called right to the cent only if every answer is right, and always if so.
pub proof fn only_right_answers_are_clean(
  calls: [Call],
  sent: Sent,
  total: Amount?,
  was_repeated: Bool,
) {
  require calls.all_distinct(call => call.row)

  spec marking = mark(calls, sent, total, was_repeated: was_repeated)
  claim (not marking.counts_against(:sums) and not marking.counts_against(:memory))
    == ((every row: Row { got_its_due(calls, sent, row) })
      and total is some(cents)
      and cents == calls.sum(call => call.people * call.fare))

  marking_matches_the_answers(calls, sent, total, was_repeated)
  if every row: Row { got_its_due(calls, sent, row) } {
    prove every call in calls { call_from(calls, call.row) == call }
    prove calls.filter(call => sent.has(call.row)) == calls
    right_change_adds_up(calls, sent)
  }
}

proof fn right_change_adds_up(calls: [Call], sent: Sent) {
  require calls.all_distinct(call => call.row)
  require every row: Row { got_its_due(calls, sent, row) }
  claim sent.values().sum() + calls.sum(call => call.people * call.fare)
    == calls.sum(call => call.tender.cents)

  spec paid = sent.entry_list().map(entry => (entry.key, Int(entry.value)))
  spec owed = calls.map(call => (call.row, call.change()))
  prove every call in calls { call_from(calls, call.row) == call }
  prove every it in owed { paid.has(it) }
  same_items_once_each(paid, owed)
  prove paid.sum(it => it.1) == sent.values().sum()
  prove calls.sum(call => call.change()) + calls.sum(call => call.people * call.fare)
    == calls.sum(call => call.tender.cents)
}

proof fn marking_matches_the_answers(
  calls: [Call],
  sent: Sent,
  total: Amount?,
  was_repeated: Bool,
) {
  spec marking = mark(calls, sent, total, was_repeated: was_repeated)
  claim marking.has_mix_up() == has_mix_up(calls, sent)
  claim marking.counts_against(:memory) == has_memory_slip(calls, sent, total)
  claim if any row: Row { got_bad_sum(calls, sent, row) } { marking.counts_against(:sums) }
  claim if not has_mix_up(calls, sent) {
    marking.counts_against(:sums) == has_bad_sum(calls, sent, total)
      and marking.has_good_sum() == any row: Row { sent.has(row) and got_its_due(calls, sent, row) }
  }

  prove every row: Row { row_matches(calls, sent, row) } by {
    verdict_matches_the_answer(calls, sent, row)
  }

  if not has_mix_up(calls, sent) { total_matches_the_answer(calls, sent, total) }
}

spec fn row_matches(calls: [Call], sent: Sent, row: Row) -> Bool {
  verdict = change.judge(calls, sent, row)
  (verdict is some(:wrong_row(_))) == got_anothers_change(calls, sent, row)
    and (verdict == :bad_sum) == got_bad_sum(calls, sent, row)
    and (verdict is none | some(:right)) == got_its_due(calls, sent, row)
    and (verdict == :right) == (sent.has(row) and got_its_due(calls, sent, row))
    and (if verdict is some(:sent_elsewhere(receiver)) {
      got_anothers_change(calls, sent, receiver)
    })
}

proof fn verdict_matches_the_answer(calls: [Call], sent: Sent, row: Row) {
  claim row_matches(calls, sent, row)
}

proof fn total_matches_the_answer(calls: [Call], sent: Sent, total: Amount?) {
  require not has_mix_up(calls, sent)

  spec verdict = driver.judge_total(calls, sent, total)
  claim (verdict is :bad_sum | :miscounted(_))
    == (total is some(cents) and is_new_mistake(calls, sent, cents))
  claim if verdict is :bad_sum | :miscounted(_) and total is some(cents) {
    (verdict is :miscounted(_)) == is_whole_fares(calls, cents)
  }

  prove every call in calls {
    (change.judge(calls, sent, call.row) != :forgotten) == sent.has(call.row)
  } by {
    verdict_matches_the_answer(calls, sent, call.row)
  }

  prove driver.remembered(calls, none, sent) == calls.filter(call => sent.has(call.row))
}

// Everything that's known about a stop once the player has answered.
import ./books { Books }
import ./call { Call, Row }
import ./change { Verdict, judge }
import ./debt { Debt }
import ./driver { DriverVerdict, judge_total }
import ./ledger { Ledger, Owed }
import ./lists { same_items_once_each }
import ./mistake { Mistake, Skill }
import ./money { Amount }

// All that a stop is marked on. A total of none means that the player lost count.
pub data Attempt { ledger: Ledger, total: Amount?, was_repeated: Bool }

pub data Mark { key row: Row, owed: Owed, sent: Amount?, verdict: Verdict }

pub data Marking {
  // These run from the front of the taxi to the back.
  marks: List<Mark>,
  total: Amount?,
  total_verdict: DriverVerdict,
  // These cover this stop's calls, and not the old debt.
  books: Books,
  old_debt: Debt?,
  was_repeated: Bool,
}

pub fn mark(attempt: Attempt) -> Marking {
  spec ledger = attempt.ledger

  // Each mark is what `judge` gave, beside what that row is owed and the amount that it really got.
  claim every marked in result.marks {
    judge(ledger, marked.row) == marked.verdict
      and marked.owed == ledger.owed_to(marked.row)
      and marked.sent == ledger.sent.get(marked.row)
  }

  claim every marked in result.marks {
    if marked.owed is :change(call) { ledger.calls.has(call) }
  }

  // No row is marked twice, and none that was judged is left out.
  claim every later in 0..result.marks.size {
    every earlier in 0..later {
      Int(result.marks[earlier].row) < Int(result.marks[later].row)
    }
  }

  claim every row: Row {
    if judge(ledger, row) is some(verdict) {
      any marked in result.marks { marked.row == row and marked.verdict == verdict }
    }
  }

  claim result.total == attempt.total and result.total_verdict == judge_total(ledger, attempt.total)
  claim result.books == Books.of(ledger.calls) and result.was_repeated == attempt.was_repeated
  claim result.old_debt == ledger.old_debt

  Marking {
    marks: Row.all.filter_map(row => mark_row(attempt.ledger, row)),
    total: attempt.total,
    total_verdict: judge_total(attempt.ledger, attempt.total),
    books: Books.of(attempt.ledger.calls),
    old_debt: attempt.ledger.old_debt,
    was_repeated: attempt.was_repeated,
  }
}

// If no row has paid twice, the review has every call once, and its debts add up to its books.
pub proof fn marks_match_the_books(attempt: Attempt) {
  spec calls = attempt.ledger.calls

  require calls.all_distinct(call => call.row)

  spec marking = mark(attempt)
  claim is_permutation(marking.calls_asked_about(), calls)
  claim every call in calls { marking.calls_asked_about().count_of(call) == 1 }
  claim marking.calls_asked_about().sum(call => call.change()) == marking.books.owed

  calls_are_distinct(marking.marks)
  same_items_once_each(marking.calls_asked_about(), calls)
}

proof fn calls_are_distinct(marks: [Mark]) {
  require marks.all_distinct(marked => marked.row)
  require every marked in marks {
    if marked.owed is :change(call) { call.row == marked.row }
  }

  claim marks.filter_map(marked => marked.owed.call()).all_distinct(call => call.row)

  if marks.size > 0 { calls_are_distinct(marks[..marks.size - 1]) }
}

// The review also asks about any old debt, but that has no call.
pub spec fn Marking.calls_asked_about(self) -> [Call] {
  @marks.filter_map(marked => marked.owed.call())
}

fn mark_row(ledger: Ledger, row: Row) -> Mark? {
  verdict = try judge(ledger, row)
  Mark { row, owed: ledger.owed_to(row), sent: ledger.sent.get(row), verdict }
}

pub fn Marking.mark_for(self, row: Row) -> Mark? { @marks.first_where(marked => marked.row == row) }

pub fn Marking.mistakes(self) -> List<Mistake> {
  // The tally has each mistake of the review once.
  claim every kind: Mistake {
    result.count(it => it == kind)
      == @marks.count(marked => change.mistake_in(marked.verdict) == kind)
        + if driver.mistake_in(@total_verdict) == kind { 1 } else { 0 }
  }

  var mistakes = @marks.filter_map(marked => change.mistake_in(marked.verdict))
  if driver.mistake_in(@total_verdict) is some(mistake) { mistakes.push(mistake) }
  mistakes
}

pub fn Marking.counts_against(self, skill: Skill) -> Bool {
  @marks.any(marked => change.mistake_in(marked.verdict)?.skill == skill)
    or driver.mistake_in(@total_verdict)?.skill == skill
}

// Whether some row got change that was right for another.
pub fn Marking.has_mix_up(self) -> Bool { @marks.any(marked => marked.verdict is :wrong_row(_)) }

// Whether some group's change was worked out right, wherever it went. An old debt is only recalled.
pub fn Marking.has_good_sum(self) -> Bool {
  @marks.any(marked => match marked.verdict {
    :right => marked.owed is :change(_)
    :wrong_row(owner) => @old_debt?.row != owner
    else => false
  })
}

import ./samples { first_call, ledger_of, marking_of, two_calls }

test "the rows that paid or got money are marked from front to back" {
  marking = marking_of(ledger_of(two_calls, [(:third, 64), (:first, 25)]), 6000)
  expect marking.marks.map(marked => marked.row) == [:first, :third, :back]
  expect marking.marks[0]
    == Mark { row: :first, owed: :change(first_call), sent: 2500, verdict: :bad_sum }
  expect marking.mistakes() == [:bad_sum, :wrong_row]
}

test "the driver's total is one more chance of a mistake" {
  ledger = ledger_of(two_calls, [(:back, 64), (:first, 26)])
  expect marking_of(ledger, 6000).mistakes() == []
  expect marking_of(ledger, 4800).mistakes() == [:miscount]
}

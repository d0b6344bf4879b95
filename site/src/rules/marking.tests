import ./samples { first_call, sent_in_rands, two_calls }

test "the rows that paid or got money are marked from front to back" {
  marking = mark(two_calls, sent_in_rands([(:third, 64), (:first, 25)]), 6000)
  expect marking.marks.map(marked => marked.row) == [:first, :third, :back]
  expect marking.marks[0] == Mark { row: :first, call: first_call, sent: 2500, verdict: :bad_sum }
  expect marking.mistakes() == [:bad_sum, :wrong_row]
}

test "the driver's total is one more chance of a mistake" {
  sent = sent_in_rands([(:back, 64), (:first, 26)])
  expect mark(two_calls, sent, 6000).mistakes() == []
  expect mark(two_calls, sent, 4800).mistakes() == [:miscount]
}

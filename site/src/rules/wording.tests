import ./money { Amount }
import ./progress { Progress }
import ./samples { back_call, ledger_of, marking_of, next_ledger, two_calls }

// The back row paid for three with R100, and is owed R64. The driver should hold R60.
fn words_for(row: Row, amounts: [(Row, Int)]) -> (Text, Text) {
  marked = marking_of(ledger_of(two_calls, amounts), 6000).mark_for(row) else panic("not marked")
  (reaction(marked), explain(marked))
}

fn total_words(total: Amount?) -> Text {
  explain_total(marking_of(ledger_of(two_calls, [(:back, 63), (:first, 26)]), total))
}

test "the working is written out" {
  expect working(back_call) == "R100 − 3 × R12 = R64"
  expect working(Call { ..back_call, people: 1, fare: 2150 }) == "R100 − R21.50 = R78.50"
  expect total_working(marking_of(ledger_of(two_calls, [(:front, 1)]), none), 1200)
    == "5 × R12 = R60"
}

test "each row's mistake is put in words" {
  expect words_for(:back, [(:back, 54)])
    == ("This is R10 short!", "You sent R54, which is R10 short.")
  expect words_for(:back, [(:back, 65)]).1 == "You sent R65, which is R1 too much."
  expect words_for(:back, [(:back, 88)])
    == ("I paid for 3, not 1!", "You sent R88, which would be right for 1 person.")
  expect words_for(:back, [(:back, 14)])
    == ("I gave you a hundred!", "You sent R14, which would be right from fifty.")
  expect words_for(:first, [(:first, 64)]).1 == "You sent R64, which is the back row’s change."
  expect words_for(:back, [(:first, 64)]).1 == "Your sum was right, but it went to the first row."
  expect words_for(:front, [(:front, 7)]).1 == "You sent R7, but nobody here was owed anything."
}

test "each mistake in the driver's total is put in words" {
  expect total_words(6100) == "You said R61, which follows from the change that you sent."
  expect total_words(4800) == "You said R48, which would be right for 4 people."
  expect total_words(5950) == "You said R59.50, which is R0.50 short."
  expect total_words(none) == "You lost count."
}

fn headline_for(amounts: [(Row, Int)]) -> Text {
  headline(marking_of(ledger_of(two_calls, amounts), 6000))
}

test "the headline says which kinds of mistake there were" {
  expect headline_for([(:back, 64), (:first, 26)]) == "Right to the cent"
  expect headline_for([(:back, 63), (:first, 26)]) == "You remembered, but a sum slipped"
  expect headline_for([(:back, 64)]) == "Good sums, but memory slipped"
  expect headline_for([]) == "Memory slipped"
  expect headline_for([(:back, 63)]) == "A slip of each kind"
}

fn words_for_old_debt(amounts: [(Row, Int)]) -> (Text, Text) {
  marked = marking_of(next_ledger(amounts), 6000).mark_for(:back) else panic("not marked")
  (reaction(marked), explain(marked))
}

test "a mistake with an old debt is put in words, and none of them speaks of a sum" {
  expect words_for_old_debt([(:back, 76)])
    == ("This is R12 too much!", "You sent R76, which is R12 too much.")
  expect words_for_old_debt([(:second, 64)])
    == ("Hey, that’s my change!", "You remembered the amount, but it went to the second row.")
  expect words_for_old_debt([]) == ("You forgot the back row!", "You sent nothing back.")
}

test "a total that's out by the old debt is put in words" {
  ledger = next_ledger([(:first, 16), (:third, 14), (:back, 64)])
  marking = marking_of(ledger, 12_400)
  expect total_working(marking, 1200) == "5 × R12 = R60"
  expect explain_total(marking)
    == "You said R124, which is R64 too much. The old debt doesn’t change the fares."
}

// This is the stop that README.md works through.
test "each row reacts to what it got, and one that neither paid nor got anything says nothing" {
  calls = two_calls + [Call { row: :front, people: 1, fare: 1200, tender: :twenty }]
  marking = marking_of(ledger_of(calls, [(:front, 8), (:back, 8), (:third, 7)]), 7200)
  expect marking.marks.map(marked => (marked.row, reaction(marked))) == [
    (:front, "Dankie, my kind."),
    (:first, "Uxolo, my change?"),
    (:third, "What’s this for?"),
    (:back, "This isn’t mine!"),
  ]
  expect headline(marking) == "Good sums, but memory slipped"
  expect marking.mistakes() == [:forgotten, :wrong_row, :wrong_row]
  expect (marking.books.handed, marking.books.fares, marking.books.owed) == (17_000, 7200, 9800)
  expect Progress { sums: 2, memory: 4 }.after(marking) == Progress { sums: 3, memory: 3 }
}

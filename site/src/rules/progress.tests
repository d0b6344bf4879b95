import ./call { Call, Row }
import ./ledger { Ledger }
import ./marking { Attempt, mark }
import ./money { Amount }
import ./samples { back_debt, ledger_of, marking_of, next_ledger, sent_in_rands, two_calls }

const middling = Progress { sums: 6, memory: 4 }

// Returns how far the sums and the memory move. The right answers are R64, R26 and R60.
fn moves(amounts: [(Row, Int)], total: Amount? = 6000, was_repeated: Bool = false) -> (Int, Int) {
  later =
    middling.after(mark(Attempt { ledger: ledger_of(two_calls, amounts), total, was_repeated }))
  (later.sums - middling.sums, later.memory - middling.memory)
}

test "a clean stop raises both" { expect moves([(:back, 64), (:first, 26)]) == (1, 1) }

test "a bad sum lowers only the sums" {
  expect moves([(:back, 63), (:first, 26)]) == (-1, 1)
  expect moves([(:back, 64), (:first, 26)], total: 6100) == (-1, 1)
}

test "a forgotten row, a miscount, a wrong note or a lost count lowers only the memory" {
  expect moves([(:back, 64)]) == (1, -1)
  expect moves([(:back, 76), (:first, 26)]) == (1, -1)
  expect moves([(:back, 14), (:first, 26)]) == (1, -1)
  expect moves([(:back, 64), (:first, 26)], total: none) == (1, -1)
}

test "taking a hundred and fifty for a hundred and twenty lowers only the memory" {
  calls: List<Call> = [
    Call { row: :third, people: 2, fare: 2750, tender: :hundred },
    Call { row: :back, people: 4, fare: 2750, tender: :hundred_and_fifty },
  ]
  marking = marking_of(ledger_of(calls, [(:third, 45), (:back, 10)]), 16_500)
  expect middling.after(marking) == Progress { sums: 7, memory: 3 }
}

test "both fall when there's a mistake of each kind" { expect moves([(:back, 63)]) == (-1, -1) }

test "the right change at the wrong row never lowers the sums, even beside a bad sum" {
  expect moves([(:back, 26), (:first, 64)]) == (1, -1)
  expect moves([(:back, 25), (:first, 64)]) == (0, -1)
  expect moves([(:front, 64)], total: 100) == (0, -1)
}

test "sending nothing says nothing about the sums" { expect moves([], total: none) == (0, -1) }

test "hearing the calls again earns no memory step, and excuses no mistake" {
  expect moves([(:back, 64), (:first, 26)], was_repeated: true) == (1, 0)
  expect moves([(:back, 64)], was_repeated: true) == (1, -1)
}

test "two steps make a level" {
  expect (Progress {}.sums_level(), Progress {}.memory_level()) == (1, 2)
  expect (Progress { sums: 1, memory: 1 }.sums_level(), Progress { memory: 1 }.memory_level())
    == (1, 1)
  expect (Progress { sums: 15 }.sums_level(), Progress { memory: 9 }.memory_level()) == (8, 5)
}

test "choosing one level leaves the other alone" {
  expect middling.with_level(:sums, 8) == Progress { sums: 14, memory: 4 }
  expect middling.with_level(:memory, 1) == Progress { sums: 6, memory: 0 }
  expect middling.with_level(:memory, each(0, 6)) == middling
}

test "counting one person too many in a full taxi doesn't make the sums easier" {
  calls = Row.all.map(row => Call { row, people: row.seats, fare: 1700, tender: :hundred })
  ledger = ledger_of(calls, [(:front, 66), (:first, 49), (:second, 49), (:third, 49), (:back, 32)])
  marking = marking_of(ledger, 16 * 1700)
  expect marking.mistakes() == [:miscount]
  expect middling.after(marking) == Progress { sums: 7, memory: 3 }
}

// The right answers are R16, R14 and the back row's old R64.
fn moves_with_old_debt(amounts: [(Row, Int)]) -> (Int, Int) {
  later = middling.after(marking_of(next_ledger(amounts), 6000))
  (later.sums - middling.sums, later.memory - middling.memory)
}

test "an old debt that's misremembered or forgotten lowers only the memory" {
  expect moves_with_old_debt([(:first, 16), (:third, 14), (:back, 64)]) == (1, 1)
  expect moves_with_old_debt([(:first, 16), (:third, 14), (:back, each(54, 76))]) == (1, -1)
  expect moves_with_old_debt([(:first, 16), (:third, 14)]) == (1, -1)
}

test "recalling an old debt doesn't raise the sums, wherever it goes" {
  expect moves_with_old_debt([(each(Row.all), 64)]) == (0, -1)
}

test "nor does it if a new debt happens to be the same amount" {
  calls: List<Call> = [Call { row: :first, people: 3, fare: 1200, tender: :hundred }]
  sent = sent_in_rands([(each(Row.second, Row.back), 64)])
  ledger = Ledger { calls, old_debt: back_debt, sent }
  expect middling.after(marking_of(ledger, 3600)).sums == middling.sums
}

test "a new sum that goes to the waiting row is still a good sum" {
  expect moves_with_old_debt([(:back, 16)]) == (1, -1)
}

test "an old debt at the wrong row holds the sums beside a bad sum" {
  expect moves_with_old_debt([(:first, 26), (:second, 64), (:third, 14)]) == (0, -1)
}

import ./call { Row }
import ./debt { Debt }
import ./samples { ledger_of, next_ledger, sent_in_rands, two_calls }

// R150 came forward, and five people paid R60 in fares.
fn verdict(rands: Int, amounts: [(Row, Int)]) -> DriverVerdict {
  judge_total(ledger_of(two_calls, amounts), Amount.of(rands * 100))
}

const right_change: List<(Row, Int)> = [(:back, 64), (:first, 26)]

test "the driver holds the fares, whatever change was sent" {
  expect verdict(60, right_change) == :right
  expect verdict(60, [(:back, 1)]) == :right
}

test "a whole number of fares is a miscount, if the taxi could hold that many" {
  expect verdict(48, right_change) == :miscounted(4)
  expect verdict(180, right_change) == :miscounted(15)
  expect verdict(192, right_change) == :bad_sum
}

test "with more rows paying, a miscount can be as many as four people to a row" {
  calls = Row.all.map(row => Call { row, people: 2, fare: 1700, tender: :hundred })
  ledger = ledger_of(calls, calls.map(call => (call.row, 66)))
  expect judge_total(ledger, 20 * 1700) == :miscounted(20)
  expect judge_total(ledger, 21 * 1700) == :bad_sum
}

test "a total that carries on from wrong change isn't a new mistake" {
  expect verdict(61, [(:back, 63), (:first, 26)]) == :follows_on
  expect verdict(36, [(:back, 64)]) == :follows_on
  expect verdict(86, [(:back, 64)]) == :follows_on
}

test "any other total is a bad sum" { expect verdict(each(61, 50, 150), right_change) == :bad_sum }

test "losing count isn't a bad sum" {
  expect mistake_in(judge_total(ledger_of(two_calls, []), none)) == :forgotten
}

// R90 came forward, of which R60 is fares. Its change is right, and the back row is owed R64 too.
fn verdict_with_old_debt(rands: Int, repaid: [(Row, Int)]) -> DriverVerdict {
  ledger = next_ledger([(Row.first, 16), (Row.third, 14)] + repaid)
  judge_total(ledger, Amount.of(rands * 100))
}

test "an old debt is no part of the total, and one that's out by just that is misremembered" {
  expect verdict_with_old_debt(60, [(:back, 64)]) == :right
  expect verdict_with_old_debt(124, [(:back, 64)]) == :misremembered
  expect verdict_with_old_debt(96, [(:back, 64)]) == :miscounted(8)
  expect verdict_with_old_debt(each(70, 123, 125), [(:back, 64)]) == :bad_sum
}

test "a total that's over or under by the old debt is misremembered, even if it's whole fares" {
  calls: List<Call> = [Call { row: :back, people: 3, fare: 2500, tender: :hundred }]
  sent = sent_in_rands([(:back, 25), (:first, 50)])
  ledger = Ledger { calls, old_debt: Debt { row: :first, cents: 5000 }, sent }
  expect judge_total(ledger, Amount(each(2500, 12_500))) == :misremembered
}

test "for a total that follows on, the old debt is money from its row" {
  expect verdict_with_old_debt(70, [(:back, 54)]) == :follows_on
  expect verdict_with_old_debt(124, []) == :follows_on
  expect verdict_with_old_debt(124, [(:back, 54)]) == :misremembered
  expect verdict_with_old_debt(each(6, 114), [(:back, 54)]) == :bad_sum
}

test "the old debt is among the remembered money unless its row was forgotten" {
  repaid: List<(Row, Int)> = each([], [(:back, 64)], [(:second, 64)])
  ledger = next_ledger([(Row.first, 16)] + repaid)
  expect judge_total(ledger, 2400) == :follows_on
}

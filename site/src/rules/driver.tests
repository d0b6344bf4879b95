import ./call { Row }
import ./samples { sent_in_rands, two_calls }

// R150 came forward, and five people paid R60 in fares.
fn verdict(rands: Int, amounts: [(Row, Int)]) -> DriverVerdict {
  judge_total(two_calls, sent_in_rands(amounts), Amount.of(rands * 100))
}

const right_change: List<(Row, Int)> = [(:back, 64), (:first, 26)]

test "the driver holds the fares, whatever change was sent" {
  expect verdict(60, right_change) == :right
  expect verdict(60, [(:back, 1)]) == :right
}

test "a whole number of fares is a miscount, if the taxi could hold that many" {
  expect verdict(48, right_change) == :miscounted(4)
  expect verdict(180, right_change) == :miscounted(15)
  expect verdict(192, right_change) == :bad_sum
}

test "with more rows paying, a miscount can be as many as four people to a row" {
  calls = Row.all.map(row => Call { row, people: 2, fare: 1700, tender: :hundred })
  sent = Map.of(calls, call => (call.row, Amount(6600)))
  expect judge_total(calls, sent, 20 * 1700) == :miscounted(20)
  expect judge_total(calls, sent, 21 * 1700) == :bad_sum
}

test "a total that carries on from wrong change isn't a new mistake" {
  expect verdict(61, [(:back, 63), (:first, 26)]) == :follows_on
  expect verdict(36, [(:back, 64)]) == :follows_on
  expect verdict(86, [(:back, 64)]) == :follows_on
}

test "any other total is a bad sum" { expect verdict(each(61, 50, 150), right_change) == :bad_sum }

test "losing count isn't a bad sum" {
  expect mistake_in(judge_total(two_calls, Map(), none)) == :forgotten
}

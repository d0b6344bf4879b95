import ./samples { back_call, ledger_of, next_ledger, two_calls }

fn verdict(row: Row, amounts: [(Row, Int)]) -> Verdict? {
  judge(ledger_of(two_calls, amounts), row)
}

test "the right change at the right row is right, and a row with no debt isn't judged" {
  expect verdict(:back, [(:back, 64), (:first, 26)]) == :right
  expect verdict(:first, [(:back, 64), (:first, 26)]) == :right
  expect verdict(:front, [(:back, 64), (:first, 26)]) is none
}

test "an amount that fits no call is a bad sum" {
  expect verdict(:back, [(:back, each(63, 65, 66, 1, 100))]) == :bad_sum
}

test "one cent out is wrong" {
  sent = Map.of([6401], cents => (Row.back, Amount(cents)))
  expect judge(Ledger { calls: two_calls, old_debt: none, sent }, :back) == :bad_sum
}

test "a dropped borrow is a bad sum, even where another note would explain it" {
  call = Call { row: :back, people: 2, fare: 1200, tender: :forty }
  expect judge(ledger_of([call], [(:back, 26)]), :back) == :bad_sum
}

test "with two from forty, only an answer that isn't just R10 out counts against memory" {
  calls: List<Call> = [Call { row: :first, people: 2, fare: 1200, tender: :forty }]
  expect judge(ledger_of(calls, [(:first, 16)]), :first) == :right
  expect judge(ledger_of(calls, [(:first, 26)]), :first) == :bad_sum
  expect judge(ledger_of(calls, [(:first, 76)]), :first) == :wrong_note(:hundred)
  expect judge(ledger_of(calls, [(:first, 28)]), :first) == :miscounted(1)
}

test "change for five people is a bad sum, and so is the whole note" {
  calls: List<Call> = [Call { row: :back, people: 4, fare: 1700, tender: :hundred }]
  expect judge(ledger_of(calls, [(:back, 32)]), :back) == :right
  expect judge(ledger_of(calls, [(:back, each(15, 100))]), :back) == :bad_sum
}

test "the right change for a different number of people is a miscount" {
  expect verdict(:back, [(:back, 76)]) == :miscounted(2)
  expect verdict(:back, [(:back, 52)]) == :miscounted(4)
}

test "the right change from a different note is a wrong note" {
  expect verdict(:back, [(:back, 14)]) == :wrong_note(:fifty)
  expect verdict(:first, [(:first, 176)]) == :wrong_note(:two_hundred)
}

test "unusual money is only a wrong note if someone handed it forward" {
  seventy = Call { row: :front, people: 1, fare: 1200, tender: :seventy }
  expect judge(ledger_of([back_call], [(:back, 34)]), :back) == :bad_sum
  expect judge(ledger_of([back_call, seventy], [(:back, 34)]), :back) == :wrong_note(:seventy)
}

test "a hundred and fifty that's taken for a hundred and twenty is a wrong note" {
  calls: List<Call> = [
    Call { row: :third, people: 2, fare: 2750, tender: :hundred },
    Call { row: :back, people: 4, fare: 2750, tender: :hundred_and_fifty },
  ]
  expect judge(ledger_of(calls, [(:back, 10)]), :back) == :wrong_note(:hundred_and_twenty)
  expect judge(ledger_of(calls, [(:back, each(20, 30, 50))]), :back) == :bad_sum
}

test "so is the other way round, but not at a row that paid neither" {
  calls: List<Call> = [
    Call { row: :back, people: 4, fare: 2850, tender: :hundred_and_twenty },
    Call { row: :third, people: 2, fare: 2850, tender: :two_hundred },
  ]
  ledger = ledger_of(calls, [(:back, 36), (:third, 93)])
  expect judge(ledger, :back) == :wrong_note(:hundred_and_fifty)
  expect judge(ledger, :third) == :bad_sum
}

test "another row's change and a miscount both come before that wrong note" {
  paid = Call { row: :back, people: 4, fare: 2750, tender: :hundred_and_fifty }
  other = Call { row: :third, people: 2, fare: 3000, tender: :seventy }
  expect judge(ledger_of([paid, other], [(:back, 10)]), :back) == :wrong_row(:third)
  two = Call { ..paid, people: 2, fare: 1500 }
  expect judge(ledger_of([two], [(:back, 90)]), :back) == :miscounted(4)
}

test "a row that gets nothing is forgotten" { expect verdict(:first, [(:back, 64)]) == :forgotten }

test "change that goes astray is traced from both ends" {
  expect verdict(:third, [(:third, 64)]) == :wrong_row(:back)
  expect verdict(:back, [(:third, 64)]) == :sent_elsewhere(:third)
  expect verdict(:first, [(:third, 64)]) == :forgotten
}

test "two rows can get each other's change" {
  expect verdict(:back, [(:back, 26), (:first, 64)]) == :wrong_row(:first)
  expect verdict(:first, [(:back, 26), (:first, 64)]) == :wrong_row(:back)
}

test "the same change sent twice is a wrong row the second time" {
  expect verdict(:first, [(:back, 64), (:first, 64)]) == :wrong_row(:back)
}

test "an amount that fits two mistakes is a wrong row" {
  calls = [back_call, Call { row: :first, people: 2, fare: 1200, tender: :hundred }]
  expect judge(ledger_of(calls, [(:first, 64)]), :first) == :wrong_row(:back)
  expect judge(ledger_of(calls, [(:first, 64), (:back, 64)]), :first) == :wrong_row(:back)
}

test "of two rows that are owed the same, the one that gets nothing is forgotten" {
  calls = [back_call, Call { ..back_call, row: :first }]
  expect judge(ledger_of(calls, [(:back, 64)]), :first) == :forgotten
}

test "any other money for a row that never paid isn't owed" {
  expect verdict(:front, [(:front, 7)]) == :not_owed
}

fn verdict_with_old_debt(row: Row, amounts: [(Row, Int)]) -> Verdict? {
  judge(next_ledger(amounts), row)
}

test "an old debt can be right, forgotten, or paid with another row's change" {
  expect verdict_with_old_debt(:back, [(:back, 64)]) == :right
  expect verdict_with_old_debt(:back, [(:first, 16)]) == :forgotten
  expect verdict_with_old_debt(:back, [(:back, 14)]) == :wrong_row(:third)
}

test "any other amount for an old debt is misremembered, even one that its call would explain" {
  expect verdict_with_old_debt(:back, [(:back, each(54, 76, 164, 63, 1))]) == :misremembered
}

test "an old debt that goes astray is a wrong row, whether or not that row called" {
  receiver = each(Row.first, Row.second)
  expect verdict_with_old_debt(receiver, [(receiver, 64)]) == :wrong_row(:back)
  expect verdict_with_old_debt(:back, [(receiver, 64)]) == :sent_elsewhere(receiver)
  expect verdict_with_old_debt(receiver, [(receiver, 64), (:back, 64)]) == :wrong_row(:back)
}

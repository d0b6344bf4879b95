import ./samples { back_call, back_debt, first_call }

test "the row that's owed most waits, whenever it called" {
  expect debt_to_wait([first_call, back_call]) == back_debt
  expect debt_to_wait([back_call, first_call]) == back_debt
}

test "a tie goes to the row nearer the front, and R50 is the least that waits" {
  rows = each([Row.first, Row.third], [Row.third, Row.first])
  at_25 = rows.map(row => Call { row, people: 2, fare: 2500, tender: :hundred })
  expect debt_to_wait(at_25) == Debt { row: :first, cents: 5000 }
  expect debt_to_wait(at_25.map(call => Call { ..call, fare: 2510 })) is none
}

test "a lone row never waits" {
  expect debt_to_wait([Call { ..back_call, people: 1 }]) is none and debt_to_wait([]) is none
}

test "a waiting row says what it's owed, to the cent" {
  expect Debt { row: :back, cents: 5630 }.words() == "You owe me R56.30"
}

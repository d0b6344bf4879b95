import ../player { number_in }

test "three from a hundred, at R18.50 each" {
  call = Call { row: :back, people: 3, fare: 1850, tender: :hundred }
  expect call.words() == "Three from a hundred"
  expect (call.handed(), call.fares(), call.change()) == (10_000, 5550, 4450)
}

test "every call says the people and the money that it's marked on" {
  for tender in Tender.all {
    for people in 1..=4 {
      (count, money) = Call { row: :back, people, fare: 100, tender }.words().cut_text(" from ")
      expect number_in(count) == people
        and money.map(words => number_in(words) * 100) == tender.cents
    }
  }
}

test "the notes add up to the money that's called" (tender: Tender) {
  expect tender.notes().sum() * 100 == tender.cents
}

test "money comes in as few notes as it can" {
  expect Tender.forty.notes() == [20, 20]
  expect Tender.hundred_and_fifty.notes() == [100, 50]
}

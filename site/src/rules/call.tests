test "three from a hundred, at R18.50 each" {
  call = Call { row: :back, people: 3, fare: 1850, tender: :hundred }
  expect call.words() == "Three from a hundred"
  expect (call.handed(), call.fares(), call.change()) == (10_000, 5550, 4450)
}

test "the notes add up to the money that's called" (tender: Tender) {
  expect tender.notes().sum() * 100 == tender.cents
}

test "money comes in as few notes as it can" {
  expect Tender.forty.notes() == [20, 20]
  expect Tender.hundred_and_fifty.notes() == [100, 50]
}

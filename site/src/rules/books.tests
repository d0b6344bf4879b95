test "the books add up each group's money" {
  books = Books.of([
    Call { row: :back, people: 3, fare: 1850, tender: :hundred },
    Call { row: :front, people: 1, fare: 1850, tender: :twenty },
  ])
  expect (books.handed, books.fares, books.owed) == (12_000, 7400, 4600)
}

test "with no calls there is no money" {
  books = Books.of([])
  expect (books.handed, books.fares, books.owed) == (0, 0, 0)
}

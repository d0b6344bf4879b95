fn forget_everyone(edit trip: Trip) {
  while trip.stop.stage is :listening { trip.stop.finish_turn() }
  trip.stop.finish_change()
  _ = trip.stop.tell_driver(none)
}

test "the taxi doesn't drive on until the stop is marked" (seed: Int) {
  var trip = Trip(seed, Progress {})
  trip.drive_on(Progress {})
  expect trip.earlier.is_empty() and trip.markings().is_empty()
}

test "each stop follows the levels, at one fare, and there are only four" (seed: Int) {
  var trip = Trip(seed, Progress { sums: 15, memory: 0 })
  for memory in [2, 4, 8, 0] {
    forget_everyone(edit trip)
    trip.drive_on(Progress { sums: 0, memory })
  }

  expect trip.route.destination() == "Atlantis" and trip.is_at_last_stop()
  expect trip.markings().map(marking => marking.marks.size) == [1, 2, 3, 5]
  expect trip.stop.earshot.heard.all(call => call.fare == trip.fare)

  // Eleven rows were forgotten, and the driver's total four times.
  expect trip.mistakes() == List.filled(15, Mistake.forgotten)
  expect trip.books().handed == trip.markings().sum(marking => marking.books.handed)
}

import ./call { Call }
import ./cash_up { debts_paid_right, mistakes_of }
import ./dealer { Turn }
import ./money { Amount }
import ./progress { Progress }
import ./samples { next_calls }
import ./trips { Slip, front_call, in_rands, play, redeal, second_call, three_calls, three_debts }
import ./wording { bag_count }

// The four stops' change is R8, R26, R16 and R38, and R8 and R14.
const calls_to_count: List<List<Call>> = [
  [front_call],
  [second_call],
  [next_calls[0], Call { row: :back, people: 1, fare: 1200, tender: :fifty }],
  [front_call, next_calls[1]],
]

// Plays a whole trip with these calls and slips. Any latecomer calls at the last stop.
fn trip_with(
  slips: [Slip],
  calls: [List<Call>] = calls_to_count,
  latecomer: Turn? = none,
  wrong_first_total: Amount? = none,
  runs_short: Bool = false,
) -> Trip {
  var trip = Trip(1, three_debts, runs_short: runs_short)
  for index, at_stop in calls {
    redeal(edit trip, at_stop, latecomer: if index == 3 { latecomer } else { none })
    _ = play(
      edit trip,
      slips: slips,
      wrong_total: if index == 0 { wrong_first_total } else { none },
    )
    trip.drive_on(three_debts)
  }

  trip
}

test "the bag balances when every answer is right" {
  trip = trip_with([])
  expect in_rands(books_of(trip)) == [230, 120, 110]
  expect bag_count(trip) == "You sent back R110, so the bag balances."
}

const ten_too_much = Slip { at: 2, row: :second, sent: 3600 }

test "too much change leaves the bag short, and the books as they were" {
  trip = trip_with([ten_too_much])
  expect bag_count(trip) == "You sent back R120, so the bag is R10 short."
  expect in_rands(books_of(trip)) == [230, 120, 110]
}

test "too little change leaves the bag over" {
  forgotten = Slip { at: 4, row: :third, sent: none }
  expect bag_count(trip_with([forgotten])) == "You sent back R96, so the bag is R14 over."
  expect bag_count(trip_with([ten_too_much, forgotten]))
    == "You sent back R106, so the bag is R4 over."
  expect bag_count(trip_with([Slip { ..forgotten, sent: 1350 }]))
    == "You sent back R109.50, so the bag is R0.50 over."
}

test "money at a wrong row, or at one that never paid, has left the bag" {
  swapped =
    trip_with([Slip { at: 4, row: :front, sent: 1400 }, Slip { at: 4, row: :third, sent: 800 }])
  expect bag_count(swapped) == "You sent back R110, so the bag balances."
  expect debts_paid_right(swapped) == [true, true, true, true, false, false]
  expect bag_count(trip_with([Slip { at: 4, row: :second, sent: 800 }]))
    == "You sent back R118, so the bag is R8 short."
}

test "the bag doesn't count what was replaced, taken back or told to the driver" {
  slips = [
    Slip { at: 1, row: :front, sent: 8000 },
    Slip { at: 1, row: :front, sent: 800 },
    Slip { at: 1, row: :back, sent: 500 },
    Slip { at: 1, row: :back, sent: none },
  ]
  expect bag_count(trip_with(slips, wrong_first_total: 2000))
    == "You sent back R110, so the bag balances."
}

test "a latecomer who gets nothing leaves the bag over" {
  late = Turn { call: Call { row: :back, people: 1, fare: 1200, tender: :fifty } }
  trip = trip_with([Slip { at: 4, row: :back, sent: none }], latecomer: late)
  expect in_rands(books_of(trip)) == [280, 132, 148]
  expect bag_count(trip) == "You sent back R110, so the bag is R38 over."
}

test "a shortage can be more than the driver's takings" {
  expect bag_count(trip_with([Slip { at: 4, row: :front, sent: 999_900 }]))
    == "You sent back R10101, so the bag is R9991 short."
}

// The back row's R64 waits at the first stop. The trip's change is R98 + R30 + R8 + R8, or R144.
const calls_with_a_wait: List<List<Call>> = [three_calls, next_calls, [front_call], [front_call]]

fn bag_after_waiting(slips: [Slip]) -> Text {
  bag_count(trip_with(slips, calls: calls_with_a_wait, runs_short: true))
}

test "a row that has to wait gets nothing until the next stop, whatever it was sent" {
  sent: Amount? = each(some(6400), some(5400), some(999_900), none)
  first = Slip { at: 1, row: :back, sent }
  expect bag_after_waiting([first]) == "You sent back R144, so the bag balances."
  expect bag_after_waiting([first, Slip { at: 2, row: :back, sent: 7600 }])
    == "You sent back R156, so the bag is R12 short."
  expect bag_after_waiting([first, Slip { at: 2, row: :back, sent: none }])
    == "You sent back R80, so the bag is R64 over."
}

test "while one row waits, what the others hold still leaves the bag, even the same amount" {
  expect bag_after_waiting([Slip { at: 1, row: :third, sent: 6400 }])
    == "You sent back R208, so the bag is R64 short."
}

test "right answers balance the bag on any trip" (seed: Int, progress: Progress, runs_short: Bool) {
  var trip = Trip(seed, progress, runs_short: runs_short)
  for _ in 0..4 {
    _ = play(edit trip)
    trip.drive_on(progress)
  }

  expect mistakes_of(trip).is_empty() and sent_back(trip) == books_of(trip).owed
}

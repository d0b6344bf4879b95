import ./bag { sent_back }
import ./books { Books }
import ./call { Call, Row }
import ./cash_up { books_of, debts_paid_right, markings_of, mistakes_of }
import ./dealer { Script, Turn }
import ./marking { Marking }
import ./mistake { Mistake }
import ./money { Amount }
import ./samples { back_call, back_debt, next_calls }
import ./wording { bag_count, headline }

fn forget_everyone(edit trip: Trip) {
  while trip.stop.stage is :listening { trip.stop.finish_shout() }
  trip.stop.finish_change()
  _ = trip.stop.tell_driver(none)
}

test "the taxi doesn't drive on until the stop is marked" (seed: Int) {
  var trip = Trip(seed, Progress {})
  trip.drive_on(Progress {})
  expect trip.earlier.is_empty() and markings_of(trip).is_empty()
}

test "each stop follows the levels, at one fare, and there are only four" (seed: Int) {
  var trip = Trip(seed, Progress { sums: 15, memory: 0 })
  for memory in [2, 4, 8, 0] {
    forget_everyone(edit trip)
    trip.drive_on(Progress { sums: 0, memory })
  }

  expect trip.route.destination() == "Atlantis" and trip.is_at_last_stop()
  expect markings_of(trip).map(marking => marking.marks.size) == [1, 2, 3, 5]
  expect trip.stop.earshot.heard.all(call => call.fare == trip.fare)

  // Eleven rows were forgotten, and the driver's total four times.
  expect mistakes_of(trip) == List.filled(15, Mistake.forgotten)
  expect books_of(trip).handed == markings_of(trip).sum(marking => marking.books.handed)
}

test "a trip that began at level 8 deals as level 6 does, however far the sums are lowered" (
  seed: Int,
) {
  var lowered = Trip(seed, Progress { sums: each(14, 15), memory: 8 })
  forget_everyone(edit lowered)
  var at_six = copy lowered
  lowered.drive_on(Progress { sums: each(0, 9), memory: 8 })
  at_six.drive_on(Progress { sums: 10, memory: 8 })
  expect lowered.stop.script == at_six.stop.script
}

test "a trip's own stops never take the sums below its floor" (start: Progress) {
  fallen = Progress { ..start, sums: max(start.sums - (stops_per_trip - 1), 0) }
  expect Trip(1, start).levels_to_deal(fallen) == fallen
}

// Another tab can set the levels to anything between one stop and the next.
test "whatever levels a trip is given, no two debts at a stop are the same or R10 apart" (
  seed: Int,
  start: Progress,
  later: [Progress; 3],
  runs_short: Bool,
) {
  var trip = Trip(seed, start, runs_short: runs_short)
  for progress in later {
    forget_everyone(edit trip)
    trip.drive_on(progress)
    script = trip.stop.script
    var amounts = script.turns.map(turn => turn.call.change())
    if script.latecomer is some(turn) { amounts.push(turn.call.change()) }
    if script.old_debt is some(debt) { amounts.push(debt.cents) }
    for at, amount in amounts {
      expect amounts[..at].all(other => (other - amount).abs() is not 0 | 1000)
    }
  }
}

const front_call = Call { row: :front, people: 1, fare: 1200, tender: :twenty }
const second_call = Call { row: :second, people: 2, fare: 1200, tender: :fifty }
const three_calls: List<Call> = [front_call, second_call, back_call]
const three_debts = Progress { sums: 2, memory: 4 }

// Puts these calls in place of those that were dealt.
fn redeal(edit trip: Trip, calls: [Call], latecomer: Turn? = none) {
  turns = calls.map(call => Turn { call })
  trip.stop = Stop(Script(turns, latecomer: latecomer, old_debt: trip.stop.script.old_debt))
}

fn pay_everyone(edit stop: Stop) {
  while stop.stage is :listening {
    stop.finish_shout()
    for call in copy stop.earshot.heard { stop.send(call.row, call.change()) }
  }

  if copy stop.script.old_debt is some(debt) { stop.send(debt.row, debt.cents) }
}

fn amend(edit stop: Stop, row: Row, sent: Amount?) {
  if sent is some(amount) { stop.send(row, amount) } else { stop.take_back(row) }
}

fn right_total(stop: Stop) -> Amount? { Amount.of(stop.earshot.heard.sum(call => call.fares())) }

// Every answer is right, except that the row in `slip` gets that amount, or nothing.
fn play(edit trip: Trip, slip: (Row, Amount?)? = none) -> Marking {
  edit stop = trip.stop
  pay_everyone(edit stop)
  if slip is some((row, sent)) { amend(edit stop, row, sent) }
  stop.finish_change()
  stop.tell_driver(right_total(stop)) else panic("not marked")
}

fn in_rands(books: Books) -> List<Int> {
  [books.handed, books.fares, books.owed].map(cents => cents / 100)
}

test "the largest debt waits for one stop, and its money is counted only where it called" {
  var trip = Trip(1, three_debts, runs_short: true)
  redeal(edit trip, three_calls)
  expect trip.waiting() is none
  first = play(edit trip)
  expect headline(first) == "Right to the cent" and in_rands(first.books) == [170, 72, 98]
  expect three_debts.after(first) == Progress { sums: 3, memory: 5 }
  expect trip.waiting() == back_debt

  trip.drive_on(three_debts.after(first))
  expect trip.stop.script.turns.size == 2 and trip.stop.script.old_debt == back_debt
  redeal(edit trip, next_calls)
  second = play(edit trip)
  expect headline(second) == "Right to the cent" and in_rands(second.books) == [90, 60, 30]
  expect three_debts.after(first).after(second) == Progress { sums: 4, memory: 6 }
  expect trip.waiting() is none
}

test "a row waits for its right change whatever was sent, and only if the trip runs short" {
  runs_short = each(false, true)
  var trip = Trip(1, three_debts, runs_short: runs_short)
  redeal(edit trip, three_calls)
  expect play(edit trip, slip: (:back, 5400)).mistakes() == [:bad_sum]
  expect trip.waiting() == if runs_short { some(back_debt) } else { none }
}

test "a latecomer doesn't wait, or count as a second row" {
  var trip = Trip(1, three_debts, runs_short: true)
  calls: List<Call> = each([front_call, second_call], [back_call])
  late = Call { row: :third, people: 1, fare: 1200, tender: :hundred }
  redeal(edit trip, calls, latecomer: Turn { call: late })
  expect play(edit trip).marks.size == calls.size + 1 and trip.waiting() is none
}

test "at one open debt, a row still calls beside the old one" (seed: Int) {
  var trip = Trip(seed, Progress {}, runs_short: true)
  redeal(edit trip, [front_call, back_call])
  progress = Progress {}.after(play(edit trip, slip: (:front, none)))
  trip.drive_on(progress)
  [turn] = trip.stop.script.turns else panic("not one call")
  expect progress.memory_level() == 1
    and turn.call.row != :back
    and trip.stop.script.old_debt == back_debt
}

test "a debt that waited counts once, and is right only if it was right both times" {
  (first, second) = (Amount(each(6400, 5400)), Amount(each(6400, 5400)))
  var trip = Trip(each(0..10), three_debts, runs_short: true)
  redeal(edit trip, three_calls)
  _ = play(edit trip, slip: (:back, first))
  trip.drive_on(three_debts)
  redeal(edit trip, next_calls)
  _ = play(edit trip, slip: (:back, second))
  var calls = 5
  for _ in 0..2 {
    trip.drive_on(three_debts)
    _ = play(edit trip)
    calls += trip.stop.earshot.heard.size
  }

  expect debts_paid_right(trip).size == calls
  expect debts_paid_right(trip).count(is_right => not is_right)
    == if first == 6400 and second == 6400 { 0 } else { 1 }
  expect books_of(trip).handed == markings_of(trip).sum(marking => marking.books.handed)
  expect books_of(trip).owed == markings_of(trip).sum(marking => marking.books.owed)
}

test "a debt that waits is asked about once more even if it's forgotten, and none outlasts the trip" (
  seed: Int,
  progress: Progress,
) {
  var trip = Trip(seed, progress, runs_short: true), shown: Debt? = none
  for _ in 0..4 {
    forget_everyone(edit trip)
    asked = markings_of(trip)[trip.earlier.size].marks
      .filter_map(marked => if marked.owed is :old_debt(debt) { some(debt) } else { none })
    expect asked.size <= 1 and asked.first() == shown
    expect shown is none or trip.waiting()?.row != shown?.row
    shown = trip.waiting()
    trip.drive_on(progress)
  }

  expect shown is none
}

// The four stops' change is R8, R26, R16 and R38, and R8 and R14.
const calls_to_count: List<List<Call>> = [
  [front_call],
  [second_call],
  [next_calls[0], Call { row: :back, people: 1, fare: 1200, tender: :fifty }],
  [front_call, next_calls[1]],
]

// At this stop, counting from 1, the row is sent that amount, or has its change taken back.
data Slip { at: Int, row: Row, sent: Amount? }

// Plays those stops. Each begins with its right change, and a latecomer calls at the last.
fn trip_with(slips: [Slip], latecomer: Turn? = none, first_total: Amount = 1200) -> Trip {
  var trip = Trip(1, Progress { memory: 0 })
  for index, calls in calls_to_count {
    redeal(edit trip, calls, latecomer: if index == 3 { latecomer } else { none })
    pay_everyone(edit trip.stop)
    for slip in slips.filter(it => it.at == index + 1) {
      amend(edit trip.stop, slip.row, slip.sent)
    }

    trip.stop.finish_change()
    _ = trip.stop.tell_driver(if index == 0 { first_total } else { right_total(trip.stop) })
    trip.drive_on(Progress {})
  }

  trip
}

test "the bag balances when every answer is right" {
  trip = trip_with([])
  expect in_rands(books_of(trip)) == [230, 120, 110]
  expect bag_count(trip) == "You sent back R110, so the bag balances."
}

const ten_too_much = Slip { at: 2, row: :second, sent: 3600 }

test "too much change leaves the bag short, and the books as they were" {
  trip = trip_with([ten_too_much])
  expect bag_count(trip) == "You sent back R120, so the bag is R10 short."
  expect in_rands(books_of(trip)) == [230, 120, 110]
}

test "too little change leaves the bag over" {
  forgotten = Slip { at: 4, row: :third, sent: none }
  expect bag_count(trip_with([forgotten])) == "You sent back R96, so the bag is R14 over."
  expect bag_count(trip_with([ten_too_much, forgotten]))
    == "You sent back R106, so the bag is R4 over."
  expect bag_count(trip_with([Slip { ..forgotten, sent: 1350 }]))
    == "You sent back R109.50, so the bag is R0.50 over."
}

test "money at a wrong row, or at one that never paid, has left the bag" {
  swapped =
    trip_with([Slip { at: 4, row: :front, sent: 1400 }, Slip { at: 4, row: :third, sent: 800 }])
  expect bag_count(swapped) == "You sent back R110, so the bag balances."
  expect debts_paid_right(swapped) == [true, true, true, true, false, false]
  expect bag_count(trip_with([Slip { at: 4, row: :second, sent: 800 }]))
    == "You sent back R118, so the bag is R8 short."
}

test "the bag doesn't count what was replaced, taken back or told to the driver" {
  slips = [
    Slip { at: 1, row: :front, sent: 8000 },
    Slip { at: 1, row: :front, sent: 800 },
    Slip { at: 1, row: :back, sent: 500 },
    Slip { at: 1, row: :back, sent: none },
  ]
  expect bag_count(trip_with(slips, first_total: 2000))
    == "You sent back R110, so the bag balances."
}

test "a latecomer who gets nothing leaves the bag over" {
  late = Turn { call: Call { row: :back, people: 1, fare: 1200, tender: :fifty } }
  trip = trip_with([Slip { at: 4, row: :back, sent: none }], latecomer: late)
  expect in_rands(books_of(trip)) == [280, 132, 148]
  expect bag_count(trip) == "You sent back R110, so the bag is R38 over."
}

test "a shortage can be more than the driver's takings" {
  expect bag_count(trip_with([Slip { at: 4, row: :front, sent: 999_900 }]))
    == "You sent back R10101, so the bag is R9991 short."
}

// The back row's R64 waits at the first stop. The trip's change is R98 + R30 + R8 + R8, or R144.
fn bag_after_waiting(first: (Row, Amount?)?, second: (Row, Amount?)?) -> Text {
  var trip = Trip(1, three_debts, runs_short: true)
  calls: List<List<Call>> = [three_calls, next_calls, [front_call], [front_call]]
  for at, slip in [first, second, none, none] {
    redeal(edit trip, calls[at])
    _ = play(edit trip, slip: slip)
    trip.drive_on(three_debts)
  }

  bag_count(trip)
}

test "a row that has to wait gets nothing until the next stop, whatever it was sent" {
  sent: Amount? = each(some(6400), some(5400), some(999_900), none)
  expect bag_after_waiting((:back, sent), none) == "You sent back R144, so the bag balances."
  expect bag_after_waiting((:back, sent), (:back, 7600))
    == "You sent back R156, so the bag is R12 short."
  expect bag_after_waiting((:back, sent), (:back, none))
    == "You sent back R80, so the bag is R64 over."
}

test "while one row waits, what the others hold still leaves the bag, even the same amount" {
  expect bag_after_waiting((:third, 6400), none) == "You sent back R208, so the bag is R64 short."
}

test "right answers balance the bag on any trip" (seed: Int, progress: Progress, runs_short: Bool) {
  var trip = Trip(seed, progress, runs_short: runs_short)
  for _ in 0..4 {
    _ = play(edit trip)
    trip.drive_on(progress)
  }

  expect mistakes_of(trip).is_empty() and sent_back(trip) == books_of(trip).owed
}

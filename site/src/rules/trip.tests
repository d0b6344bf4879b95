import ./call { Call }
import ./cash_up { books_of, debts_paid_right, markings_of, mistakes_of }
import ./dealer { Turn }
import ./mistake { Mistake }
import ./money { Amount }
import ./samples { back_call, back_debt, next_calls }
import ./trips { Slip, front_call, in_rands, play, redeal, second_call, three_calls, three_debts }
import ./wording { headline }

fn forget_everyone(edit trip: Trip) {
  while trip.stop.stage is :listening { trip.stop.finish_shout() }
  trip.stop.finish_change()
  _ = trip.stop.tell_driver(none)
}

test "the taxi doesn't drive on until the stop is marked" (seed: Int) {
  var trip = Trip(seed, Progress {})
  trip.drive_on(Progress {})
  expect trip.earlier.is_empty() and markings_of(trip).is_empty()
}

test "each stop follows the levels, at one fare, and there are only four" (seed: Int) {
  var trip = Trip(seed, Progress { sums: 15, memory: 0 })
  for memory in [2, 4, 8, 0] {
    forget_everyone(edit trip)
    trip.drive_on(Progress { sums: 0, memory })
  }

  expect trip.route.destination() == "Atlantis" and trip.is_at_last_stop()
  expect markings_of(trip).map(marking => marking.marks.size) == [1, 2, 3, 5]
  expect trip.stop.earshot.heard.all(call => call.fare == trip.fare)

  // Eleven rows were forgotten, and the driver's total four times.
  expect mistakes_of(trip) == List.filled(15, Mistake.forgotten)
  expect books_of(trip).handed == markings_of(trip).sum(marking => marking.books.handed)
}

test "a trip that began at level 8 deals as level 6 does, however far the sums are lowered" (
  seed: Int,
) {
  var lowered = Trip(seed, Progress { sums: each(14, 15), memory: 8 })
  forget_everyone(edit lowered)
  var at_six = copy lowered
  lowered.drive_on(Progress { sums: each(0, 9), memory: 8 })
  at_six.drive_on(Progress { sums: 10, memory: 8 })
  expect lowered.stop.script == at_six.stop.script
}

test "a trip's own stops never take the sums below its floor" (start: Progress) {
  fallen = Progress { ..start, sums: max(start.sums - (stops_per_trip - 1), 0) }
  expect Trip(1, start).levels_to_deal(fallen) == fallen
}

// Another tab can set the levels to anything between one stop and the next.
test "whatever levels a trip is given, no two debts at a stop are the same or R10 apart" (
  seed: Int,
  start: Progress,
  later: [Progress; 3],
  runs_short: Bool,
) {
  var trip = Trip(seed, start, runs_short: runs_short)
  for progress in later {
    forget_everyone(edit trip)
    trip.drive_on(progress)
    script = trip.stop.script
    var amounts = script.turns.map(turn => turn.call.change())
    if script.latecomer is some(turn) { amounts.push(turn.call.change()) }
    if script.old_debt is some(debt) { amounts.push(debt.cents) }
    for at, amount in amounts {
      expect amounts[..at].all(other => (other - amount).abs() is not 0 | 1000)
    }
  }
}

test "the largest debt waits for one stop, and its money is counted only where it called" {
  var trip = Trip(1, three_debts, runs_short: true)
  redeal(edit trip, three_calls)
  expect trip.waiting() is none
  first = play(edit trip)
  expect headline(first) == "Right to the cent" and in_rands(first.books) == [170, 72, 98]
  expect three_debts.after(first) == Progress { sums: 3, memory: 5 }
  expect trip.waiting() == back_debt

  trip.drive_on(three_debts.after(first))
  expect trip.stop.script.turns.size == 2 and trip.stop.script.old_debt == back_debt
  redeal(edit trip, next_calls)
  second = play(edit trip)
  expect headline(second) == "Right to the cent" and in_rands(second.books) == [90, 60, 30]
  expect three_debts.after(first).after(second) == Progress { sums: 4, memory: 6 }
  expect trip.waiting() is none
}

test "a row waits for its right change whatever was sent, and only if the trip runs short" {
  runs_short = each(false, true)
  var trip = Trip(1, three_debts, runs_short: runs_short)
  redeal(edit trip, three_calls)
  expect play(edit trip, slips: [Slip { at: 1, row: :back, sent: 5400 }]).mistakes() == [:bad_sum]
  expect trip.waiting() == if runs_short { some(back_debt) } else { none }
}

test "a latecomer doesn't wait, or count as a second row" {
  var trip = Trip(1, three_debts, runs_short: true)
  calls: List<Call> = each([front_call, second_call], [back_call])
  late = Call { row: :third, people: 1, fare: 1200, tender: :hundred }
  redeal(edit trip, calls, latecomer: Turn { call: late })
  expect play(edit trip).marks.size == calls.size + 1 and trip.waiting() is none
}

test "at one open debt, a row still calls beside the old one" (seed: Int) {
  var trip = Trip(seed, Progress {}, runs_short: true)
  redeal(edit trip, [front_call, back_call])
  progress = Progress {}.after(play(edit trip, slips: [Slip { at: 1, row: :front, sent: none }]))
  trip.drive_on(progress)
  [turn] = trip.stop.script.turns else panic("not one call")
  expect progress.memory_level() == 1
    and turn.call.row != :back
    and trip.stop.script.old_debt == back_debt
}

test "a debt that waited counts once, and is right only if it was right both times" {
  (first, second) = (Amount(each(6400, 5400)), Amount(each(6400, 5400)))
  var trip = Trip(each(0..10), three_debts, runs_short: true)
  redeal(edit trip, three_calls)
  _ = play(edit trip, slips: [Slip { at: 1, row: :back, sent: first }])
  trip.drive_on(three_debts)
  redeal(edit trip, next_calls)
  _ = play(edit trip, slips: [Slip { at: 2, row: :back, sent: second }])
  var calls = 5
  for _ in 0..2 {
    trip.drive_on(three_debts)
    _ = play(edit trip)
    calls += trip.stop.earshot.heard.size
  }

  expect debts_paid_right(trip).size == calls
  expect debts_paid_right(trip).count(is_right => not is_right)
    == if first == 6400 and second == 6400 { 0 } else { 1 }
  expect books_of(trip).handed == markings_of(trip).sum(marking => marking.books.handed)
  expect books_of(trip).owed == markings_of(trip).sum(marking => marking.books.owed)
}

test "a debt that waits is asked about once more even if it's forgotten, and none outlasts the trip" (
  seed: Int,
  progress: Progress,
) {
  var trip = Trip(seed, progress, runs_short: true), shown: Debt? = none
  for _ in 0..4 {
    forget_everyone(edit trip)
    asked = markings_of(trip)[trip.earlier.size].marks
      .filter_map(marked => if marked.owed is :old_debt(debt) { some(debt) } else { none })
    expect asked.size <= 1 and asked.first() == shown
    expect shown is none or trip.waiting()?.row != shown?.row
    shown = trip.waiting()
    trip.drive_on(progress)
  }

  expect shown is none
}

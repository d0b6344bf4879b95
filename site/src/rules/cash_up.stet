// What a trip's stops add up to. bag.stet compares that with the change that was really sent.
import ./books { Books }
import ./call { Call }
import ./lists { sums_agree }
import ./marking { Marking }
import ./mistake { Mistake }
import ./trip { Trip }

pub fn markings_of(trip: Trip) -> List<Marking> {
  claim result.size == trip.earlier.size + if trip.stop.stage is :marked(_) { 1 } else { 0 }
  claim every at, marking in result { trip.stops()[at].stage == :marked(marking) }

  trip.stops().filter_map(stop => if stop.stage is :marked(marking) { some(marking) } else { none })
}

pub fn mistakes_of(trip: Trip) -> List<Mistake> {
  markings_of(trip).flat_map(marking => marking.mistakes())
}

// Whether each call's debt was paid right. One that waited has to be right at the next stop too.
pub fn debts_paid_right(trip: Trip) -> List<Bool> {
  markings = markings_of(trip)
  var outcomes = List<Bool>()
  for at, marking in markings {
    for marked in marking.marks {
      if marked.owed is not :change(_) { continue }
      is_repaid = match markings.get(at + 1)?.mark_for(marked.row) {
        some(later) if later.owed is :old_debt(_) => later.verdict == :right
        else => true
      }

      outcomes.push(marked.verdict == :right and is_repaid)
    }
  }

  outcomes
}

pub fn books_of(trip: Trip) -> Books {
  // Each call that was heard on the trip is counted exactly once.
  claim result.handed == sum_of_calls(trip, call => call.tender.cents)
  claim result.fares == sum_of_calls(trip, call => call.people * call.fare)
  claim result.owed == sum_of_calls(trip, call => call.change())

  Books.of(trip.stops().flat_map(stop => stop.earshot.heard))
}

spec fn sum_of_calls(trip: Trip, cents: fn(Call) -> Int) -> Int {
  trip.earlier.sum(stop => stop.earshot.heard.sum(cents)) + trip.stop.earshot.heard.sum(cents)
}

// The cash-up agrees with the books that the reviews showed.
pub proof fn cash_up_adds_up_the_reviews(trip: Trip) {
  require trip.stop.stage is :marked(_)

  claim books_of(trip).handed == markings_of(trip).sum(marking => marking.books.handed)
  claim books_of(trip).fares == markings_of(trip).sum(marking => marking.books.fares)
  claim books_of(trip).owed == markings_of(trip).sum(marking => marking.books.owed)

  spec stops = trip.stops()
  spec markings = markings_of(trip)
  sums_agree(
    stops,
    stop => stop.earshot.heard.sum(call => call.tender.cents),
    markings,
    marking => marking.books.handed,
  )
  sums_agree(
    stops,
    stop => stop.earshot.heard.sum(call => call.people * call.fare),
    markings,
    marking => marking.books.fares,
  )
  sums_agree(
    stops,
    stop => stop.earshot.heard.sum(call => call.change()),
    markings,
    marking => marking.books.owed,
  )
}

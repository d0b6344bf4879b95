// A trip is four stops on one route, at one fare.
import random { Rng }
import ./bag { debts_follow_on, sent_at }
import ./books { Books }
import ./call { Call, Fare }
import ./dealer { deal }
import ./debt { Debt, debt_to_wait }
import ./lists { sums_agree }
import ./marking { Marking }
import ./mistake { Mistake }
import ./progress { Progress }
import ./routes { Route, route_at, stops_per_trip }
import ./stop { Stop }

// A trip's own stops can take the sums down three steps before the last is dealt, which is at most
// this many levels. Any lower, and there can be too few calls at its fare to keep the debts apart.
const most_levels_down = 2

pub type Trip {
  pub readonly route: Route,
  pub readonly fare: Fare,
  pub readonly started_at: Progress,
  pub readonly runs_short: Bool,
  pub stop: Stop,
  pub readonly earlier: List<Stop>,
  rng: Rng,
}
  // The route has a name for every stop that the taxi comes to.
  claim @earlier.size < stops_per_trip
  // The taxi never leaves a stop that hasn't been marked.
  claim every stop in @earlier { stop.stage is :marked(_) }

pub fn Trip.new(seed: Int, progress: Progress, runs_short: Bool = false) -> Trip {
  claim result.route == route_at(progress.sums_level()) and result.route.fares.has(result.fare)
  claim result.stop.script.is_dealt_for(progress, result.fare)
    and result.stop.earshot.heard.is_empty()
  claim result.started_at == progress and result.earlier.is_empty()
  claim result.runs_short == runs_short and result.stop.script.old_debt is none
  claim debts_follow_on(result.earlier + [result.stop])
  claim before deal(_, dealt_for, _) { dealt_for == progress }

  var rng = random.new(seed)
  route = route_at(progress.sums_level())
  fare = rng.choice(route.fares) else panic("Every route has a fare.")
  stop = Stop(deal(edit rng, progress, fare))
  Trip { route, fare, started_at: progress, runs_short, stop, earlier: [], rng }
}

pub fn Trip.is_at_last_stop(self) -> Bool { @earlier.size == stops_per_trip - 1 }

// The debt that this stop's review says must wait. There's none until the stop is marked.
pub fn Trip.waiting(self) -> Debt? {
  claim result
    == if @runs_short and @stop.stage is :marked(_) and @earlier.size < 3 {
      debt_to_wait(@stop.script.turns.map(turn => turn.call))
    } else {
      none
    }

  // It's the change of a call that was heard here, so it's never the old debt a second time.
  claim if result is some(debt) {
    @stop.script.old_debt?.row != debt.row
      and any call in @stop.earshot.heard { call.row == debt.row and call.change() == debt.cents }
  }

  if not @runs_short or @stop.stage is not :marked(_) or @is_at_last_stop() { return none }
  debt_to_wait(@stop.script.turns.map(turn => turn.call))
}

// The levels as they now stand, unless another tab has put the sums below this trip's floor.
pub fn Trip.levels_to_deal(self, progress: Progress) -> Progress {
  claim result.sums_level() == max(progress.sums_level(), @started_at.sums_level() - 2)
  claim result.memory == progress.memory

  floor = @started_at.sums_level() - most_levels_down
  if progress.sums_level() < floor { progress.with_level(:sums, floor) } else { progress }
}

// The levels can move between stops, but the fare stays the same.
pub fn Trip.drive_on(edit self, progress: Progress) {
  claim if old @stop.stage is :marked(_) and old @earlier.size < stops_per_trip - 1 {
    identical(@earlier, old @earlier + [old @stop])
      and @stop.script.is_dealt_for(@levels_to_deal(progress), @fare)
      and @stop.script.old_debt == (old self).waiting()
      and @stop.earshot.heard.is_empty()
  } else {
    identical(self, old self)
  }

  claim @fare == old @fare and @route == old @route and @started_at == old @started_at
  claim @runs_short == old @runs_short
  claim if debts_follow_on(old @earlier + [old @stop]) { debts_follow_on(@earlier + [@stop]) }
  claim before deal(_, dealt_for, _) { dealt_for == (old self).levels_to_deal(progress) }
  claim before deal(_, dealt_for, _) {
    dealt_for.sums_level() >= (old @started_at).sums_level() - 2
  }

  if @stop.stage is not :marked(_) or @is_at_last_stop() { return }
  waiting = @waiting()
  levels = @levels_to_deal(progress)
  next = Stop(deal(edit @rng, levels, @fare, old_debt: waiting))
  @earlier.push(replace(edit @stop, next))
}

fn Trip.stops(self) -> List<Stop> { @earlier + [@stop] }

pub fn Trip.markings(self) -> List<Marking> {
  claim result.size == @earlier.size + if @stop.stage is :marked(_) { 1 } else { 0 }
  claim every at, marking in result { (@earlier + [@stop])[at].stage == :marked(marking) }

  @stops().filter_map(stop => if stop.stage is :marked(marking) { some(marking) } else { none })
}

pub fn Trip.mistakes(self) -> List<Mistake> { @markings().flat_map(marking => marking.mistakes()) }

// Whether each call's debt was paid right. One that waited has to be right at the next stop too.
pub fn Trip.debts_paid_right(self) -> List<Bool> {
  markings = @markings()
  var outcomes = List<Bool>()
  for at, marking in markings {
    for marked in marking.marks {
      if marked.owed is not :change(_) { continue }
      is_repaid = match markings.get(at + 1)?.mark_for(marked.row) {
        some(later) if later.owed is :old_debt(_) => later.verdict == :right
        else => true
      }

      outcomes.push(marked.verdict == :right and is_repaid)
    }
  }

  outcomes
}

pub fn Trip.books(self) -> Books {
  // Each call that was heard on the trip is counted exactly once.
  claim result.handed == @sum_of_calls(call => call.tender.cents)
  claim result.fares == @sum_of_calls(call => call.people * call.fare)
  claim result.owed == @sum_of_calls(call => call.change())

  Books.of(@stops().flat_map(stop => stop.earshot.heard))
}

pub spec fn Trip.sum_of_calls(self, cents: fn(Call) -> Int) -> Int {
  @earlier.sum(stop => stop.earshot.heard.sum(cents)) + @stop.earshot.heard.sum(cents)
}

// The cash-up agrees with the books that the reviews showed.
pub proof fn cash_up_adds_up_the_reviews(trip: Trip) {
  require trip.stop.stage is :marked(_)

  claim trip.books().handed == trip.markings().sum(marking => marking.books.handed)
  claim trip.books().fares == trip.markings().sum(marking => marking.books.fares)
  claim trip.books().owed == trip.markings().sum(marking => marking.books.owed)

  spec stops = trip.earlier + [trip.stop]
  spec markings = trip.markings()
  sums_agree(
    stops,
    stop => stop.earshot.heard.sum(call => call.tender.cents),
    markings,
    marking => marking.books.handed,
  )
  sums_agree(
    stops,
    stop => stop.earshot.heard.sum(call => call.people * call.fare),
    markings,
    marking => marking.books.fares,
  )
  sums_agree(
    stops,
    stop => stop.earshot.heard.sum(call => call.change()),
    markings,
    marking => marking.books.owed,
  )
}

// The change that has left the bag, whoever it went to. A row that had to wait got nothing at that
// stop, whatever it was sent, since it's still owed all of its change at the next.
pub fn Trip.sent_back(self) -> Int {
  claim result >= 0 and result == sent_at(@earlier + [@stop], none)

  stops = @stops()
  var cents = 0
  for at, stop in stops {
    invariant cents >= 0 and cents == sent_at(stops[..at], stops.get(at)?.script.old_debt)

    var paid = copy stop.sent
    if stops.get(at + 1)?.script.old_debt is some(debt) { _ = paid.swap_remove(debt.row) }
    cents += paid.values().sum(amount => Int(amount))
  }

  cents
}

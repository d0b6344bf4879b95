// A trip is four stops on one route, at one fare. This drives it, and cash_up.stet adds it up.
import random { Rng }
import ./call { Fare }
import ./dealer { deal }
import ./debt { Debt, debt_to_wait }
import ./progress { Progress }
import ./routes { Route, route_at, stops_per_trip }
import ./stop { Stop }

// A trip's own stops can take the sums down three steps before the last is dealt, which is at most
// this many levels. Any lower, and there can be too few calls at its fare to keep the debts apart.
const most_levels_down = 2

pub type Trip {
  pub readonly route: Route,
  pub readonly fare: Fare,
  pub readonly started_at: Progress,
  pub readonly runs_short: Bool,
  pub stop: Stop,
  pub readonly earlier: List<Stop>,
  rng: Rng,
}
  // The route has a name for every stop that the taxi comes to.
  claim @earlier.size < stops_per_trip
  // The taxi never leaves a stop that hasn't been marked.
  claim every stop in @earlier { stop.stage is :marked(_) }

pub fn Trip.new(seed: Int, progress: Progress, runs_short: Bool = false) -> Trip {
  claim result.route == route_at(progress.sums_level()) and result.route.fares.has(result.fare)
  claim result.stop.script.is_dealt_for(progress, result.fare)
    and result.stop.earshot.heard.is_empty()
  claim result.started_at == progress and result.earlier.is_empty()
  claim result.runs_short == runs_short and result.stop.script.old_debt is none
  claim debts_follow_on(result.stops())
  claim before deal(_, dealt_for, _) { dealt_for == progress }

  var rng = random.new(seed)
  route = route_at(progress.sums_level())
  fare = rng.choice(route.fares) else panic("Every route has a fare.")
  stop = Stop(deal(edit rng, progress, fare))
  Trip { route, fare, started_at: progress, runs_short, stop, earlier: [], rng }
}

// The stops so far, ending with the one that the taxi is at.
pub fn Trip.stops(self) -> List<Stop> {
  claim identical(result, @earlier + [@stop])

  @earlier + [@stop]
}

pub fn Trip.is_at_last_stop(self) -> Bool { @earlier.size == stops_per_trip - 1 }

// The debt that this stop's review says must wait. There's none until the stop is marked.
pub fn Trip.waiting(self) -> Debt? {
  claim result
    == if @runs_short and @stop.stage is :marked(_) and @earlier.size < 3 {
      debt_to_wait(@stop.script.turns.map(turn => turn.call))
    } else {
      none
    }

  // It's the change of a call that was heard here, so it's never the old debt a second time.
  claim if result is some(debt) {
    @stop.script.old_debt?.row != debt.row
      and any call in @stop.earshot.heard { call.row == debt.row and call.change() == debt.cents }
  }

  if not @runs_short or @stop.stage is not :marked(_) or @is_at_last_stop() { return none }
  debt_to_wait(@stop.script.turns.map(turn => turn.call))
}

// The levels as they now stand, unless another tab has put the sums below this trip's floor.
pub fn Trip.levels_to_deal(self, progress: Progress) -> Progress {
  claim result.sums_level() == max(progress.sums_level(), @started_at.sums_level() - 2)
  claim result.memory == progress.memory

  floor = @started_at.sums_level() - most_levels_down
  if progress.sums_level() < floor { progress.with_level(:sums, floor) } else { progress }
}

// The levels can move between stops, but the fare stays the same.
pub fn Trip.drive_on(edit self, progress: Progress) {
  claim if old @stop.stage is :marked(_) and old @earlier.size < stops_per_trip - 1 {
    identical(@earlier, (old self).stops())
      and @stop.script.is_dealt_for(@levels_to_deal(progress), @fare)
      and @stop.script.old_debt == (old self).waiting()
      and @stop.earshot.heard.is_empty()
  } else {
    identical(self, old self)
  }

  claim @fare == old @fare and @route == old @route and @started_at == old @started_at
  claim @runs_short == old @runs_short
  claim if debts_follow_on((old self).stops()) { debts_follow_on(@stops()) }
  claim before deal(_, dealt_for, _) { dealt_for == (old self).levels_to_deal(progress) }

  if @stop.stage is not :marked(_) or @is_at_last_stop() { return }
  waiting = @waiting()
  levels = @levels_to_deal(progress)
  next = Stop(deal(edit @rng, levels, @fare, old_debt: waiting))
  @earlier.push(replace(edit @stop, next))
}

// Each old debt is the change of a call that was heard at the stop before.
pub spec fn debts_follow_on(stops: [Stop]) -> Bool {
  every at, stop in stops {
    if stop.script.old_debt is some(debt) { at > 0 and was_heard_at(stops[at - 1], debt) }
  }
}

pub spec fn was_heard_at(stop: Stop, debt: Debt) -> Bool {
  any call in stop.earshot.heard { call.row == debt.row and call.change() == debt.cents }
}

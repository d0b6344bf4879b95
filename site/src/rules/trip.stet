// A trip is four stops on one route, at one fare.
import random { Rng }
import ./books { Books }
import ./call { Fare }
import ./dealer { deal }
import ./marking { Marking }
import ./mistake { Mistake }
import ./progress { Progress }
import ./routes { Route, route_at, stops_per_trip }
import ./stop { Stop }

pub type Trip {
  pub readonly route: Route,
  pub readonly fare: Fare,
  pub readonly started_at: Progress,
  pub stop: Stop,
  pub readonly earlier: List<Stop>,
  rng: Rng,
}
  // The route has a name for every stop that the taxi comes to.
  claim @earlier.size < stops_per_trip

pub fn Trip.new(seed: Int, progress: Progress) -> Trip {
  var rng = random.new(seed)
  route = route_at(progress.sums_level())
  fare = rng.choice(route.fares) else panic("Every route has a fare.")
  stop = Stop(deal(edit rng, progress, fare))
  Trip { route, fare, started_at: progress, stop, earlier: [], rng }
}

pub fn Trip.is_at_last_stop(self) -> Bool { @earlier.size == stops_per_trip - 1 }

// The next stop is dealt from the levels as they now stand, but the fare stays the same.
pub fn Trip.drive_on(edit self, progress: Progress) {
  if @stop.stage is not :marked(_) or @is_at_last_stop() { return }
  next = Stop(deal(edit @rng, progress, @fare))
  @earlier.push(replace(edit @stop, next))
}

fn Trip.stops(self) -> List<Stop> { @earlier + [@stop] }

pub fn Trip.markings(self) -> List<Marking> {
  @stops().filter_map(stop => if stop.stage is :marked(marking) { some(marking) } else { none })
}

pub fn Trip.mistakes(self) -> List<Mistake> { @markings().flat_map(marking => marking.mistakes()) }

pub fn Trip.books(self) -> Books { Books.of(@stops().flat_map(stop => stop.earshot.heard)) }

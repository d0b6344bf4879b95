// Makes up the calls for a stop.
import random { Rng }
import ./call { Call, Fare, Row }
import ./heckles { heckles }
import ./progress { Progress }
import ./routes { Route, route_at }

pub data Heckle { row: Row, words: Text }

// One group's call, and perhaps someone who shouts across it.
pub data Turn { call: Call, heckle: Heckle? = none }

// The latecomer cuts in once the player has started on the change.
pub data Script { turns: List<Turn>, latecomer: Turn? = none }

// The memory level sets only how many calls there are, and the sums level only how hard they are.
pub fn deal(edit rng: Rng, progress: Progress, fare: Fare) -> Script {
  route = route_at(progress.sums_level())
  has_latecomer = rng.chance(0.35)
  rows = rng.sample(Row.all, progress.debts() + if has_latecomer { 1 } else { 0 })
  shouts = rng.sample(heckles, rows.size)

  var turns = List<Turn>()
  for index, row in rows {
    call = choose_call(edit rng, possible_calls(route, fare, row), turns)
    is_heckled = index == rows.size - 1 or rng.chance(0.4)
    heckle = if is_heckled { some(choose_heckle(edit rng, row, shouts[index])) } else { none }
    turns.push(Turn { call, heckle })
  }

  latecomer = if turns.size > progress.debts() { turns.pop() } else { none }
  Script { turns, latecomer }
}

fn possible_calls(route: Route, fare: Fare, row: Row) -> List<Call> {
  var calls = List<Call>()
  for people in 1..=min(route.largest_group, row.seats) {
    for tender in route.tenders {
      if people * fare < tender.cents { calls.push(Call { row, people, fare, tender }) }
    }
  }

  calls.filter(needs_every_note)
}

// Nobody hands forward two twenties when one would do.
fn needs_every_note(call: Call) -> Bool {
  call.tender.notes().all(note => call.change() < note * 100)
}

// Two rows that are owed the same would hide a mix-up. With two that paid with the same money, a
// miscount can look like a mix-up. So each is avoided whenever it can be.
fn choose_call(edit rng: Rng, possible: [Call], earlier: [Turn]) -> Call {
  distinct = possible.filter(call => earlier.all(turn => turn.call.change() != call.change()))
  clearest = distinct.filter(call => earlier.all(turn => turn.call.tender != call.tender))
  choice = rng.choice(clearest) else rng.choice(distinct) else rng.choice(possible)
  choice else panic("Every route takes a R50 note.")
}

// The heckler sits at least two rows away, so that their words never cover the call.
fn choose_heckle(edit rng: Rng, caller: Row, words: Str) -> Heckle {
  far_rows = Row.all.filter(row => (Int(row) - Int(caller)).abs() >= 2)
  Heckle { row: rng.choice(far_rows) else panic("The taxi has five rows."), words }
}

// Makes up the calls for a stop.
import random { Rng }
import ./call { Call, Fare, Row }
import ./debt { Debt, find_debt }
import ./heckles { heckles }
import ./progress { Progress }
import ./routes { Route, route_at }

pub data Heckle { row: Row, words: Text }

// One group's call, and perhaps someone who shouts across it.
pub data Turn { call: Call, heckle: Heckle? = none }

// The latecomer cuts in once the player has started on the change. The old debt has waited since
// the stop before.
pub type Script {
  pub readonly turns: List<Turn>,
  pub readonly latecomer: Turn?,
  pub readonly old_debt: Debt?,
}
  claim is_playable(@turns, @latecomer, @old_debt)

// Somebody pays, and no row pays twice. A row is marked on one call, so a second debt there would
// be in the books and not in the review. For the same reason, the waiting row doesn't pay at all.
pub spec fn is_playable(turns: [Turn], latecomer: Turn?, old_debt: Debt?) -> Bool {
  not turns.is_empty()
    and turns.all_distinct(turn => turn.call.row)
    and (if latecomer is some(late) {
      every turn in turns { turn.call.row != late.call.row }
    })
    and (if old_debt is some(debt) {
      latecomer?.call.row != debt.row and every turn in turns { turn.call.row != debt.row }
    })
}

pub fn Script.new(
  take turns: List<Turn>,
  take latecomer: Turn? = none,
  old_debt: Debt? = none,
) -> Script {
  proved require is_playable(turns, latecomer, old_debt)

  Script { turns, latecomer, old_debt }
}

pub spec fn Script.has(self, call: Call) -> Bool {
  @turns.any(turn => turn.call == call) or @latecomer?.call == call
}

// Whether this is one of the calls that a route's sums are drawn from, at this fare.
pub spec fn is_on_route(call: Call, route: Route, fare: Fare) -> Bool {
  call.fare == fare and call.people <= route.largest_group and route.tenders.has(call.tender)
}

pub spec fn Script.is_dealt_for(self, progress: Progress, fare: Fare) -> Bool {
  callers = if @old_debt is none or progress.memory_level() == 1 {
    progress.memory_level()
  } else {
    progress.memory_level() - 1
  }

  @turns.size == callers and every call: Call {
    if @has(call) { is_on_route(call, route_at(progress.sums_level()), fare) }
  }
}

// The memory level sets only how many calls there are, and the sums level only how hard they are.
pub fn deal(edit rng: Rng, progress: Progress, fare: Fare, old_debt: Debt? = none) -> Script {
  claim result.is_dealt_for(progress, fare) and result.old_debt == old_debt

  // Each call is chosen from all that the sums level allows, and not from some easier part of them.
  claim before choose_call(_, possible, _, _) {
    any row: Row {
      possible == possible_calls(route_at(progress.sums_level()), fare, row)
    }
  }

  route = route_at(progress.sums_level())
  has_latecomer = rng.chance(0.35)
  callers = if old_debt is none {
    progress.memory_level()
  } else {
    max(progress.memory_level() - 1, 1)
  }

  free_rows = Row.all.filter(row => old_debt?.row != row)
  rows = rng.sample(free_rows, callers + if has_latecomer { 1 } else { 0 })
  heckle_words = rng.sample(heckles, rows.size)

  // The smallest row has the fewest calls to choose from, so it chooses first.
  var calls = List<Call>()
  for row in rows.sorted_by(it => it.seats) {
    invariant every call in calls { is_on_route(call, route, fare) }

    calls.push(choose_call(edit rng, possible_calls(route, fare, row), calls, old_debt))
  }

  var turns = List<Turn>()
  prove rows.all_distinct(row => row)
  for index, row in rows {
    invariant turns.size == index
    invariant every at, turn in turns {
      turn.call.row == rows[at] and is_on_route(turn.call, route, fare)
    }

    call = calls.first_where(it => it.row == row) else panic("Every row has chosen a call.")
    is_heckled = index == rows.size - 1 or rng.chance(0.4)
    heckle = if is_heckled { some(choose_heckle(edit rng, row, heckle_words[index])) } else { none }
    turns.push(Turn { call, heckle })
  }

  latecomer = if turns.size > callers { turns.pop() } else { none }
  Script(turns, latecomer: latecomer, old_debt: old_debt)
}

fn possible_calls(route: Route, fare: Fare, row: Row) -> List<Call> {
  claim every call: Call {
    result.has(call)
      == (call.row == row and is_on_route(call, route, fare) and needs_every_note(call))
  }

  var calls = List<Call>()
  for people in 1..=min(route.largest_group, row.seats) {
    invariant every call: Call {
      calls.has(call)
        == (call.row == row and is_on_route(call, route, fare) and call.people < people)
    }

    for at, tender in route.tenders {
      invariant every call: Call {
        calls.has(call)
          == (call.row == row
            and is_on_route(call, route, fare)
            and (call.people < people
              or (call.people == people and route.tenders[..at].has(call.tender))))
      }

      if people * fare < tender.cents { calls.push(Call { row, people, fare, tender }) }
    }
  }

  calls.filter(needs_every_note)
}

// Nobody hands forward two twenties when one would do.
fn needs_every_note(call: Call) -> Bool {
  call.tender.notes().all(note => call.change() < note * 100)
}

// Whether this call's change is neither the same as any of these debts, nor R10 from one.
spec fn is_apart(call: Call, others: [Call], old_debt: Debt?) -> Bool {
  (every other in others { other.change() - call.change() is not -1000 | 0 | 1000 })
    and (if old_debt is some(debt) { debt.cents - call.change() is not -1000 | 0 | 1000 })
}

// Two rows that are owed the same would hide a mix-up. With two that are owed R10 apart, a dropped
// borrow looks like a mix-up, and with two that paid with the same money, a miscount can. So each
// is avoided whenever it can be, in that order.
fn choose_call(edit rng: Rng, possible: [Call], others: [Call], old_debt: Debt?) -> Call {
  claim possible.has(result)
  claim if any call in possible { is_apart(call, others, old_debt) } {
    is_apart(result, others, old_debt)
  }

  distinct = possible.filter(
    call => find_debt(others, old_debt, debt => debt.cents == call.change()) is none
  )
  apart = distinct.filter(
    call => find_debt(others, old_debt, debt => (debt.cents - call.change()).abs() == 1000) is none
  )
  clearest = apart.filter(call => others.all(other => other.tender != call.tender))
  clear = rng.choice(clearest) else rng.choice(apart)
  choice = clear else rng.choice(distinct) else rng.choice(possible)
  choice else panic("Every route takes a R50 note.")
}

// The heckler sits at least two rows away, so that their words never cover the call.
fn choose_heckle(edit rng: Rng, caller: Row, words: Str) -> Heckle {
  far_rows = Row.all.filter(row => (Int(row) - Int(caller)).abs() >= 2)
  Heckle { row: rng.choice(far_rows) else panic("The taxi has five rows."), words }
}

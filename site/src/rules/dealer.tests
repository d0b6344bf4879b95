import ./change { judge }
import ./ledger { Ledger }
import ./money { Amount }
import ./progress { SumsLevel }
import ./trip { Trip }

fn all_calls(script: Script) -> List<Call> {
  var calls = script.turns.map(turn => turn.call)
  if script.latecomer is some(turn) { calls.push(turn.call) }
  calls
}

// A trip keeps its fare while the sums level moves. It never deals from more than two levels below
// its start, but the dealer doesn't know that, so this tries every route's fare at every level.
test "the debts follow the memory level, and the sums follow the sums level" (
  seed: Int,
  progress: Progress,
  departure: SumsLevel,
) {
  var rng = random.new(seed)
  route = route_at(progress.sums_level())
  for fare in route_at(departure).fares {
    script = deal(edit rng, progress, fare)
    calls = all_calls(script)
    expect script.turns.size == progress.memory_level()
    expect Set.of(calls.map(call => call.row)).size == calls.size
    for call in calls {
      expect call.fare == fare and call.people <= route.largest_group
      expect route.tenders.has(call.tender)
    }
  }
}

test "every sum of a level comes up, however many debts are open" {
  progress = Progress {}.with_level(:sums, each(1, 3, 8)).with_level(:memory, each(1, 5))
  route = route_at(progress.sums_level())
  var rng = random.new(1), dealt = Set<Text>()
  for _ in 0..600 {
    for call in all_calls(deal(edit rng, progress, route.fares[0])) { dealt.add(call.words()) }
  }

  expect dealt == Set.of(possible_calls(route, route.fares[0], :back).map(call => call.words()))
}

test "on a route's own fares, no two rows are owed the same" (seed: Int, progress: Progress) {
  var rng = random.new(seed)
  for fare in route_at(progress.sums_level()).fares {
    calls = all_calls(deal(edit rng, progress, fare))
    expect Set.of(calls.map(call => call.change())).size == calls.size
  }
}

// A trip's own stops move the sums by at most three steps, which make at most two levels.
test "at any stop of any trip, change that's R10 out is a bad sum" (seed: Int, progress: Progress) {
  var rng = random.new(seed)
  level = progress.sums_level()
  for departure in max(level - 2, 1)..=min(level + 2, 8) {
    for fare in route_at(departure).fares {
      calls = all_calls(deal(edit rng, progress, fare))
      for call in calls {
        for amount in [1000, -1000].filter_map(slip => Amount.of(call.change() + slip)) {
          sent = Map.of([amount], it => (call.row, it))
          expect judge(Ledger { calls, old_debt: none, sent }, call.row) == :bad_sum
        }
      }
    }
  }
}

test "someone interrupts at every stop, from well clear of the caller" (
  seed: Int,
  progress: Progress,
) {
  var rng = random.new(seed)
  script = deal(edit rng, progress, 1200)
  expect script.latecomer is not none or script.turns.any(turn => turn.heckle is not none)
  for turn in script.turns {
    if turn.heckle is some(heckle) { expect (Int(heckle.row) - Int(turn.call.row)).abs() >= 2 }
  }
}

test "some stops have a latecomer, but most don't" {
  var rng = random.new(1), latecomers = 0
  for _ in 0..200 {
    if deal(edit rng, Progress {}, 1200).latecomer is not none { latecomers += 1 }
  }

  expect 40 < latecomers < 100
}

test "no route has smaller fares, groups or notes than the one before it" {
  for level in 2..=8 {
    (easier, harder) = (route_at(level - 1), route_at(level))
    expect (harder.fares.max() else 0) >= (easier.fares.max() else 0)
    expect harder.largest_group >= easier.largest_group
    expect harder.tenders.sum(tender => tender.cents) >= easier.tenders.sum(tender => tender.cents)
  }
}

test "each level's fares start higher than the last one's" {
  for level in 2..=8 {
    expect (route_at(level).fares.min() else 0) > (route_at(level - 1).fares.min() else 0)
  }
}

test "nobody pays with a note that they could have kept" {
  calls = possible_calls(route_at(1), 1500, :back).map(call => call.words())
  expect calls == [
    "One from twenty", "One from fifty", "One from a hundred",
    "Two from forty", "Two from fifty", "Two from a hundred",
  ]
}

test "of two debts, each is paid with different money" (seed: Int, progress: Progress) {
  var rng = random.new(seed)
  for fare in route_at(progress.sums_level()).fares {
    turns = deal(edit rng, progress.with_level(:memory, 2), fare).turns
    expect turns[0].call.tender != turns[1].call.tender
  }
}

test "an old debt takes the place of one call, but never the only one, and its row stays quiet" (
  seed: Int,
  progress: Progress,
  old_debt: Debt,
) {
  var rng = random.new(seed)
  script = deal(edit rng, progress, 1200, old_debt: old_debt)
  expect script.turns.size == [1, 1, 2, 3, 4][progress.memory_level() - 1]
  expect script.old_debt == old_debt and all_calls(script).all(call => call.row != old_debt.row)
}

// The old debt is from a stop whose sums were at most a level away.
test "at any stop of any trip, no two debts are the same or R10 apart, counting the old one" (
  seed: Int,
  progress: Progress,
  row: Row,
) {
  var rng = random.new(seed)
  level = progress.sums_level()
  earlier = route_at((level - 1 + rng.below(3)).clamp(1, 8))
  for departure in max(level - 2, 1)..=min(level + 2, 8) {
    for fare in route_at(departure).fares {
      large = possible_calls(earlier, fare, row).filter(call => call.change() >= 5000)
      old_debt = Debt.of(rng.choice(large) else panic("Every route takes a large note."))
      calls = all_calls(deal(edit rng, progress, fare, old_debt: old_debt))
      amounts = calls.map(call => call.change()) + [Int(old_debt.cents)]
      for at, amount in amounts {
        expect amounts[..at].all(other => (other - amount).abs() is not 0 | 1000)
      }
    }
  }
}

// The fewest debts, of any amounts, that leave none of these calls clear of them all. The most that
// one can do is rule out the smallest change that's left, and those R10 and R20 above it.
fn fewest_debts_to_rule_out(calls: [Call]) -> Int {
  var left = calls.map(call => call.change()), debts = 0
  while left.min() is some(smallest) {
    left = left.filter(cents => cents - smallest is not 0 | 1000 | 2000)
    debts += 1
  }

  debts
}

// This covers every deal, where the tests above draw some. The front seat chooses first, so only an
// old debt can come before it.
test "at every fare and any saved level, each row has a call that's apart from the other debts" {
  trip = Trip(1, Progress {}.with_level(:sums, each(1..=8)))
  levels = trip.levels_to_deal(Progress {}.with_level(:sums, each(1..=8)))
  for fare in trip.route.fares {
    for row in Row.all {
      calls = possible_calls(route_at(levels.sums_level()), fare, row)
      expect fewest_debts_to_rule_out(calls) > if row == :front { 1 } else { Row.all.size - 1 }
    }
  }
}

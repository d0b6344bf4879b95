// Calls that several files of tests share. The fare is R12.
import ./call { Call, Row }
import ./debt { Debt }
import ./ledger { Ledger, Sent }
import ./marking { Attempt, Marking, mark }
import ./money { Amount }

// The back row is owed R64, and the first row R26.
pub const back_call = Call { row: :back, people: 3, fare: 1200, tender: :hundred }
pub const first_call = Call { row: :first, people: 2, fare: 1200, tender: :fifty }
pub const two_calls: List<Call> = [back_call, first_call]

// At the next stop the back row is still owed its R64, the first row R16 and the third row R14.
pub const back_debt = Debt { row: :back, cents: 6400 }

pub const next_calls: List<Call> = [
  Call { row: :first, people: 2, fare: 1200, tender: :forty },
  Call { row: :third, people: 3, fare: 1200, tender: :fifty },
]

pub fn sent_in_rands(amounts: [(Row, Int)]) -> Sent {
  Map.of(amounts, ((row, rands)) => (row, Amount.of(rands * 100) else panic("not an amount")))
}

// A stop that has no old debt. The amounts that were sent are in rands.
pub fn ledger_of(calls: [Call], amounts: [(Row, Int)]) -> Ledger {
  Ledger { calls, old_debt: none, sent: sent_in_rands(amounts) }
}

// The stop that has `next_calls`, and the back row's old debt.
pub fn next_ledger(amounts: [(Row, Int)]) -> Ledger {
  Ledger { calls: next_calls, old_debt: back_debt, sent: sent_in_rands(amounts) }
}

// The marks of a player who didn't ask for the calls again.
pub fn marking_of(ledger: Ledger, total: Amount?) -> Marking {
  mark(Attempt { ledger, total, was_repeated: false })
}

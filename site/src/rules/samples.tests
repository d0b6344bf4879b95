// Calls that several files of tests share. The fare is R12.
import ./call { Call, Row }
import ./change { Sent }
import ./money { Amount }

// The back row is owed R64, and the first row R26.
pub const back_call = Call { row: :back, people: 3, fare: 1200, tender: :hundred }
pub const first_call = Call { row: :first, people: 2, fare: 1200, tender: :fifty }
pub const two_calls: List<Call> = [back_call, first_call]

pub fn sent_in_rands(amounts: [(Row, Int)]) -> Sent {
  Map.of(amounts, ((row, rands)) => (row, Amount.of(rands * 100) else panic("not an amount")))
}

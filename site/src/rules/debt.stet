// Change that a row is waiting for. A debt that's carried to the next stop leaves its call behind,
// so its fares and its money can't be counted there a second time.
import ./call { Call, Row }
import ./money { Amount, rands }

const smallest_debt_to_wait = 5000

pub data Debt { row: Row, cents: Amount }

pub fn Debt.of(call: Call) -> Debt { Debt { row: call.row, cents: call.change() } }

pub fn Debt.words(self) -> Text { "You owe me {rands(@cents)}" }

// The old debt is first, so that a stray amount which could be either isn't taken for a worked sum.
pub fn find_debt(calls: [Call], old_debt: Debt?, fits: fn(Debt) -> Bool) -> Debt? {
  if old_debt is some(debt) and fits(debt) { return debt }
  Debt.of(try calls.first_where(call => fits(Debt.of(call))))
}

// Of the calls that came before any latecomer, the debt that the bag is too short to pay.
pub fn debt_to_wait(calls: [Call]) -> Debt? {
  claim (result is none) == (calls.size < 2 or every call in calls { call.change() < 5000 })
  claim if result is some(debt) {
    (any call in calls { call.row == debt.row and call.change() == debt.cents })
      and every other in calls {
        other.change() < debt.cents
          or (other.change() == debt.cents and Int(other.row) >= Int(debt.row))
      }
  }

  if calls.size < 2 { return none }
  largest = try calls.max_by(call => (call.change(), -Int(call.row)))
  if largest.change() >= smallest_debt_to_wait { Debt.of(largest) } else { none }
}

// Change that a row is waiting for. A debt that's carried to the next stop leaves its call behind,
// so its fares and its money can't be counted there a second time.
import ./call { Call, Row }
import ./money { Amount, rands }

pub data Debt { row: Row, cents: Amount }

pub fn Debt.of(call: Call) -> Debt { Debt { row: call.row, cents: call.change() } }

pub fn Debt.words(self) -> Text { "You owe me {rands(@cents)}" }

// The old debt is first, so that a stray amount which could be either isn't taken for a worked sum.
pub fn open_debts(calls: [Call], old_debt: Debt?) -> List<Debt> {
  new_debts = calls.map(call => Debt.of(call))
  if old_debt is some(debt) { [debt] + new_debts } else { new_debts }
}
